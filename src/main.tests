// These tests run the real main on a simulated machine.
import server/scenarios { CommandResult, run_command }

const pair = """
  drive desk in studio holds 100 GB
  drive vault in annex holds 100 GB
  at 5 record ska 60 GB on desk
  """

fn with_files(scene: fn()) {
  files = [("pair", pair.bytes), ("empty", "".bytes), ("bad", "\nat 1 free desk".bytes)]
  scenarios.run(main, autostart: false, files: files, scene)
}

test "the exit code says whether a recording is at risk" with scenarios {
  with_files(() => {
    safe = run_command("pair")
    expect safe.exit_code == 0 and safe.stdout.contains("ska from desk")
    expect safe.stdout.ends_with("Recordings at risk\n  none\n")

    cut_off = run_command("pair --loss 100")
    expect cut_off.exit_code == 1 and cut_off.stdout.contains("ska  has 1 copy in 1 building")
    expect run_command("empty").exit_code == 0
  })
}

test "a recording that was turned away fails the run, though all the others are safe"
    with scenarios {
  with_files(() => {
    scenarios.write_file("full", "{pair}\nat 100 record dub 41 GB on desk")
    full = run_command("full")
    expect full.exit_code == 1
    expect full.stdout.ends_with("Recordings at risk\n  dub  was turned away, and is on no drive\n")
    expect run_command("full --until 100").exit_code == 1
    expect run_command("full --until 99").exit_code == 0
  })
}

test "the options reach the simulation" with scenarios {
  with_files(() => {
    expect not run_command("pair --until 4").stdout.contains("ska")
    expect run_command("pair --until 5").stdout.contains("ska")
    expect run_command("pair --crash 100 --unplug 0").stdout.contains("412 crashes, 0 unpluggings")

    // Each drive goes every other tick, and the desk once more after it's plugged in to record.
    expect run_command("pair --unplug 100 --max-away 1").stdout.contains("207 unpluggings")
    expect run_command("pair --repeat 0").stdout.contains(" 0 repeated")
    expect not run_command("pair --repeat 100").stdout.contains(" 0 repeated")
    expect run_command("pair --delay 100 --max-delay 4294967295").exit_code == 1
    expect run_command("pair -v").stdout.contains("plugged in")
    expect not run_command("pair").stdout.contains("plugged in")
    expect run_command("pair --seed 1") == run_command("pair")
    expect run_command("pair --seed 2") != run_command("pair")
  })
}

test "bad input exits with 2" with scenarios {
  with_files(() => {
    expect run_command("bad") == CommandResult {
      exit_code: 2,
      stderr: "safe-to-free: line 2: no drive above is called desk\n",
    }

    expect run_command("x")
      == CommandResult { exit_code: 2, stderr: "safe-to-free: \"x\": no such file or folder\n" }
    expect run_command("pair --loss 101").exit_code == 2
    expect run_command("pair --max-delay 0").exit_code == 2
    expect run_command("").exit_code == 2
  })
}

const no_faults = "--loss 0 --repeat 0 --delay 0 --crash 0 --unplug 0"

fn run_studio(text: Str, options: Str = no_faults) -> CommandResult {
  scenarios.write_file("studio.txt", text)
  run_command("studio.txt {options}")
}

// Runs the studio with each seed from 1 to `seeds`, and checks each outcome.
fn on_each_seed(seeds: Int, studio: Str, options: Str = no_faults, check: fn(CommandResult)) {
  for seed in 1..=seeds { check(run_studio(studio, "{options} --seed {seed}")) }
}

const lone_desk = "drive desk in town holds 100 GB"
const one_copy = "rule 1 copy in 1 building"

// The part of a report that's between its timeline and its drives, when there's only one drive.
const quiet = """
  Faults
    drives    0 crashes, 0 unpluggings
    messages  0 sent, 0 lost, 0 repeated, 0 delayed, 0 missed while unplugged
  """

test "lines may end in CR LF, and a comment may start inside a word" with scenarios {
  studio = """
    {lone_desk}
    {one_copy}
    at 1 record dub 50 GB on desk
    at 2 crash desk#2
    at 10 record ska 60 GB on desk

    """
  stdout = """
    Timeline
      1  desk  recorded  dub, 50 GB
      2  desk  crashed

    Faults
      drives    1 crash, 0 unpluggings
      messages  0 sent, 0 lost, 0 repeated, 0 delayed, 0 missed while unplugged

    Drives
      desk  town  50 of 100 GB  1 recording

    Recordings at risk
      none

    """
  with_files(() => {
    expect run_studio(studio.replace("\n", "\r\n"), "{no_faults} --verbose --until 9")
      == CommandResult { exit_code: 0, stdout }
  })
}

test "a drive is there from tick 0, wherever it's declared" with scenarios {
  studio = """
    drive desk in town holds 100 GB
    at 0 record dub 50 GB on desk
    at 500 unplug desk
    drive vault in hill holds 100 GB
    """
  with_files(() => {
    expect run_studio(studio, "{no_faults} --until 100").exit_code == 0
  })
}

test "a building that's typed in two ways doesn't meet a rule of two" with scenarios {
  studio = "{lone_desk}\ndrive rack in TOWN holds 100 GB\nat 0 record dub 50 GB on desk"
  with_files(() => { expect run_studio(studio).exit_code == 1 })
}

test "a drive that isn't safe to free gives 4, but a recording at risk still gives 1"
    with scenarios {
  (rule, exit_code, risks) = each(
    (one_copy, 4, "none"),
    ("", 1, "dub  has 1 copy in 1 building (desk), and needs 2 copies in 2 buildings"),
  )
  stdout = """
    Timeline
      1  desk  recorded     dub, 50 GB
      5  desk  to be freed

    {quiet}

    Drives
      desk  town  50 of 100 GB  1 recording, NOT safe to free: it still holds dub

    Recordings at risk
      {risks}

    """
  with_files(() => {
    expect run_studio("{lone_desk}\n{rule}\nat 1 record dub 50 GB on desk\nat 5 free desk")
      == CommandResult { exit_code, stdout }
  })
}

test "a drive that a recording put back in service doesn't have to be safe to free" with scenarios {
  stdout = """
    Timeline
      1  desk  to be freed
      5  desk  recorded     dub, 50 GB

    {quiet}

    Drives
      desk  town  50 of 100 GB  1 recording

    Recordings at risk
      none

    """
  with_files(() => {
    expect run_studio("{lone_desk}\n{one_copy}\nat 1 free desk\nat 5 record dub 50 GB on desk")
      == CommandResult { exit_code: 0, stdout }
  })
}

test "one drive that's safe to free doesn't answer for another" with scenarios {
  studio = """
    drive bag in hill holds 100 GB
    drive desk in town holds 100 GB
    rule 1 copy in 1 building
    at 0 free bag
    at 1 record dub 50 GB on desk
    at 5 free desk
    """
  with_files(() => {
    expect run_studio(studio).exit_code == 4
    expect run_studio(studio, "{no_faults} --until 4").exit_code == 0
  })
}

test "a copy that only an unplugged drive could take stays, and gives 4" with scenarios {
  studio = """
    drive console in town holds 100 GB keeps 50 GB free
    drive rack in town holds 500 GB
    drive vault in hill holds 500 GB
    at 0 unplug rack
    at 0 record dub 50 GB on console
    at 100 free console
    """
  with_files(() => {
    on_each_seed(10, studio, outcome => {
      expect outcome.exit_code == 4 and outcome.stdout.contains("it still holds dub")
    })
  })
}

// The shuttle's session has its other copy on the shelf.
const shelved_copy = """
  drive shuttle in town holds 100 GB
  drive shelf in hill holds 100 GB
  drive rack in town holds 500 GB
  drive vault in hill holds 500 GB
  at 0 unplug rack
  at 0 unplug vault
  at 0 record dub 50 GB on shuttle
  at 30 unplug shelf
  at 40 plug rack
  at 40 plug vault
  at 50 free shuttle
  """

test "a drive is freed without the pin of one that's on the shelf" with scenarios {
  with_files(() => {
    on_each_seed(10, shelved_copy, outcome => {
      expect outcome.exit_code == 0 and outcome.stdout.contains("dub, pinned on rack, vault")
    })
  })
}

// The rack pins its copy for a drop that's waiting for the shelf, and is then unplugged too.
test "a pin on an absent drive keeps an empty drive from being safe to free" with scenarios {
  studio = """
    drive crate in town holds 500 GB
    at 0 unplug crate
    {shelved_copy}
    at 55 unplug rack
    at 55 plug crate
    """
  with_files(() => {
    outcome = run_studio(studio)
    expect outcome.stdout.contains("0 recordings, NOT safe to free: it has yet to release its pins")
    expect outcome.exit_code == 4
    expect run_studio("{studio}\nat 300 plug rack").exit_code == 0
  })
}

test "a drive that keeps all its room free is emptied for the next recording" with scenarios {
  studio = """
    drive desk in town holds 100 GB keeps 100 GB free
    drive rack in town holds 500 GB
    drive vault in hill holds 500 GB
    at 0 record dub 100 GB on desk
    at 200 record ska 100 GB on desk
    """
  with_files(() => { expect run_studio(studio).exit_code == 0 })
}

test "a drive gets its reserve back without the room of one that's on the shelf" with scenarios {
  studio = """
    drive console in town holds 100 GB keeps 30 GB free
    drive vault in hill holds 80 GB
    drive shelf in town holds 500 GB
    drive bag in town holds 30 GB
    at 5 unplug shelf
    at 10 record dub 50 GB on console
    at 20 record ska 30 GB on console
    rule 1 copy in 1 building
    at 300 record horns 30 GB on console
    """
  with_files(() => {
    on_each_seed(10, studio, outcome => { expect outcome.exit_code == 0 })
  })
}

test "a drive is freed though every message is up to 60 ticks late" with scenarios {
  studio = """
    drive shuttle in town holds 100 GB
    drive rack in town holds 500 GB
    drive vault in hill holds 500 GB
    at 0 record dub 50 GB on shuttle
    at 200 free shuttle
    """
  slow = "--loss 0 --repeat 0 --delay 100 --max-delay 60 --crash 0 --unplug 0 --until 3000"
  with_files(() => {
    on_each_seed(10, studio, slow, outcome => { expect outcome.exit_code == 0 })
  })
}

// The vault has dub's second copy when it's lost, and the bag has room for another.
const lost_vault = """
  drive rack in town holds 500 GB
  drive vault in hill holds 500 GB
  drive bag in portmore holds 100 GB
  at 0 unplug bag
  at 0 record dub 50 GB on rack
  at 50 plug bag
  at 100 lose vault
  """

test "a lost copy puts its recording at risk, and silence doesn't get it replaced" with scenarios {
  with_files(() => {
    outcome = run_studio(lost_vault)
    expect outcome.exit_code == 1
      and outcome.stdout.contains("dub  has 1 copy in 1 building (rack)")
    expect run_studio(lost_vault, "{no_faults} --until 99").exit_code == 0
    expect run_studio(lost_vault, "{no_faults} --until 2000").exit_code == 1
  })
}

// At tick 56 the rack has a pin for the shuttle's drop, which is waiting for the vault.
fn lost_mid_drop(drive: Str) -> Text {
  """
    drive shuttle in town holds 100 GB
    drive rack in town holds 500 GB
    drive vault in hill holds 500 GB
    drive bag in town holds 500 GB
    at 0 unplug bag
    at 0 record dub 50 GB on shuttle
    at 50 unplug vault
    at 50 free shuttle
    at 56 lose {drive}
    at 60 plug vault
    at 60 plug bag
    """
}

test "a pin for a lost drive's drop keeps its copy where it is" with scenarios {
  with_files(() => {
    outcome = run_studio("{lost_mid_drop("shuttle")}\nat 70 free rack")
    expect outcome.exit_code == 4
    expect outcome.stdout.contains("1 pin, NOT safe to free: it still holds dub")
  })
}

test "a pin that was on a lost drive holds up no verdict" with scenarios {
  with_files(() => { expect run_studio(lost_mid_drop("rack")).exit_code == 0 })
}

test "the report tells what was lost" with scenarios {
  studio = """
    drive desk in town holds 100 GB
    drive bag in hill holds 100 GB
    drive rack in town holds 500 GB
    at 0 record ska 30 GB on bag
    at 0 unplug bag
    at 0 record dub 50 GB on desk
    at 0 record horns 60 GB on desk
    at 0 free desk
    at 0 lose all in Town
    """
  stdout = """
    Timeline
      0  bag   recorded     ska, 30 GB
      0  desk  recorded     dub, 50 GB
      0  desk  turned away  horns: no room for 60 GB
      0  desk  to be freed
      0  desk  lost         1 recording
      0  rack  lost         0 recordings

    Faults
      drives    0 crashes, 1 unplugging
      messages  0 sent, 0 lost, 0 repeated, 0 delayed, 0 missed while unplugged

    Drives
      desk  town   0 of 100 GB  LOST, not written off
      bag   hill  30 of 100 GB  1 recording, unplugged
      rack  town   0 of 500 GB  LOST, not written off

    Recordings at risk
      dub    was lost, and is on no drive
      horns  was turned away, and is on no drive
      ska    has 1 copy in 1 building (bag), and needs 2 copies in 2 buildings

    """
  with_files(() => {
    expect run_studio(studio) == CommandResult { exit_code: 1, stdout }
  })
}

test "a write-off plugs in the drive that's told, and the report shows it once it's played"
    with scenarios {
  studio = """
    drive desk in town holds 100 GB
    drive bag in hill holds 100 GB
    drive rack in town holds 500 GB
    at 0 unplug bag
    at 0 lose all in town
    at 1 write off all in town on bag
    at 1 unplug bag
    """
  stdout = """
    Timeline
      0  desk  lost       0 recordings
      0  rack  lost       0 recordings
      1  bag   wrote off  desk
      1  bag   wrote off  rack

    Faults
      drives    0 crashes, 2 unpluggings
      messages  0 sent, 0 lost, 0 repeated, 0 delayed, 0 missed while unplugged

    Drives
      desk  town  0 of 100 GB  LOST, written off
      bag   hill  0 of 100 GB  0 recordings, unplugged
      rack  town  0 of 500 GB  LOST, written off

    Recordings at risk
      none

    """
  with_files(() => {
    expect run_studio(studio) == CommandResult { exit_code: 0, stdout }
    expect run_studio(studio, "{no_faults} --until 0").stdout.count("LOST, not written off") == 2
  })
}

test "a row says that a drive is written off, though no drive in use has heard that"
    with scenarios {
  studio = """
    drive desk in town holds 100 GB
    drive bag in hill holds 100 GB
    at 0 unplug bag
    at 0 record dub 50 GB on desk
    at 0 lose desk
    at 3 write off desk on bag
    at 3 unplug bag
    """
  stdout = """
    Timeline
      0  desk  recorded   dub, 50 GB
      0  desk  lost       1 recording
      3  bag   wrote off  desk

    Faults
      drives    0 crashes, 2 unpluggings
      messages  0 sent, 0 lost, 0 repeated, 0 delayed, 0 missed while unplugged

    Drives
      desk  town  0 of 100 GB  LOST, written off
      bag   hill  0 of 100 GB  0 recordings, unplugged

    Recordings at risk
      dub  was lost, and is on no drive

    """
  with_files(() => {
    expect run_studio(studio) == CommandResult { exit_code: 1, stdout }
  })
}

test "a drive that's only unplugged can't be written off" with scenarios {
  studio = """
    drive rack in town holds 500 GB
    drive vault in hill holds 500 GB
    at 0 record dub 50 GB on rack
    at 20 unplug vault
    at 90 write off vault on rack
    """
  with_files(() => {
    expect run_studio(studio, "") == CommandResult {
      exit_code: 2,
      stderr: "safe-to-free: line 5: no line above has lost vault\n",
    }
  })
}

test "a loss that's written off and made good gives 0" with scenarios {
  with_files(() => {
    on_each_seed(10, "{lost_vault}\nat 110 write off vault on rack", outcome => {
      expect outcome.exit_code == 0 and outcome.stdout.contains("dub from rack")
    })
  })
}

test "a write-off frees the copy that was pinned for the lost drive's drop" with scenarios {
  studio = "{lost_mid_drop("shuttle")}\nat 70 free rack\nat 150 write off shuttle on vault"
  with_files(() => {
    on_each_seed(10, studio, outcome => { expect outcome.exit_code == 0 })
  })
}

test "a write-off outlasts a crash, and reaches a drive that's plugged in later" with scenarios {
  studio = """
    drive console in town holds 200 GB
    drive rack in town holds 500 GB
    drive vault in hill holds 500 GB
    drive bag in portmore holds 500 GB
    at 0 unplug bag
    at 0 record dub 50 GB on console
    at 10 record ska 30 GB on rack
    at 400 lose all in town
    at 410 write off all in town on vault
    at 420 crash vault
    at 500 plug bag
    """
  with_files(() => {
    on_each_seed(5, studio, "--until 2000", outcome => { expect outcome.exit_code == 0 })
  })
}

test "a wipe plugs its drive in, shows in the timeline and leaves no verdict" with scenarios {
  studio = """
    drive shuttle in stony-hill holds 250 GB
    at 0 free shuttle
    at 5 unplug shuttle
    at 10 wipe shuttle
    """
  stdout = """
    Timeline
       0  shuttle  to be freed
       5  shuttle  unplugged
      10  shuttle  plugged in
      10  shuttle  wiped

    Faults
      drives    0 crashes, 1 unplugging
      messages  0 sent, 0 lost, 0 repeated, 0 delayed, 0 missed while unplugged

    Drives
      shuttle  stony-hill  0 of 250 GB  0 recordings

    Recordings at risk
      none

    """
  with_files(() => {
    expect run_studio(studio, "{no_faults} --verbose") == CommandResult { exit_code: 0, stdout }
    expect run_studio(studio).stdout.contains("  10  shuttle  wiped\n")
  })
}

const trio = """
  drive rack in orange-street holds 500 GB
  drive vault in stony-hill holds 500 GB
  drive shuttle in stony-hill holds 250 GB
  """

const tour = """
  at 0 record sunday-dub 60 GB on shuttle
  at 10 record mento-tapes 70 GB on shuttle
  at 100 free shuttle
  at 600 unplug shuttle
  """

test "a wiped drive takes the copies that a lost one had" with scenarios {
  studio = "{trio}\n{tour}\nat 700 lose vault\nat 710 write off vault on rack"
  with_files(() => {
    expect run_studio(studio).exit_code == 1
    on_each_seed(5, "{studio}\nat 800 wipe shuttle", outcome => { expect outcome.exit_code == 0 })
  })
}

test "another drive can move its copies to a wiped one, again and again" with scenarios {
  once = "{trio}\n{tour}\nat 800 wipe shuttle\nat 810 free vault"
  again = """
    {once}
    at 1100 wipe vault
    at 1110 free shuttle
    at 1400 wipe shuttle
    at 1410 free vault
    """
  with_files(() => {
    on_each_seed(5, once, "--until 2000", outcome => { expect outcome.exit_code == 0 })
    on_each_seed(5, again, outcome => {
      expect outcome.exit_code == 0 and outcome.stdout.count("wiped\n") == 3
    })
  })
}

test "a wiped drive keeps its reserve" with scenarios {
  studio = """
    drive rack in orange-street holds 500 GB
    drive shuttle in stony-hill holds 250 GB keeps 200 GB free
    at 0 free shuttle
    at 10 record sunday-dub 60 GB on rack
    at 100 wipe shuttle
    """
  with_files(() => {
    expect run_studio(studio).exit_code == 1
    expect run_studio(studio.replace("60 GB", "50 GB")).exit_code == 0
  })
}

test "a wipe that comes too soon is refused, and the drive goes on being freed" with scenarios {
  studio = """
    {trio}
    at 0 unplug rack
    at 0 unplug vault
    {tour}
    at 800 wipe shuttle
    """
  with_files(() => {
    alone = run_studio(studio)
    expect alone.stdout.contains("wipe refused  it still holds sunday-dub, mento-tapes\n")
    expect alone.exit_code == 1 and alone.stdout.contains("2 recordings, NOT safe to free")
    expect run_studio("{studio}\nat 810 plug rack").exit_code == 4

    helped = run_studio("{studio}\nat 810 plug rack\nat 810 plug vault")
    expect helped.exit_code == 0 and helped.stdout.contains("0 recordings, SAFE TO FREE")
  })
}

test "a refused wipe leaves the exit code to the drive's verdict" with scenarios {
  alone = """
    {lone_desk}
    {one_copy}
    at 1 record dub 50 GB on desk
    at 2 record ska 30 GB on desk
    at 5 free desk
    at 9 wipe desk
    """
  stdout = """
    Timeline
      1  desk  recorded      dub, 50 GB
      2  desk  recorded      ska, 30 GB
      5  desk  to be freed
      9  desk  wipe refused  it still holds dub, ska

    {quiet}

    Drives
      desk  town  80 of 100 GB  2 recordings, NOT safe to free: it still holds dub, ska

    Recordings at risk
      none

    """
  emptied_later = """
    drive desk in town holds 100 GB
    drive vault in hill holds 100 GB
    drive rack in town holds 100 GB
    at 0 record dub 50 GB on desk
    at 50 free desk
    at 50 wipe desk
    """
  with_files(() => {
    expect run_studio(alone) == CommandResult { exit_code: 4, stdout }
    outcome = run_studio(emptied_later)
    expect outcome.exit_code == 0 and outcome.stdout.contains("wipe refused")
  })
}

test "a bad wipe or an unknown verb exits with 2" with scenarios {
  (cues, complaint) = each(
    (
      "at 0 free shuttle\nat 10 record sunday-dub 60 GB on shuttle\nat 300 wipe shuttle",
      "line 6: shuttle has to be freed before it's wiped",
    ),
    (
      "at 0 free shuttle\nat 10 lose shuttle\nat 300 wipe shuttle",
      "line 6: shuttle was lost above",
    ),
    (
      "at 0 erase shuttle",
      "line 4: expected at TICK record|free|wipe|unplug|plug|crash|lose|write off ...",
    ),
  )
  with_files(() => {
    expect run_studio("{trio}\n{cues}", "")
      == CommandResult { exit_code: 2, stderr: "safe-to-free: {complaint}\n" }
  })
}

test "a wipe that's out of order is reported as that, though its drive isn't freed" with scenarios {
  with_files(() => {
    expect run_studio("{lone_desk}\nat 10 plug desk\nat 5 wipe desk", "") == CommandResult {
      exit_code: 2,
      stderr: "safe-to-free: line 3: tick 5 is earlier than tick 10 above\n",
    }
  })
}

// Only the bag could take dub, which has one copy, or horns, which has both until old is freed.
fn bag_comes_back(gigabytes: Int, leaves_by: Str, returns_by: Str) -> Text {
  """
    drive rack in orange-street holds 500 GB
    drive old in stony-hill holds 60 GB
    drive bag in stony-hill holds {gigabytes} GB
    drive shelf1 in portmore holds 60 GB
    drive shelf2 in portmore holds 60 GB
    drive shelf3 in portmore holds 60 GB
    at 0 unplug shelf1
    at 0 unplug shelf2
    at 0 unplug shelf3
    at 0 {leaves_by} bag
    at 0 record horns 60 GB on old
    at 50 record dub 60 GB on rack
    at 500 {returns_by} bag
    at 500 free old
    """
}

test "a drive that's just back gives its room to a recording at risk, and what's left to a move"
    with scenarios {
  (leaves_by, returns_by) = each(("unplug", "plug"), ("free", "wipe"))
  (gigabytes, exit_code) = each((60, 4), (120, 0))
  studio = bag_comes_back(gigabytes, leaves_by, returns_by)
  with_files(() => {
    on_each_seed(10, studio, outcome => { expect outcome.exit_code == exit_code })
  })
}

test "a lost copy is replaced, though a drive was unplugged just after it dropped a spare"
    with scenarios {
  studio = """
    drive rack in orange-street holds 60 GB
    drive bag in orange-street holds 100 GB
    drive vault in stony-hill holds 500 GB
    drive shuttle in portmore holds 500 GB
    at 0 unplug vault
    at 0 unplug shuttle
    at 0 record dub 60 GB on rack
    at 50 plug vault
    at 100 record horns 100 GB on vault
    at 102 unplug bag
    at 200 plug shuttle
    at 300 lose rack
    at 310 write off rack on vault
    """

  // Whether the bag is then safe to free depends on how soon it fetched horns.
  freed = studio.replace("at 102", "at 102 free bag\nat 102")
  with_files(() => {
    on_each_seed(10, studio, outcome => { expect outcome.exit_code == 0 })
    on_each_seed(10, freed, outcome => { expect outcome.stdout.ends_with("at risk\n  none\n") })
  })
}

// Whether the shuttle has dropped dub when it's taken away depends on the tick and the seed.
test "the last room goes to a recording at risk, though a freed drive was taken away at once"
    with scenarios {
  studio = """
    drive rack in orange-street holds 500 GB
    drive shuttle in stony-hill holds 60 GB
    drive vault in stony-hill holds 60 GB
    drive bag in portmore holds 60 GB
    drive old in portmore holds 60 GB
    at 0 free bag
    at 0 free vault
    at 0 record horns 60 GB on old
    at 0 record dub 60 GB on shuttle
    at 50 wipe vault
    at 50 free shuttle
    at {each(53..=55)} unplug shuttle
    at 300 lose vault
    at 310 write off vault on rack
    at 400 free old
    at 500 wipe bag
    """
  with_files(() => {
    on_each_seed(10, studio, outcome => {
      expect outcome.exit_code == 4
      expect outcome.stdout.contains("NOT safe to free: it still holds horns")
    })
  })
}

test "a spare copy makes way, so that another drive gets its reserve back" with scenarios {
  (first, second) = each(("dub 50", "horns 30"), ("horns 30", "dub 50"))
  studio = """
    drive console in town holds 100 GB keeps 30 GB free
    drive vault in hill holds 500 GB
    drive rack in town holds 30 GB
    drive bag in town holds 30 GB
    at 0 unplug console
    at 0 unplug vault
    at 0 record ska 30 GB on rack
    at 50 plug vault
    at 100 record {first} GB on console
    at 150 record {second} GB on console
    at 1000 record drums 30 GB on console
    """
  with_files(() => {
    on_each_seed(5, studio, outcome => { expect outcome.exit_code == 0 })
  })
}
