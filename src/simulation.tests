import random
import ./models/endings {
  expect_no_drive_is_held_up, expect_no_room_for_one_at_risk, expect_no_useful_room,
}
import ./models/replay { audit, expect_no_move_takes_needed_room }
import ./runs/helpers { roomy, rough, titles_on, transfers_after }
import ./scenario { parse }
import ./studios {
  small_studio, studio_with_bursts, studio_with_latecomers, studio_with_losses,
  studio_with_one_recorder, studio_with_reserves, studio_with_shelving, studio_with_wipes,
}

const pair = """
  drive desk in studio holds 100 GB
  drive vault in annex holds 100 GB
  at 0 record one 50 GB on desk
  """

test "given room, the drives get everything safe and free what was asked, despite faults" {
  scenario = parse(roomy)
  network = run(scenario, rough, each(0..30), 700).network
  for _, recording in scenario.recordings {
    expect Set.of(network.copies_of(recording).map(place => place.building)).size >= 2
  }

  expect network.drives[0].custody.used <= 40
  expect network.drives[2].custody.used == 0
  expect network.drives.all(drive => drive.custody.pins.is_empty())
}

test "a seed repeats its run" {
  logs = [1, 1, 2].map(seed => run(parse(roomy), rough, seed, 100).log)
  expect logs[0] == logs[1] and logs[0] != logs[2]
}

test "an unplugged drive hears nothing until it's plugged in" {
  scenario = parse("{pair}\nat 0 unplug vault\nat 5 crash vault\nat 30 plug vault")
  recording = scenario.recordings["one"]
  expect run(scenario, Faults {}, 1, 60).log.map(entry => entry.event)
    == [:recorded(recording), :unplugged, :plugged_in, :fetched(recording, 0)]
}

test "each message to an unplugged drive is counted as missed" {
  alone = run(parse("{pair}\nat 0 unplug vault"), Faults {}, 1, 20)
  expect alone.traffic == Traffic { missed: 22 } and alone.network.next_ticket == 22
}

// The vault replaces the desk's copy while the desk is away. At tick 50 the desk asks for pins, the
// bag confirms one, and the drop then waits for the vault.
const mid_drop = """
  drive desk in studio holds 100 GB
  drive bag in van holds 100 GB
  drive vault in annex holds 100 GB
  at 0 unplug vault
  at 0 record one 60 GB on desk
  at 10 free desk
  at 20 unplug desk
  at 20 plug vault
  at 50 unplug vault
  at 50 plug desk
  """

// The desk's open drops and the bag's pins after tick 54, by their numbers.
fn drops_and_pins(cues: Str) -> (List<Int>, List<Int>) {
  drives = run(parse("{mid_drop}\n{cues}"), Faults {}, 1, 54).network.drives
  (
    drives[0].custody.attempts.map((_, attempt) => attempt.drop.number),
    drives[1].custody.pins.map(pin => pin.number),
  )
}

test "a drop that nothing interrupts stays open" { expect drops_and_pins("") == ([0], [0]) }

test "a crash restarts its drive, which calls off the drop and begins another" {
  expect drops_and_pins("at 54 crash desk") == ([1], [1])
}

test "unplugging restarts its drive, which calls off the drop and leaves the pin waiting" {
  expect drops_and_pins("at 54 unplug desk") == ([], [0])
  expect drops_and_pins("at 54 unplug desk\nat 54 plug desk") == ([1], [1])
}

test "a holder keeps its pin through a crash or an unplugging" {
  cues = each("at 54 crash bag", "at 54 unplug bag")
  expect drops_and_pins("at 54 unplug desk\n{cues}") == ([], [0])
}

test "random crashes and unpluggings call off drops too" {
  scenario = parse("""
    drive desk in studio holds 100 GB
    drive vault in annex holds 100 GB
    rule 1 copy in 1 building
    at 0 record one 50 GB on desk
    at 0 free desk
    """)

  // A pin takes at least two ticks to confirm, and these drives never stay up for that long.
  slow = Faults { delay: 100, max_delay: 2 }
  restless = each(Faults { ..slow, crash: 100 }, Faults { ..slow, unplug: 100 })
  desk = run(scenario, restless, 1, 300).network.drives[0].custody
  expect desk.next_number > 50 and desk.used == 50
  expect run(scenario, slow, 1, 300).network.drives[0].custody.used == 0
}

test "each kind of message fault can hit every message" {
  lossy = run(parse(pair), Faults { loss: 100 }, 1, 20)
  expect lossy.traffic == Traffic { lost: 44 } and lossy.log.size == 1
  expect lossy.network.in_flight.is_empty()

  echoing = run(parse(pair), Faults { repeat: 100 }, 1, 20)
  expect echoing.traffic == Traffic { repeated: echoing.network.next_ticket }
  expect echoing.log.size == 2 and echoing.network.in_flight.is_empty()

  slow = run(parse(pair), Faults { delay: 100, max_delay: 1_000_000 }, 1, 20)
  expect slow.traffic == Traffic { delayed: 44 } and slow.network.in_flight.size == 44
}

// How many of the messages that were sent by this tick are on their way after the longest delay.
fn count_too_late(scenario: Scenario, faults: Faults, seed: Int, tick: Size) -> Int {
  sent = run(scenario, faults, seed, tick).network.next_ticket
  run(scenario, faults, seed, tick + faults.max_delay).network.in_flight
    .count((ticket, _) => ticket < sent)
}

test "a repeat is no later than the longest delay" {
  expect count_too_late(parse(pair), Faults { repeat: 100, delay: 100, max_delay: 1 }, 1, 0) == 0
}

type ShortSpan = u32 where 1 <= it <= 20

test "under any faults, no message outlasts the longest delay" (
  seed: Int,
  faults: Faults,
  max_delay: ShortSpan,
) {
  expect count_too_late(small_studio(seed), Faults { ..faults, max_delay }, seed, 20) == 0
}

test "under any faults, the log matches the drives and shows no harmful drop" (
  seed: Int,
  faults: Faults,
) {
  scenario = small_studio(seed)
  audit(scenario, run(scenario, faults, seed, 150))
}

test "in the end, no drive has room for a copy that would help a recording" {
  seed = each(0..100)
  scenario = small_studio(seed)
  faults = Faults { loss: 20, delay: 20, max_delay: 5 }
  expect_no_useful_room(scenario, run(scenario, faults, seed, 600).network)
}

test "no useful room is left, however often drives restart and whichever are on the shelf" {
  (seed, crash, unplug) = (each(0..4), each(0, 10, 100), each(0, 30))
  scenario = studio_with_shelving(seed, drives: 10, capacity: 1000)
  faults = Faults { crash, unplug, max_away: 3 }
  expect_no_useful_room(scenario, run(scenario, faults, seed, 600).network)
}

test "no useful room is left, even if there's too little for what's on the shelf" {
  seed = each(0..40)
  scenario = studio_with_shelving(seed, drives: 5, capacity: 60)
  expect_no_useful_room(scenario, run(scenario, Faults { loss: 20 }, seed, 400).network)
}

test "no spare copy keeps out a recording at risk, and making way for one comes to an end" {
  seed = each(0..60)
  scenario = studio_with_one_recorder(seed)
  simulation = run(scenario, Faults { loss: 10 }, seed, 600)
  audit(scenario, simulation)
  expect_no_useful_room(scenario, simulation.network)
  expect transfers_after(450, simulation) == []
}

test "a drive that keeps restarting still steps in for those on the shelf" {
  var text = "drive desk in studio holds 100 GB\ndrive rack in studio holds 100 GB\n"
  for shelf in 0..8 {
    text.add("drive s{shelf} in annex holds 100 GB\nat 20 unplug s{shelf}\n")
  }

  scenario = parse("{text}rule 2 copies in 2 buildings\nat 30 record ska 10 GB on desk")
  faults = each(Faults { crash: 20 }, Faults { unplug: 20 })
  network = run(scenario, faults, 1, 230).network
  expect network.copies_of(scenario.recordings["ska"]).map(place => Int(place.drive)) == [0, 1]
}

test "a recording that can't be reached doesn't keep the last room from one that can" {
  scenario = parse("""
    drive laptop in van holds 60 GB
    drive desk in studio holds 60 GB
    drive vault in annex holds 100 GB
    at 0 unplug vault
    at 0 record ska 60 GB on laptop
    at 0 record dub 60 GB on desk
    at 10 unplug laptop
    at 20 plug vault
    """)
  vault = run(scenario, Faults {}, 1, 220).network.drives[2]
  expect vault.custody.copies.map(recording => scenario.title(recording)) == ["dub"]
}

test "a copy that only replaces another makes way for a recording that's at risk" {
  scenario = parse("""
    drive desk in studio holds 200 GB keeps 150 GB free
    drive vault in annex holds 100 GB
    drive crate in annex holds 100 GB
    at 0 record ska 60 GB on desk
    at {each(0, 100)} record dub 60 GB on desk
    """)
  network = run(scenario, Faults {}, 1, 300).network
  for _, recording in scenario.recordings {
    expect network.copies_of(recording).map(place => scenario.building_name(place.building))
      == ["studio", "annex"]
  }
}

test "the last room goes to a recording that's at risk, and not to freeing a drive" {
  scenario = parse("""
    drive bag in van holds 60 GB
    drive desk in studio holds 60 GB
    drive vault in annex holds 100 GB
    at 0 unplug vault
    rule 1 copy in 1 building
    at 0 record ska 60 GB on bag
    at 0 free bag
    rule 2 copies in 2 buildings
    at 0 record dub 60 GB on desk
    at 20 plug vault
    """)
  vault = run(scenario, Faults {}, 1, 220).network.drives[2]
  expect vault.custody.copies.map(recording => scenario.title(recording)) == ["dub"]
}

test "a drive with another way to make room leaves the last spare copy to one being freed" {
  scenario = parse("""
    drive desk in studio holds 100 GB keeps 60 GB free
    drive shuttle in van holds 30 GB
    drive vault in annex holds 100 GB
    at 0 unplug vault
    at 0 record ska 30 GB on desk
    rule 1 copy in 1 building
    at 20 record dub 40 GB on desk
    at 20 free shuttle
    at 30 plug vault
    """)
  expect run(scenario, Faults { delay: 50 }, each(0..10), 200).network.drives[1].custody.used == 0
}

// The desk would rather move dub than take the shuttle's chance of dropping ska. The shuttle can't
// drop it anyway, being the only drive in its building.
test "a drive that would rather move a copy drops one, if the only room is on the shelf" {
  scenario = parse("""
    drive desk in studio holds 100 GB keeps 60 GB free
    drive shuttle in van holds 30 GB
    drive rack in studio holds 30 GB
    drive shelf in studio holds 100 GB
    at 5 unplug shelf
    at 10 record ska 30 GB on desk
    at 30 free shuttle
    rule 1 copy in 1 building
    at 60 record dub 40 GB on desk
    """)
  expect titles_on("desk", scenario, run(scenario, Faults {}, each(0..5), 260)) == ["dub"]
}

test "200 ticks after the last cue, no drive waits for what those plugged in could do" {
  (seed, most_capacity) = (each(0..60), each(100, 600))
  scenario = studio_with_latecomers(seed, most_capacity)
  simulation = run(scenario, Faults {}, seed, 310)
  audit(scenario, simulation)
  expect_no_drive_is_held_up(scenario, simulation.network)
}

test "however late the messages are, each drop that's allowed is made in the end" {
  (seed, max_delay) = (each(0..10), each(u32(10), 60, 300))
  scenario = studio_with_latecomers(seed, 600)
  simulation = run(scenario, Faults { delay: 100, max_delay }, seed, 500 + 15 * max_delay)
  audit(scenario, simulation)
  expect_no_drive_is_held_up(scenario, simulation.network)
}

// Dub's copies are on the desk and the shelf when the shelf is unplugged.
const shelved = """
  drive desk in town holds 100 GB
  drive shelf in hill holds 100 GB
  drive rack in town holds 100 GB
  drive vault in hill holds 100 GB
  at 0 unplug rack
  at 0 unplug vault
  at 0 record dub 50 GB on desk
  at 30 unplug shelf
  at 40 plug rack
  at 40 plug vault
  """

test "an absence alone starts no transfer, even while a drive is being freed of something else" {
  scenario = parse("""
    {shelved}
    rule 3 copies in 3 buildings
    at 50 record ska 10 GB on rack
    at 50 free rack
    """)
  simulation = run(scenario, each(Faults {}, rough), each(0..5), 600)
  expect simulation.network.copies_of(scenario.recordings["dub"]).map(place => Int(place.drive))
    == [0, 1]
}

test "a copy that made up for an absent drive's stays, until that's back and the room is wanted" {
  text = """
    {shelved}
    at 50 free desk
    at 250 plug shelf
    at 300 record ska 60 GB on desk
    at 300 record mento 50 GB on shelf
    """
  scenario = parse(text)
  seed = each(0..5)
  expect titles_on("desk", scenario, run(scenario, Faults {}, seed, 249)) == []
  expect titles_on("vault", scenario, run(scenario, Faults {}, seed, 299)) == ["dub"]
  expect titles_on("vault", scenario, run(scenario, Faults {}, seed, 500)) == ["ska"]
}

test "a drive is freed within 200 ticks, however many roomy drives are on the shelf" {
  var drives = "", cues = ""
  for number in 0..40 {
    drives.add("drive s{number} in hill holds 100 GB\n")
    cues.add("at 45 unplug s{number}\n")
  }

  scenario = parse("{drives}{shelved}\n{cues}at 50 free desk")
  expect titles_on("desk", scenario, run(scenario, Faults {}, each(0..3), 250)) == []
}

test "a lost drive's drop is off, and its pins on the others stay" {
  expect drops_and_pins("at 54 lose desk") == ([], [0])
}

test "a lost drive takes its pins with it, and the drop that had one isn't told" {
  expect drops_and_pins("at 54 lose bag") == ([0], [])
}

test "each message to a lost drive is counted as missed" {
  alone = run(parse("{pair}\nat 0 lose vault"), Faults {}, 1, 20)
  expect alone.traffic == Traffic { missed: 22 } and alone.network.next_ticket == 22
}

test "a drive that's lost while it happens to be unplugged doesn't come back" {
  faults = Faults { unplug: 100, max_away: 3 }
  simulation = run(parse("{pair}\nat 1 lose desk"), faults, each(0..5), 50)
  expect simulation.log.filter(entry => entry.drive == 0).map(entry => entry.event)
    is [:recorded(_), :unplugged, :lost(1)]
}

// Dub's copies are on the desk and the vault, and only the bag is left to replace the vault's. The
// other drives have offered their room, and gone on the shelf.
fn lost_beside_shelves(shelves: Int, cues: Str) -> Scenario {
  var drives = "", shelvings = ""
  for number in 0..shelves {
    drives.add("drive s{number} in hill holds 100 GB\n")
    shelvings.add("at 1 unplug s{number}\n")
  }

  parse("""
    drive desk in town holds 100 GB
    drive vault in hill holds 100 GB
    drive bag in van holds 100 GB
    {drives}
    at 0 unplug desk
    at 0 unplug vault
    {shelvings}
    at 1 unplug bag
    at 1 plug vault
    at 1 record dub 50 GB on desk
    at 10 lose vault
    {cues}
    """)
}

test "a lost copy is replaced within 200 ticks, however many drives are on the shelf" {
  set_time_limit(120s)
  scenario = lost_beside_shelves(
    each(40, 250),
    each("at 20 write off vault on bag", "at 20 write off vault on desk\nat 25 plug bag"),
  )
  expect titles_on("bag", scenario, run(scenario, Faults {}, 1, scenario.last_tick + 200))
    == ["dub"]
}

test "under any faults and losses, the log matches the drives and shows no harmful drop" (
  seed: Int,
  faults: Faults,
) {
  scenario = studio_with_losses(seed, 150, write_off_chance: 70)
  audit(scenario, run(scenario, faults, seed, 150))
}

test "200 ticks after the write-offs, no useful room is left and no drive is held up" {
  (seed, most_capacity) = (each(0..100), each(100, 600))
  scenario = studio_with_losses(seed, most_capacity, write_off_chance: 100)
  simulation = run(scenario, Faults {}, seed, 319)
  audit(scenario, simulation)
  expect_no_useful_room(scenario, simulation.network)
  expect_no_drive_is_held_up(scenario, simulation.network)
}

test "a wipe takes no pinned copy, and calls off no drop" {
  expect drops_and_pins(each("at 54 free bag\nat 54 wipe bag", "at 54 wipe desk")) == ([0], [0])
}

test "under any faults and wipes, the log matches the drives and shows no harmful drop" (
  seed: Int,
  faults: Faults,
) {
  scenario = studio_with_wipes(seed, 300)
  audit(scenario, run(scenario, faults, seed, 150))
}

test "200 ticks after the wipes, no useful room is left and no drive is held up" {
  seed = each(0..100)
  scenario = studio_with_wipes(seed, 600)
  simulation = run(scenario, Faults {}, seed, 319)
  audit(scenario, simulation)
  expect_no_useful_room(scenario, simulation.network)
  expect_no_drive_is_held_up(scenario, simulation.network)
}

test "a wiped drive replaces a lost copy within 200 ticks, however many are on the shelf" {
  set_time_limit(120s)
  scenario =
    lost_beside_shelves(250, "at 20 free bag\nat 20 write off vault on bag\nat 30 wipe bag")
  expect titles_on("bag", scenario, run(scenario, Faults {}, 1, 230)) == ["dub"]
}

test "with no faults, a move never takes the room that a recording at risk needs" {
  seed = each(0..200)
  scenario = studio_with_bursts(seed)
  expect_no_move_takes_needed_room(scenario, run(scenario, Faults {}, seed, 1000))
}

// The same scenario, but that a drive is taken away in the tick after one of its drops. With the
// next burst of cues, a drive that pinned its copy for that drop is lost and written off. Drive 0
// is neither of those. It's none if the run has no such drop.
fn cut_off_after_drop(scenario: Scenario, faults: Faults, seed: Int) -> Scenario? {
  drops = run(scenario, faults, seed, 899).log.filter_map(entry => {
    :dropped(_, witnesses) = entry.event else return none
    witness = try witnesses.first_where(place => place.drive != 0)
    if entry.drive == 0 { none } else { (u32(entry.tick + 1), entry.drive, witness.drive) }
  })

  var rng = random.new(seed)
  (tick, gone, lost) = try rng.choice(drops)
  burst = tick.round_up(100)
  cues = scenario.cues.filter(cue => cue.tick < tick)
    + [
      Cue { tick, drive: gone, action: :unplug },
      Cue { tick: burst, drive: lost, action: :lose },
      Cue { tick: burst, drive: 0, action: :write_off(lost) },
    ]
    + scenario.cues.filter(cue => cue.tick == burst and cue.drive != gone and cue.drive != lost)
  Scenario { ..scenario, cues, last_tick: burst }
}

test "nobody counts on a copy that a drive dropped just before it was taken away" {
  (faults, ticks) = each((Faults {}, 200), (Faults { loss: 60 }, 600))
  var cases = 0
  for seed in 0..100 {
    scenario = cut_off_after_drop(studio_with_bursts(seed), faults, seed) else continue
    simulation = run(scenario, faults, seed, scenario.last_tick + ticks)
    audit(scenario, simulation)
    expect_no_room_for_one_at_risk(scenario, simulation.network)
    if faults == Faults {} { expect_no_move_takes_needed_room(scenario, simulation) }
    cases += 1
  }

  expect cases > 30
}

// Some of these studios end with room kept for a recording at risk, which a move may not use.
test "no drive stays into its reserve while another could drop spares and take a copy off it" {
  seed = each(0..200)
  scenario = studio_with_reserves(seed)
  simulation = run(scenario, Faults {}, seed, 600)
  audit(scenario, simulation)
  expect_no_drive_is_held_up(scenario, simulation.network, allows_kept_room: true)
  expect transfers_after(500, simulation) == []
}
