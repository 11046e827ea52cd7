import ./studios { small_studio, studio_with_wipes, studio_with_losses }
import ./scenario { Action, parse }
import ./simulation { Faults }

fn report_of(
  text: Str,
  last_tick: Int,
  faults: Faults = Faults {},
  lists_outages: Bool = false,
  seed: Int = 1,
) -> Text {
  scenario = parse(text)
  run = simulation.run(scenario, faults, seed, last_tick)
  Report(scenario, run).render(lists_outages)
}

test "a whole report" {
  scenario = """
    drive desk in studio holds 100 GB
    drive vault in annex holds 5 GB
    at 0 record ska 60 GB on desk
    at 1 record dub 60 GB on desk
    at 2 free desk
    at 2 free vault
    at 3 crash desk
    at 10 unplug vault
    """
  expect report_of(scenario, 10, Faults { loss: 100 }, lists_outages: true) == """
    Timeline
       0  desk   recorded     ska, 60 GB
       1  desk   turned away  dub: no room for 60 GB
       2  desk   to be freed
       2  vault  to be freed
       3  desk   crashed
      10  vault  unplugged

    Faults
      drives    1 crash, 1 unplugging
      messages  27 sent, 27 lost, 0 repeated, 0 delayed, 0 missed while unplugged

    Drives
      desk   studio  60 of 100 GB  1 recording, NOT safe to free: it still holds ska
      vault  annex      0 of 5 GB  0 recordings, unplugged, SAFE TO FREE

    Recordings at risk
      dub  was turned away, and is on no drive
      ska  has 1 copy in 1 building (desk), and needs 2 copies in 2 buildings

    """
  expect not report_of(scenario, 10).contains("crashed")
}

// By tick 50 all three drives have ska, because the vault replaced the desk's copy while the desk
// was unplugged. The desk still wants to drop it.
const one_spare = """
  drive desk in studio holds 100 GB
  drive bag in van holds 100 GB
  drive vault in annex holds 100 GB
  at 0 unplug vault
  at 0 record ska 60 GB on desk
  at 10 free desk
  at 20 unplug desk
  at 20 plug vault
  """

test "a refusal names the holder that didn't answer" {
  text = report_of("{one_spare}\nat 50 unplug vault\nat 50 plug desk\nat 60 plug vault", 90)
  expect text.contains("ska: needs 2 copies in 2 buildings; pinned on bag; vault didn't answer")
  expect text.contains("ska, pinned on bag, vault")
}

test "a refusal names the drive that was freeing space at the same time" {
  text = report_of("{one_spare}\nat 50 plug desk\nat 52 free vault", 90, Faults { delay: 100 })
  expect text.contains("ska: desk is dropping it too, and goes first")
  expect text.count("dropped") == 1
}

test "each other kind of refusal has its words" {
  scenario = parse(one_spare)
  run = simulation.run(scenario, Faults {}, 1, 0)
  missing: Map<DriveId, Excuse> = Map.of_pairs([(1, :no_copy), (2, :dropping_too)])
  (refusal, words) = each(
    (Refusal.pinned_for(1), "this copy is pinned for bag"),
    (
      Refusal.too_few([], missing),
      "needs 2 copies in 2 buildings; pinned on no drive; bag no longer has it; vault is dropping it too",
    ),
  )
  expect Report(scenario, run).reason(scenario.recordings["ska"], refusal) == words
}

// The rows under a heading, each with single spaces between its words.
fn rows_under(heading: Str, text: Str) -> List<Text> {
  body = text.cut_text("\n{heading}\n").1 else panic("the report has no such section")
  body.cut_text("\n\n").0.lines().map(line => line.words().list().join(" "))
}

test "a drive reads as safe to free only once nothing is left that could wait on it" {
  scenario = """
    drive desk in studio holds 100 GB
    drive rack in studio holds 100 GB
    rule 1 copy in 1 building
    at 0 record ska 10 GB on desk
    at 0 free desk
    """
  faults = Faults { repeat: 100, delay: 80, max_delay: 11 }
  var rows =
    List.filled_by(40, tick => rows_under("Drives", report_of(scenario, tick, faults, seed: 6))[0])
  rows.dedup()

  // A late request makes a new pin, which the desk then has to release too.
  empty = "desk studio 0 of 100 GB 0 recordings"
  pinned = "{empty}, NOT safe to free: it has yet to release its pins on other drives"
  asking = "{empty}, NOT safe to free: one of its requests for a pin is still on its way"
  expect rows == [
    "desk studio 10 of 100 GB 1 recording, NOT safe to free: it still holds ska",
    pinned,
    asking,
    pinned,
    asking,
    "{empty}, SAFE TO FREE",
  ]
}

fn played(scenario: Scenario, last_tick: Int) -> List<(DriveId, Action)> {
  scenario.cues.filter(cue => cue.tick <= last_tick).map(cue => (cue.drive, cue.action))
}

// These two models work from the drives and the scenario, and share no helper with the report.
fn expected_drives(scenario: Scenario, run: Simulation) -> List<Text> {
  cues = played(scenario, run.tick)
  var awaited = Set<DriveId>(), asking = Set<DriveId>(), rows = List<Text>()
  for drive in run.network.drives { awaited.extend(drive.custody.pins.map(pin => pin.drive)) }

  for _, envelope in run.network.in_flight {
    if envelope.message is :pin_request(_, _) and not cues.has((envelope.to, :lose)) {
      asking.add(envelope.from)
    }
  }

  for id, setup in scenario.drives.values() {
    drive = run.network.drives[id]
    held = scenario.recordings.keys()
      .filter(title => drive.custody.copies.has(scenario.recordings[title]))
    used = held.sum(title => Int(scenario.recordings[title].gigabytes))
    pins = drive.custody.pins.size
    var row = "d{id} {scenario.buildings.keys()[Int(setup.building)]}"
    if cues.has((id, :lose)) {
      word = if cues.any(cue => cue.1 == :write_off(id)) {
        "written off"
      } else {
        "not written off"
      }

      rows.push("{row} 0 of {setup.sizes.capacity} GB LOST, {word}")
      continue
    }

    row.add(" {used} of {setup.sizes.capacity} GB {held.size.with_noun("recording", "recordings")}")
    if pins > 0 { row.add(", {pins.with_noun("pin", "pins")}") }
    if not run.is_plugged_in(id) { row.add(", unplugged") }
    if drive.is_being_freed {
      row.add(
        if not held.is_empty() {
          ", NOT safe to free: it still holds {held.join(", ")}"
        } else if awaited.has(id) {
          ", NOT safe to free: it has yet to release its pins on other drives"
        } else if asking.has(id) {
          ", NOT safe to free: one of its requests for a pin is still on its way"
        } else {
          ", SAFE TO FREE"
        }
      )
    }

    rows.push(row)
  }

  rows
}

fn expected_risks(scenario: Scenario, run: Simulation, last_tick: Int) -> List<Text> {
  (setups, cues) = (scenario.drives.values(), played(scenario, last_tick))
  var nowhere = List<Text>(), short = List<Text>()
  for cue in scenario.cues.filter(cue => cue.tick <= last_tick) {
    :record(recording) = cue.action else continue
    holders = List
      .filled_by(setups.size, id => id)
      .filter(
        id => not cues.has((id, :lose)) and run.network.drives[id].custody.copies.has(recording)
      )
    buildings = Set.of(holders.map(id => setups[id].building)).size
    rule = recording.rule
    if holders.is_empty() {
      was_turned_away = run.log.any(entry => entry.event == :turned_away(recording))
      expect was_turned_away or cues.any(other => other.1 is :lose)
      nowhere.push(
        "r{cue.tick} was {if was_turned_away { "turned away" } else { "lost" }}, and is on no drive"
      )
    } else if holders.size < rule.copies or buildings < rule.buildings {
      has = "{in_words(holders.size, buildings)} ({holders.map(id => "d{id}").join(", ")})"
      short.push("r{cue.tick} has {has}, and needs {in_words(rule.copies, rule.buildings)}")
    }
  }

  if nowhere.is_empty() and short.is_empty() { ["none"] } else { nowhere + short }
}

fn in_words(copies: Int, buildings: Int) -> Text {
  "{copies.with_noun("copy", "copies")} in {buildings.with_noun("building", "buildings")}"
}

test "whenever a run stops, the printed drives and risks are what's really there" {
  (seed, last_tick) = (each(0..25), each(0, 20, 45, 70, 100, 150))
  scenario = each(
    small_studio(seed),
    studio_with_losses(seed, 60, write_off_chance: 70),
    studio_with_wipes(seed, 150),
  )
  faults = Faults {
    loss: 20,
    repeat: 20,
    delay: 50,
    max_delay: 15,
    crash: 3,
    unplug: 3,
    max_away: 9,
  }

  run = simulation.run(scenario, faults, seed, last_tick)
  text = Report(scenario, run).render(false)
  expect rows_under("Drives", text) == expected_drives(scenario, run)
  expect rows_under("Recordings at risk", text) == expected_risks(scenario, run, last_tick)
}
