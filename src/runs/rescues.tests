// Whole runs, in which recordings have to get their copies, and those at risk come first.
import random
import /src/models/endings { expect_no_room_for_one_at_risk, expect_no_useful_room }
import /src/models/replay { audit, expect_no_move_takes_needed_room }
import /src/scenario { Cue, Scenario, parse }
import /src/simulation { Faults, run }
import /src/studios {
  small_studio, studio_with_bursts, studio_with_one_recorder, studio_with_shelving,
}
import ./helpers { titles_on, transfers_after }

test "in the end, no drive has room for a copy that would help a recording" {
  seed = each(0..100)
  scenario = small_studio(seed)
  faults = Faults { loss: 20, delay: 20, max_delay: 5 }
  expect_no_useful_room(scenario, run(scenario, faults, seed, 600).network)
}

test "no useful room is left, however often drives restart and whichever are on the shelf" {
  (seed, crash, unplug) = (each(0..4), each(0, 10, 100), each(0, 30))
  scenario = studio_with_shelving(seed, drives: 10, capacity: 1000)
  faults = Faults { crash, unplug, max_away: 3 }
  expect_no_useful_room(scenario, run(scenario, faults, seed, 600).network)
}

test "no useful room is left, even if there's too little for what's on the shelf" {
  seed = each(0..40)
  scenario = studio_with_shelving(seed, drives: 5, capacity: 60)
  expect_no_useful_room(scenario, run(scenario, Faults { loss: 20 }, seed, 400).network)
}

test "no spare copy keeps out a recording at risk, and making way for one comes to an end" {
  seed = each(0..60)
  scenario = studio_with_one_recorder(seed)
  simulation = run(scenario, Faults { loss: 10 }, seed, 600)
  audit(scenario, simulation)
  expect_no_useful_room(scenario, simulation.network)
  expect transfers_after(450, simulation) == []
}

test "a drive that keeps restarting still steps in for those on the shelf" {
  var text = "drive desk in studio holds 100 GB\ndrive rack in studio holds 100 GB\n"
  for shelf in 0..8 {
    text.add("drive s{shelf} in annex holds 100 GB\nat 20 unplug s{shelf}\n")
  }

  scenario = parse("{text}rule 2 copies in 2 buildings\nat 30 record ska 10 GB on desk")
  faults = each(Faults { crash: 20 }, Faults { unplug: 20 })
  network = run(scenario, faults, 1, 230).network
  expect network.copies_of(scenario.recordings["ska"]).map(place => Int(place.drive)) == [0, 1]
}

test "a recording that can't be reached doesn't keep the last room from one that can" {
  scenario = parse("""
    drive laptop in van holds 60 GB
    drive desk in studio holds 60 GB
    drive vault in annex holds 100 GB
    at 0 unplug vault
    at 0 record ska 60 GB on laptop
    at 0 record dub 60 GB on desk
    at 10 unplug laptop
    at 20 plug vault
    """)
  vault = run(scenario, Faults {}, 1, 220).network.drives[2]
  expect vault.custody.copies.map(recording => scenario.title(recording)) == ["dub"]
}

test "a copy that only replaces another makes way for a recording that's at risk" {
  scenario = parse("""
    drive desk in studio holds 200 GB keeps 150 GB free
    drive vault in annex holds 100 GB
    drive crate in annex holds 100 GB
    at 0 record ska 60 GB on desk
    at {each(0, 100)} record dub 60 GB on desk
    """)
  network = run(scenario, Faults {}, 1, 300).network
  for _, recording in scenario.recordings {
    expect network.copies_of(recording).map(place => scenario.building_name(place.building))
      == ["studio", "annex"]
  }
}

test "the last room goes to a recording that's at risk, and not to freeing a drive" {
  scenario = parse("""
    drive bag in van holds 60 GB
    drive desk in studio holds 60 GB
    drive vault in annex holds 100 GB
    at 0 unplug vault
    rule 1 copy in 1 building
    at 0 record ska 60 GB on bag
    at 0 free bag
    rule 2 copies in 2 buildings
    at 0 record dub 60 GB on desk
    at 20 plug vault
    """)
  vault = run(scenario, Faults {}, 1, 220).network.drives[2]
  expect vault.custody.copies.map(recording => scenario.title(recording)) == ["dub"]
}

test "with no faults, a move never takes the room that a recording at risk needs" {
  seed = each(0..200)
  scenario = studio_with_bursts(seed)
  expect_no_move_takes_needed_room(scenario, run(scenario, Faults {}, seed, 1000))
}

// Dub's copies are on the desk and the vault, and only the bag is left to replace the vault's. The
// other drives have offered their room, and gone on the shelf.
fn lost_beside_shelves(shelves: Int, cues: Str) -> Scenario {
  var drives = "", shelvings = ""
  for number in 0..shelves {
    drives.add("drive s{number} in hill holds 100 GB\n")
    shelvings.add("at 1 unplug s{number}\n")
  }

  parse("""
    drive desk in town holds 100 GB
    drive vault in hill holds 100 GB
    drive bag in van holds 100 GB
    {drives}
    at 0 unplug desk
    at 0 unplug vault
    {shelvings}
    at 1 unplug bag
    at 1 plug vault
    at 1 record dub 50 GB on desk
    at 10 lose vault
    {cues}
    """)
}

test "a lost copy is replaced within 200 ticks, however many drives are on the shelf" {
  set_time_limit(120s)
  scenario = lost_beside_shelves(
    each(40, 250),
    each("at 20 write off vault on bag", "at 20 write off vault on desk\nat 25 plug bag"),
  )
  expect titles_on("bag", scenario, run(scenario, Faults {}, 1, scenario.last_tick + 200))
    == ["dub"]
}

test "a wiped drive replaces a lost copy within 200 ticks, however many are on the shelf" {
  set_time_limit(120s)
  scenario =
    lost_beside_shelves(250, "at 20 free bag\nat 20 write off vault on bag\nat 30 wipe bag")
  expect titles_on("bag", scenario, run(scenario, Faults {}, 1, 230)) == ["dub"]
}

// The same scenario, but that a drive is taken away in the tick after one of its drops. With the
// next burst of cues, a drive that pinned its copy for that drop is lost and written off. Drive 0
// is neither of those. It's none if the run has no such drop.
fn cut_off_after_drop(scenario: Scenario, faults: Faults, seed: Int) -> Scenario? {
  drops = run(scenario, faults, seed, 899).log.filter_map(entry => {
    :dropped(_, witnesses) = entry.event else return none
    witness = try witnesses.first_where(place => place.drive != 0)
    if entry.drive == 0 { none } else { (u32(entry.tick + 1), entry.drive, witness.drive) }
  })

  var rng = random.new(seed)
  (tick, gone, lost) = try rng.choice(drops)
  burst = tick.round_up(100)
  cues = scenario.cues.filter(cue => cue.tick < tick)
    + [
      Cue { tick, drive: gone, action: :unplug },
      Cue { tick: burst, drive: lost, action: :lose },
      Cue { tick: burst, drive: 0, action: :write_off(lost) },
    ]
    + scenario.cues.filter(cue => cue.tick == burst and cue.drive != gone and cue.drive != lost)
  Scenario { ..scenario, cues, last_tick: burst }
}

test "nobody counts on a copy that a drive dropped just before it was taken away" {
  (faults, ticks) = each((Faults {}, 200), (Faults { loss: 60 }, 600))
  var cases = 0
  for seed in 0..100 {
    scenario = cut_off_after_drop(studio_with_bursts(seed), faults, seed) else continue
    simulation = run(scenario, faults, seed, scenario.last_tick + ticks)
    audit(scenario, simulation)
    expect_no_room_for_one_at_risk(scenario, simulation.network)
    if faults == Faults {} { expect_no_move_takes_needed_room(scenario, simulation) }
    cases += 1
  }

  expect cases > 30
}
