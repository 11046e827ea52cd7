// Whole runs, in which the drives have to come to rest, with their news spread and their pins gone.
import /src/events { Event }
import /src/models/endings { expect_no_useful_room, is_shelved }
import /src/models/replay { audit }
import /src/scenario { Scenario, parse }
import /src/simulation { Faults, run }
import /src/studios {
  script_with_latecomers, small_studio, studio_with_losses, studio_with_many_drives,
  studio_with_wipes,
}
import ./helpers { roomy, rough, transfers_after }

test "even crowded drives come to rest, and don't pass copies around forever" {
  seed = each(0..60)
  scenario = small_studio(seed)
  simulation = run(scenario, each(Faults {}, rough), seed, 1000)
  audit(scenario, simulation)
  expect transfers_after(800, simulation) == []
}

test "many full drives come to rest on a slow network" {
  set_time_limit(120s)
  seed = each(0..4)
  scenario = studio_with_many_drives(seed)
  simulation = run(scenario, Faults { delay: 100, max_delay: 60 }, seed, 1200)
  audit(scenario, simulation)
  expect transfers_after(1000, simulation).is_empty()
}

// The crate keeps trying to drop dub to make room, which needs the bag's pin or a copy on the rack.
test "a drop that keeps being refused doesn't have another drive fetch and drop at each try" {
  scenario = parse("""
    drive rack in studio holds 150 GB
    drive vault in annex holds 110 GB
    drive crate in studio holds 90 GB
    drive bag in studio holds 110 GB keeps 80 GB free
    at 0 unplug vault
    rule 3 copies in 3 buildings
    at 0 record ska 40 GB on rack
    rule 2 copies in 2 buildings
    at 40 record dub 20 GB on bag
    at 40 free rack
    at 50 record mento 30 GB on bag
    rule 1 copy in 1 building
    at 60 record horns 20 GB on bag
    rule 3 copies in 2 buildings
    at 60 record drums 10 GB on rack
    rule 1 copy in 1 building
    at 61 record bass 50 GB on rack
    at 62 record organ 40 GB on vault
    at 62 unplug bag
    """)
  expect transfers_after(300, run(scenario, Faults {}, 1, 400)) == []
}

test "transfers come to an end while drives are on the shelf, and again when they're back" {
  (seed, faults) = (each(0..30), each(Faults {}, rough))
  var script = script_with_latecomers(seed, 150)
  for drive in 0..script.scenario().drives.size { script.cue(700, :plug, drive) }
  scenario = script.scenario()
  simulation = run(scenario, faults, seed, 1300)
  audit(scenario, simulation)
  expect transfers_after(550, simulation).all(entry => 700 <= entry.tick <= 1150)
}

test "after losses, transfers come to an end and each write-off reaches each drive in use" {
  (seed, faults) = (each(0..40), each(Faults {}, rough))
  scenario = studio_with_losses(seed, 150, write_off_chance: 70)
  simulation = run(scenario, faults, seed, 900)
  audit(scenario, simulation)
  expect transfers_after(700, simulation) == []

  written_off = Set.of(scenario.cues.filter_map(cue => if cue.action is :write_off(lost) {
    lost
  } else {
    none
  }))

  for id, drive in simulation.network.drives {
    if is_shelved(id, scenario) { continue }
    expect drive.custody.written_off == written_off
    expect drive.custody.pins.all(pin => not written_off.has(pin.drive))
  }
}

test "the word goes on spreading after the drive that was told is lost too" {
  scenario = parse("""
    {roomy}
    at 210 unplug vault
    at 210 lose desk
    at 220 write off desk on rack
    at 400 lose rack
    at 410 plug vault
    """)
  vault = run(scenario, rough, each(0..10), 600).network.drives[3]
  expect vault.custody.written_off.keys() == [0]
}

test "after wipes, transfers come to an end and no pin waits on a drive that's in use" {
  var events = List<Event>()
  faults = each(Faults {}, rough)
  for seed in 0..40 {
    scenario = studio_with_wipes(seed, 150)
    simulation = run(scenario, faults, seed, 900)
    audit(scenario, simulation)
    expect transfers_after(700, simulation) == []
    for id, drive in simulation.network.drives {
      expect is_shelved(id, scenario)
        or drive.custody.pins.all(pin => is_shelved(pin.drive, scenario))
    }

    events.append(simulation.log.map(entry => entry.event))
  }

  // Both kinds of wipe have to come up often.
  expect events.count(event => event is :wiped) > 40
  expect events.count(event => event is :wipe_refused(_)) > 40
}

// Drives 0 and 1 have the sessions. The others know that, but fetch nothing until tick 30, when new
// recordings put them back in service.
fn sessions_on_shelf(rule: Str, sessions: Int, cues: Str) -> Scenario {
  drives = List.filled_by(5, drive => "drive d{drive} in b{drive % 3} holds 1000 GB\n")
  records = List.filled_by(sessions, number => "at 0 record r{number} 1 GB on d0\n")
  parse("""
    {drives.join("")}
    {rule}
    at 0 free d2
    at 0 free d3
    at 0 free d4
    {records.join("")}
    at 20 unplug d1
    {cues}
    at 30 record a 1 GB on d2
    at 30 record b 1 GB on d3
    at 30 record c 1 GB on d4
    at 400 plug d1
    """)
}

test "waiting for the shelf takes about as many messages for 100 recordings as for one" {
  (rule, cues) = each(
    ("", "at 30 lose d0\nat 30 write off d0 on d2"),
    ("", "at 20 free d0\nat 30 unplug d0"),
    ("rule 3 copies in 3 buildings", "at 30 unplug d0"),
  )
  sent = [1, 100].map(sessions => {
    scenario = sessions_on_shelf(rule, sessions, cues)
    expect_no_useful_room(scenario, run(scenario, Faults {}, 1, 440).network)
    [200, 399].map(tick => run(scenario, Faults {}, 1, tick).network.next_ticket)
  })

  expect sent[1][1] - sent[1][0] <= 2 * (sent[0][1] - sent[0][0])
}
