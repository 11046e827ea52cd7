// Whole runs, in which drives have to be freed, or get their reserves back.
import /src/models/endings { expect_no_drive_is_held_up, expect_no_useful_room }
import /src/models/replay { audit }
import /src/scenario { parse }
import /src/simulation { Faults, run }
import /src/studios {
  studio_with_latecomers, studio_with_losses, studio_with_reserves, studio_with_wipes,
}
import ./helpers { roomy, rough, titles_on, transfers_after }

test "given room, the drives get everything safe and free what was asked, despite faults" {
  scenario = parse(roomy)
  network = run(scenario, rough, each(0..30), 700).network
  for _, recording in scenario.recordings {
    expect Set.of(network.copies_of(recording).map(place => place.building)).size >= 2
  }

  expect network.drives[0].custody.used <= 40
  expect network.drives[2].custody.used == 0
  expect network.drives.all(drive => drive.custody.pins.is_empty())
}

test "200 ticks after the last cue, no drive waits for what those plugged in could do" {
  (seed, most_capacity) = (each(0..60), each(100, 600))
  scenario = studio_with_latecomers(seed, most_capacity)
  simulation = run(scenario, Faults {}, seed, 310)
  audit(scenario, simulation)
  expect_no_drive_is_held_up(scenario, simulation.network)
}

test "however late the messages are, each drop that's allowed is made in the end" {
  (seed, max_delay) = (each(0..10), each(u32(10), 60, 300))
  scenario = studio_with_latecomers(seed, 600)
  simulation = run(scenario, Faults { delay: 100, max_delay }, seed, 500 + 15 * max_delay)
  audit(scenario, simulation)
  expect_no_drive_is_held_up(scenario, simulation.network)
}

test "200 ticks after the write-offs, no useful room is left and no drive is held up" {
  (seed, most_capacity) = (each(0..100), each(100, 600))
  scenario = studio_with_losses(seed, most_capacity, write_off_chance: 100)
  simulation = run(scenario, Faults {}, seed, 319)
  audit(scenario, simulation)
  expect_no_useful_room(scenario, simulation.network)
  expect_no_drive_is_held_up(scenario, simulation.network)
}

test "200 ticks after the wipes, no useful room is left and no drive is held up" {
  seed = each(0..100)
  scenario = studio_with_wipes(seed, 600)
  simulation = run(scenario, Faults {}, seed, 319)
  audit(scenario, simulation)
  expect_no_useful_room(scenario, simulation.network)
  expect_no_drive_is_held_up(scenario, simulation.network)
}

// Some of these studios end with room kept for a recording at risk, which a move may not use.
test "no drive stays into its reserve while another could drop spares and take a copy off it" {
  seed = each(0..200)
  scenario = studio_with_reserves(seed)
  simulation = run(scenario, Faults {}, seed, 600)
  audit(scenario, simulation)
  expect_no_drive_is_held_up(scenario, simulation.network, allows_kept_room: true)
  expect transfers_after(500, simulation) == []
}

test "a drive with another way to make room leaves the last spare copy to one being freed" {
  scenario = parse("""
    drive desk in studio holds 100 GB keeps 60 GB free
    drive shuttle in van holds 30 GB
    drive vault in annex holds 100 GB
    at 0 unplug vault
    at 0 record ska 30 GB on desk
    rule 1 copy in 1 building
    at 20 record dub 40 GB on desk
    at 20 free shuttle
    at 30 plug vault
    """)
  expect run(scenario, Faults { delay: 50 }, each(0..10), 200).network.drives[1].custody.used == 0
}

// The desk would rather move dub than take the shuttle's chance of dropping ska. The shuttle can't
// drop it anyway, being the only drive in its building.
test "a drive that would rather move a copy drops one, if the only room is on the shelf" {
  scenario = parse("""
    drive desk in studio holds 100 GB keeps 60 GB free
    drive shuttle in van holds 30 GB
    drive rack in studio holds 30 GB
    drive shelf in studio holds 100 GB
    at 5 unplug shelf
    at 10 record ska 30 GB on desk
    at 30 free shuttle
    rule 1 copy in 1 building
    at 60 record dub 40 GB on desk
    """)
  expect titles_on("desk", scenario, run(scenario, Faults {}, each(0..5), 260)) == ["dub"]
}

// Dub's copies are on the desk and the shelf when the shelf is unplugged.
const shelved = """
  drive desk in town holds 100 GB
  drive shelf in hill holds 100 GB
  drive rack in town holds 100 GB
  drive vault in hill holds 100 GB
  at 0 unplug rack
  at 0 unplug vault
  at 0 record dub 50 GB on desk
  at 30 unplug shelf
  at 40 plug rack
  at 40 plug vault
  """

test "an absence alone starts no transfer, even while a drive is being freed of something else" {
  scenario = parse("""
    {shelved}
    rule 3 copies in 3 buildings
    at 50 record ska 10 GB on rack
    at 50 free rack
    """)
  simulation = run(scenario, each(Faults {}, rough), each(0..5), 600)
  expect simulation.network.copies_of(scenario.recordings["dub"]).map(place => Int(place.drive))
    == [0, 1]
}

test "a copy that made up for an absent drive's stays, until that's back and the room is wanted" {
  text = """
    {shelved}
    at 50 free desk
    at 250 plug shelf
    at 300 record ska 60 GB on desk
    at 300 record mento 50 GB on shelf
    """
  scenario = parse(text)
  seed = each(0..5)
  expect titles_on("desk", scenario, run(scenario, Faults {}, seed, 249)) == []
  expect titles_on("vault", scenario, run(scenario, Faults {}, seed, 299)) == ["dub"]
  expect titles_on("vault", scenario, run(scenario, Faults {}, seed, 500)) == ["ska"]
}

test "a drive is freed within 200 ticks, however many roomy drives are on the shelf" {
  var drives = "", cues = ""
  for number in 0..40 {
    drives.add("drive s{number} in hill holds 100 GB\n")
    cues.add("at 45 unplug s{number}\n")
  }

  scenario = parse("{drives}{shelved}\n{cues}at 50 free desk")
  expect titles_on("desk", scenario, run(scenario, Faults {}, each(0..3), 250)) == []
}
