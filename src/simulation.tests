import ./models/replay { audit }
import ./runs/helpers { roomy, rough }
import ./scenario { parse }
import ./studios { small_studio, studio_with_losses, studio_with_wipes }

const pair = """
  drive desk in studio holds 100 GB
  drive vault in annex holds 100 GB
  at 0 record one 50 GB on desk
  """

test "a seed repeats its run" {
  logs = [1, 1, 2].map(seed => run(parse(roomy), rough, seed, 100).log)
  expect logs[0] == logs[1] and logs[0] != logs[2]
}

test "each kind of message fault can hit every message" {
  lossy = run(parse(pair), Faults { loss: 100 }, 1, 20)
  expect lossy.traffic == Traffic { lost: 44 } and lossy.log.size == 1
  expect lossy.network.in_flight.is_empty()

  echoing = run(parse(pair), Faults { repeat: 100 }, 1, 20)
  expect echoing.traffic == Traffic { repeated: echoing.network.next_ticket }
  expect echoing.log.size == 2 and echoing.network.in_flight.is_empty()

  slow = run(parse(pair), Faults { delay: 100, max_delay: 1_000_000 }, 1, 20)
  expect slow.traffic == Traffic { delayed: 44 } and slow.network.in_flight.size == 44
}

// How many of the messages that were sent by this tick are on their way after the longest delay.
fn count_too_late(scenario: Scenario, faults: Faults, seed: Int, tick: Size) -> Int {
  sent = run(scenario, faults, seed, tick).network.next_ticket
  run(scenario, faults, seed, tick + faults.max_delay).network.in_flight
    .count((ticket, _) => ticket < sent)
}

test "a repeat is no later than the longest delay" {
  expect count_too_late(parse(pair), Faults { repeat: 100, delay: 100, max_delay: 1 }, 1, 0) == 0
}

type ShortSpan = u32 where 1 <= it <= 20

test "under any faults, no message outlasts the longest delay" (
  seed: Int,
  faults: Faults,
  max_delay: ShortSpan,
) {
  expect count_too_late(small_studio(seed), Faults { ..faults, max_delay }, seed, 20) == 0
}

test "an unplugged drive hears nothing until it's plugged in" {
  scenario = parse("{pair}\nat 0 unplug vault\nat 5 crash vault\nat 30 plug vault")
  recording = scenario.recordings["one"]
  expect run(scenario, Faults {}, 1, 60).log.map(entry => entry.event)
    == [:recorded(recording), :unplugged, :plugged_in, :fetched(recording, 0)]
}

test "each message to an unplugged drive is counted as missed" {
  alone = run(parse("{pair}\nat 0 unplug vault"), Faults {}, 1, 20)
  expect alone.traffic == Traffic { missed: 22 } and alone.network.next_ticket == 22
}

test "each message to a lost drive is counted as missed" {
  alone = run(parse("{pair}\nat 0 lose vault"), Faults {}, 1, 20)
  expect alone.traffic == Traffic { missed: 22 } and alone.network.next_ticket == 22
}

test "a drive that's lost while it happens to be unplugged doesn't come back" {
  faults = Faults { unplug: 100, max_away: 3 }
  simulation = run(parse("{pair}\nat 1 lose desk"), faults, each(0..5), 50)
  expect simulation.log.filter(entry => entry.drive == 0).map(entry => entry.event)
    is [:recorded(_), :unplugged, :lost(1)]
}

// The vault replaces the desk's copy while the desk is away. At tick 50 the desk asks for pins, the
// bag confirms one, and the drop then waits for the vault.
const mid_drop = """
  drive desk in studio holds 100 GB
  drive bag in van holds 100 GB
  drive vault in annex holds 100 GB
  at 0 unplug vault
  at 0 record one 60 GB on desk
  at 10 free desk
  at 20 unplug desk
  at 20 plug vault
  at 50 unplug vault
  at 50 plug desk
  """

// The desk's open drops and the bag's pins after tick 54, by their numbers.
fn drops_and_pins(cues: Str) -> (List<Int>, List<Int>) {
  drives = run(parse("{mid_drop}\n{cues}"), Faults {}, 1, 54).network.drives
  (
    drives[0].custody.attempts.map((_, attempt) => attempt.drop.number),
    drives[1].custody.pins.map(pin => pin.number),
  )
}

test "a drop that nothing interrupts stays open" { expect drops_and_pins("") == ([0], [0]) }

test "a crash restarts its drive, which calls off the drop and begins another" {
  expect drops_and_pins("at 54 crash desk") == ([1], [1])
}

test "unplugging restarts its drive, which calls off the drop and leaves the pin waiting" {
  expect drops_and_pins("at 54 unplug desk") == ([], [0])
  expect drops_and_pins("at 54 unplug desk\nat 54 plug desk") == ([1], [1])
}

test "a holder keeps its pin through a crash or an unplugging" {
  cues = each("at 54 crash bag", "at 54 unplug bag")
  expect drops_and_pins("at 54 unplug desk\n{cues}") == ([], [0])
}

test "a lost drive's drop is off, and its pins on the others stay" {
  expect drops_and_pins("at 54 lose desk") == ([], [0])
}

test "a lost drive takes its pins with it, and the drop that had one isn't told" {
  expect drops_and_pins("at 54 lose bag") == ([0], [])
}

test "a wipe takes no pinned copy, and calls off no drop" {
  expect drops_and_pins(each("at 54 free bag\nat 54 wipe bag", "at 54 wipe desk")) == ([0], [0])
}

test "random crashes and unpluggings call off drops too" {
  scenario = parse("""
    drive desk in studio holds 100 GB
    drive vault in annex holds 100 GB
    rule 1 copy in 1 building
    at 0 record one 50 GB on desk
    at 0 free desk
    """)

  // A pin takes at least two ticks to confirm, and these drives never stay up for that long.
  slow = Faults { delay: 100, max_delay: 2 }
  restless = each(Faults { ..slow, crash: 100 }, Faults { ..slow, unplug: 100 })
  desk = run(scenario, restless, 1, 300).network.drives[0].custody
  expect desk.next_number > 50 and desk.used == 50
  expect run(scenario, slow, 1, 300).network.drives[0].custody.used == 0
}

test "under any faults, the log matches the drives and shows no harmful drop" (
  seed: Int,
  faults: Faults,
) {
  scenario = small_studio(seed)
  audit(scenario, run(scenario, faults, seed, 150))
}

test "under any faults and losses, the log matches the drives and shows no harmful drop" (
  seed: Int,
  faults: Faults,
) {
  scenario = studio_with_losses(seed, 150, write_off_chance: 70)
  audit(scenario, run(scenario, faults, seed, 150))
}

test "under any faults and wipes, the log matches the drives and shows no harmful drop" (
  seed: Int,
  faults: Faults,
) {
  scenario = studio_with_wipes(seed, 300)
  audit(scenario, run(scenario, faults, seed, 150))
}
