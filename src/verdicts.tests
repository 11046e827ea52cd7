import ./scenario { parse }
import ./simulation { Faults, run }

test "a recording is at risk if it lacks copies or buildings, and an unplugged copy counts" {
  scenario = parse("""
    drive desk in studio holds 100 GB
    drive rack in studio holds 100 GB
    at 0 record one-building 10 GB on desk
    at 0 record too-large 101 GB on desk
    rule 2 copies in 1 building
    at 0 record safe 10 GB on desk
    rule 3 copies in 1 building
    at 0 record two-copies 10 GB on desk
    at 19 unplug rack
    at 20 record last-minute 10 GB on desk
    at 21 record not-yet 10 GB on desk
    """)
  outcome = run(scenario, Faults {}, 1, 20)
  expect at_risk(scenario, outcome.tick, outcome.network)
      .map(recording => scenario.title(recording))
    == ["one-building", "too-large", "two-copies", "last-minute"]
}

test "a drive is safe to free only once it's empty and its pins are released" {
  scenario = parse("""
    drive desk in studio holds 100 GB
    drive rack in studio holds 100 GB
    rule 1 copy in 1 building
    at 0 record ska 10 GB on desk
    at 0 free desk
    """)
  var verdicts =
    List.filled_by(20, tick => freeing(0, run(scenario, Faults { delay: 100 }, 1, tick).network))
  verdicts.dedup()
  expect verdicts == [:still_holds(scenario.recordings.values()), :pins_remain, :safe]
}

test "a drive that's called safe to free can be taken away, and strands no pin" {
  text = """
    drive desk in studio holds 100 GB
    drive rack in studio holds 100 GB
    drive vault in annex holds 100 GB
    rule 1 copy in 1 building
    at 0 record ska 10 GB on desk
    at 0 free desk
    """
  (faults, seed) = (Faults { repeat: 30, delay: 50, max_delay: 20 }, each(0..20))
  scenario = parse(text)
  var tick = 0
  while freeing(0, run(scenario, faults, seed, tick).network) is not :safe { tick += 1 }

  later = run(parse("{text}\nat {tick + 1} unplug desk"), faults, seed, tick + 100)
  expect later.network.drives.all(drive => drive.custody.pins.is_empty())
  expect at_risk(scenario, later.tick, later.network).is_empty()
}
