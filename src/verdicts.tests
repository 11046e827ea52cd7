import ./scenario { parse }
import ./simulation { Faults, run }

test "a recording is at risk if it lacks copies or buildings, and an unplugged copy counts" {
  scenario = parse("""
    drive desk in studio holds 100 GB
    drive rack in studio holds 100 GB
    at 0 record one-building 10 GB on desk
    at 0 record too-large 101 GB on desk
    rule 2 copies in 1 building
    at 0 record safe 10 GB on desk
    rule 3 copies in 1 building
    at 0 record two-copies 10 GB on desk
    at 19 unplug rack
    at 20 record last-minute 10 GB on desk
    at 21 record not-yet 10 GB on desk
    """)
  outcome = run(scenario, Faults {}, 1, 20)
  expect at_risk(scenario, outcome.tick, outcome.network)
      .map(recording => scenario.title(recording))
    == ["one-building", "too-large", "two-copies", "last-minute"]
}

test "a drive is safe to free only once it's empty and its pins are released" {
  scenario = parse("""
    drive desk in studio holds 100 GB
    drive rack in studio holds 100 GB
    rule 1 copy in 1 building
    at 0 record ska 10 GB on desk
    at 0 free desk
    """)
  var verdicts =
    List.filled_by(20, tick => freeing(0, run(scenario, Faults { delay: 100 }, 1, tick).network))
  verdicts.dedup()
  expect verdicts == [:still_holds(scenario.recordings.values()), :pins_remain, :safe]
}
