import ./scenario { parse }
import ./simulation { Faults, run }

test "a recording is at risk if it lacks copies or buildings, and an unplugged copy counts" {
  scenario = parse("""
    drive desk in studio holds 100 GB
    drive rack in studio holds 100 GB
    at 0 record one-building 10 GB on desk
    at 0 record too-large 101 GB on desk
    rule 2 copies in 1 building
    at 0 record safe 10 GB on desk
    rule 3 copies in 1 building
    at 0 record two-copies 10 GB on desk
    at 19 unplug rack
    """)
  outcome = run(scenario, Faults {}, 1, 20)
  expect at_risk(archive(outcome.log), outcome.network).map(recording => scenario.title(recording))
    == ["one-building", "two-copies"]
}

test "a drive is safe to free only once it's empty and its pins are released" {
  scenario = parse("""
    drive desk in studio holds 100 GB
    drive rack in studio holds 100 GB
    rule 1 copy in 1 building
    at 0 record ska 10 GB on desk
    at 0 free desk
    """)
  var verdicts =
    List.filled_by(20, tick => freeing(0, run(scenario, Faults { delay: 100 }, 1, tick).network))
  verdicts.dedup()
  expect verdicts == [:still_holds(scenario.recordings.values()), :pins_remain, :safe]
}
