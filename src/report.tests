import ./scenario { parse }
import ./simulation { Faults }

fn report_of(
  text: Str,
  last_tick: Int,
  faults: Faults = Faults {},
  lists_outages: Bool = false,
) -> Text {
  scenario = parse(text)
  run = simulation.run(scenario, faults, 1, last_tick)
  Report(scenario, run).render(lists_outages)
}

test "a whole report" {
  scenario = """
    drive desk in studio holds 100 GB
    drive vault in annex holds 5 GB
    at 0 record ska 60 GB on desk
    at 1 record dub 60 GB on desk
    at 2 free desk
    at 2 free vault
    at 3 crash desk
    at 10 unplug vault
    """
  expect report_of(scenario, 10, Faults { loss: 100 }, lists_outages: true) == """
    Timeline
       0  desk   recorded     ska, 60 GB
       1  desk   turned away  dub: no room for 60 GB
       2  desk   to be freed
       2  vault  to be freed
       3  desk   crashed
      10  vault  unplugged

    Faults
      drives    1 crash, 1 unplugging
      messages  25 sent, 25 lost, 0 repeated, 0 delayed, 0 missed while unplugged

    Drives
      desk   studio  60 of 100 GB  1 recording, NOT safe to free: it still holds ska
      vault  annex      0 of 5 GB  0 recordings, unplugged, SAFE TO FREE

    Recordings at risk
      dub  was turned away, and is on no drive
      ska  has 1 copy in 1 building (desk), and needs 2 copies in 2 buildings

    """
  expect not report_of(scenario, 10).contains("crashed")
}

// By tick 50 all three drives have ska, because the vault replaced the desk's copy while the desk
// was unplugged. The desk still wants to drop it.
const one_spare = """
  drive desk in studio holds 100 GB
  drive bag in van holds 100 GB
  drive vault in annex holds 100 GB
  at 0 unplug vault
  at 0 record ska 60 GB on desk
  at 10 free desk
  at 20 unplug desk
  at 20 plug vault
  """

test "a refusal names the holder that didn't answer" {
  text = report_of("{one_spare}\nat 50 unplug vault\nat 50 plug desk\nat 60 plug vault", 90)
  expect text.contains("ska: needs 2 copies in 2 buildings; pinned on bag; vault didn't answer")
  expect text.contains("ska, pinned on bag, vault")
}

test "a refusal names the drive that was freeing space at the same time" {
  text = report_of("{one_spare}\nat 50 plug desk\nat 52 free vault", 90, Faults { delay: 100 })
  expect text.contains("ska: desk is dropping it too, and goes first")
  expect text.count("dropped") == 1
}
