// These tests run the real main on a simulated machine.
import server/scenarios { CommandResult, run_command }

const pair = """
  drive desk in studio holds 100 GB
  drive vault in annex holds 100 GB
  at 5 record ska 60 GB on desk
  """

fn with_files(scene: fn()) {
  files = [("pair", pair.bytes), ("empty", "".bytes), ("bad", "\nat 1 free desk".bytes)]
  scenarios.run(main, autostart: false, files: files, scene)
}

test "the exit code says whether a recording is at risk" with scenarios {
  with_files(() => {
    safe = run_command("pair")
    expect safe.exit_code == 0 and safe.stdout.contains("ska from desk")
    expect safe.stdout.ends_with("Recordings at risk\n  none\n")

    cut_off = run_command("pair --loss 100")
    expect cut_off.exit_code == 1 and cut_off.stdout.contains("ska  has 1 copy in 1 building")
    expect run_command("empty").exit_code == 0
  })
}

test "a recording that was turned away fails the run, though all the others are safe"
    with scenarios {
  with_files(() => {
    scenarios.write_file("full", "{pair}\nat 100 record dub 41 GB on desk")
    full = run_command("full")
    expect full.exit_code == 1
    expect full.stdout.ends_with("Recordings at risk\n  dub  was turned away, and is on no drive\n")
    expect run_command("full --until 100").exit_code == 1
    expect run_command("full --until 99").exit_code == 0
  })
}

test "the options reach the simulation" with scenarios {
  with_files(() => {
    expect not run_command("pair --until 4").stdout.contains("ska")
    expect run_command("pair --until 5").stdout.contains("ska")
    expect run_command("pair --crash 100 --unplug 0").stdout.contains("412 crashes, 0 unpluggings")

    // Each drive goes every other tick, and the desk once more after it's plugged in to record.
    expect run_command("pair --unplug 100 --max-away 1").stdout.contains("207 unpluggings")
    expect run_command("pair --repeat 0").stdout.contains(" 0 repeated")
    expect not run_command("pair --repeat 100").stdout.contains(" 0 repeated")
    expect run_command("pair --delay 100 --max-delay 4294967295").exit_code == 1
    expect run_command("pair -v").stdout.contains("plugged in")
    expect not run_command("pair").stdout.contains("plugged in")
    expect run_command("pair --seed 1") == run_command("pair")
    expect run_command("pair --seed 2") != run_command("pair")
  })
}

test "bad input exits with 2" with scenarios {
  with_files(() => {
    expect run_command("bad") == CommandResult {
      exit_code: 2,
      stderr: "safe-to-free: line 2: no drive above is called desk\n",
    }

    expect run_command("x")
      == CommandResult { exit_code: 2, stderr: "safe-to-free: \"x\": no such file or folder\n" }
    expect run_command("pair --loss 101").exit_code == 2
    expect run_command("pair --max-delay 0").exit_code == 2
    expect run_command("").exit_code == 2
  })
}
