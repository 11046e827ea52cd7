// safe-to-free SCENARIO [OPTIONS]
//
// Exits with 1 if a recording ends up at risk, or else with 4 if a drive that's being freed isn't
// safe to free, or else with 0. It exits with 2 for a bad command line or scenario, and with 3 if
// the report couldn't be written.
import cli
import io
import system
import ./report { Report }
import ./scenario
import ./simulation { Faults, Percent, Span }
import ./verdicts

const ticks_after_last_cue = 200

// Simulates a studio's drives, and lists transfers, refused drops and recordings at risk.
data Options {
  file: cli.File,
  seed: Int = 1,          // choose the random faults
  until: scenario.Tick?,  // stop after this tick, and not 200 ticks after the scenario's last
  loss: Percent = 10,     // percent of messages that are lost
  repeat: Percent = 5,    // percent of messages that arrive twice
  delay: Percent = 20,    // percent of messages that arrive late
  max_delay: Span = 8,    // the most ticks that a message is late by
  crash: Percent = 1,     // percent chance that a drive crashes in a tick
  unplug: Percent = 2,    // percent chance that a drive is unplugged in a tick
  max_away: Span = 20,    // the most ticks that it then stays unplugged
  verbose: Bool,          // list each crash and unplugging too
}

Options is cli.Cli { file as "SCENARIO", verbose as "-v --verbose" }

fn Options.faults(self) -> Faults {
  Faults {
    loss: @loss,
    repeat: @repeat,
    delay: @delay,
    max_delay: @max_delay,
    crash: @crash,
    unplug: @unplug,
    max_away: @max_away,
  }
}

fn complain(exit_code: u8, message: Str) -> u8 {
  io.report(exit_code, "safe-to-free: {system.unquoted_line(message)}")
}

fn main() -> u8 {
  // It exits with 1 only if a recording is really short of its rule. With 0 or 4 none is, and 0
  // means that every drive that's being freed is safe to free, and 4 that one isn't.
  claim if result is 0 | 1 | 4 {
    any simulation.run(studio, _, _, last_tick) returned run {
      (result != 1) == verdicts.is_all_safe(studio, last_tick, run.network)
        and (result == 1 or (result == 0) == verdicts.are_all_freed(run.network))
    }
  }

  claim simulation.run.calls.size <= 1

  options = cli.read<Options>("safe-to-free") catch e { return cli.report(e) }
  text = io.read_text(options.file.path()) catch e { return complain(2, "{e}") }
  studio = scenario.parse(text) catch bad { return complain(2, "line {bad.number}: {bad.problem}") }

  last_cue = Int(studio.last_tick)
  last_tick = options.until.map(tick => Int(tick)) else (last_cue + ticks_after_last_cue)
  run = simulation.run(studio, options.faults(), options.seed, last_tick)

  findings = Report(studio, run)
  io.write_stdout(findings.render(options.verbose)) catch e {
    return complain(3, "the report is incomplete: {e}")
  }

  if not findings.is_all_safe() { return 1 }
  if verdicts.is_each_safe_to_free(run.network) { 0 } else { 4 }
}
