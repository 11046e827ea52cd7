// Writes a scenario line by line. Drive 1 is called d1, building 1 is b1, and recording 1 is r1.
import ./scenario { Scenario, parse }

// What can be done with just a drive's name.
pub type Verb = free | wipe | unplug | plug

// What a `lose` or a `write off` names.
pub type Loss = drive(Int) | all_in(building: Int)

fn Loss.words(self) -> Text {
  match self {
    :drive(drive) => "d{drive}"
    :all_in(building) => "all in b{building}"
  }
}

pub type Script { lines: List<Text> = [] }

pub fn Script.new() -> Script { Script {} }

pub fn Script.drive(edit self, drive: Int, building: Int, capacity: Int, reserve: Int = 0) {
  @lines.push("drive d{drive} in b{building} holds {capacity} GB keeps {reserve} GB free")
}

pub fn Script.rule(edit self, copies: Int, buildings: Int) {
  @lines.push("rule {copies} copies in {buildings} buildings")
}

// A recording's title has its tick, unless it's given another number.
pub fn Script.record(edit self, tick: Int, gigabytes: Int, drive: Int, number: Int? = none) {
  @lines.push("at {tick} record r{number else tick} {gigabytes} GB on d{drive}")
}

pub fn Script.cue(edit self, tick: Int, verb: Verb, drive: Int) {
  @lines.push("at {tick} {verb.name} d{drive}")
}

pub fn Script.lose(edit self, tick: Int, loss: Loss) {
  @lines.push("at {tick} lose {loss.words()}")
}

pub fn Script.write_off(edit self, tick: Int, loss: Loss, told: Int) {
  @lines.push("at {tick} write off {loss.words()} on d{told}")
}

pub fn Script.scenario(self) -> Scenario { parse(@lines.join("\n")) }
