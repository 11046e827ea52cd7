// A studio's drives and what its engineer does with them, read from text. README.md has the format.
import unicode
import ./drive { Sizes }
import ./recordings { BuildingId, DriveId, Gigabytes, Recording, Rule }

pub type Tick = u32

pub type Action =
  | record(Recording)
  | free
  | wipe
  | unplug
  | plug
  | crash
  | lose
  | write_off(DriveId)

pub data Cue { tick: Tick, drive: DriveId, action: Action }
pub data DriveSetup { building: BuildingId, sizes: Sizes }

// Each drive, building and recording is numbered by its position here.
pub data Scenario {
  drives: Map<Text, DriveSetup> = Map(),
  buildings: Map<Text, Text> = Map(),  // names as first typed, by their keys
  recordings: Map<Text, Recording> = Map(),
  cues: List<Cue> = [],  // in order of time
  last_tick: Tick = 0,   // a line may have a tick and no cue
  lost_drives: Set<Text> = Set(),
  lost_buildings: Set<BuildingId> = Set(),
}

pub fn Scenario.drive_name(self, drive: DriveId) -> Str { @drives.key_at(drive) }

pub fn Scenario.building_name(self, building: BuildingId) -> Str {
  @buildings.value_at(Int(building))
}

pub fn Scenario.title(self, recording: Recording) -> Str { @recordings.key_at(recording.number) }

pub data BadLine { number: Int, problem: Text }
data Problem { text: Text }

const default_rule = Rule { copies: 2, buildings: 2 }

// How each kind of line is written, by the word that marks it.
table usage(word: Str) -> Str {
  "drive"     => "drive NAME in BUILDING holds N GB [keeps N GB free]"
  "rule"      => "rule N copies in N buildings"
  "record"    => "at TICK record TITLE N GB on DRIVE"
  "lose"      => "at TICK lose DRIVE|all in BUILDING"
  "write off" => "at TICK write off DRIVE|all in BUILDING on OTHER"
  "at"        => "at TICK record|free|wipe|unplug|plug|crash|lose|write off ..."
  else        => "a line that starts with drive, rule or at"
}

pub fn parse(text: Str) -> Scenario {
  var scenario = Scenario {}, rule = default_rule
  for index, line in text.lines() {
    read_line(edit scenario, edit rule, line) catch problem {
      fail BadLine { number: index + 1, problem: problem.text }
    }
  }

  scenario
}

fn read_line(edit scenario: Scenario, edit rule: Rule, line: Str) {
  // An editor may start a new line at one of these, which a comment here would then hide.
  if line.trim().char_list().any(c => c is '\u{b}'..='\r' | '\u{85}' | '\u{2028}' | '\u{2029}') {
    fail Problem { text: "lines have to end in LF or CR LF" }
  }

  words = line.cut('#').0.words().list()
  if words.any(word => word.char_list().any(c => c.is_unsafe_to_print())) {
    fail Problem { text: "it has a control character" }
  }

  match words {
    [] => {}
    ["drive", name, "in", building, "holds", capacity, "GB"] =>
      scenario.add_drive(name, building, read_sizes(capacity, "0"))
    ["drive", name, "in", building, "holds", capacity, "GB", "keeps", reserve, "GB", "free"] =>
      scenario.add_drive(name, building, read_sizes(capacity, reserve))
    ["rule", copies, "copy" | "copies", "in", buildings, "building" | "buildings"] =>
      rule = read_rule(copies, buildings)
    ["at", tick, "record", title, size, "GB", "on", drive] => {
      recording = scenario.add_recording(title, read_gigabytes(size), rule)
      scenario.add_cue(read_number(tick), drive, :record(recording))
    }
    ["at", _, "record", ..] => fail expected("record")
    ["at", tick, "wipe", drive] => scenario.wipe(read_number(tick), drive)
    ["at", tick, "lose", "all", "in", building] =>
      scenario.lose_building(read_number(tick), building)
    ["at", tick, "lose", drive] => scenario.lose_drive(read_number(tick), drive)
    ["at", _, "lose", ..] => fail expected("lose")
    ["at", tick, "write", "off", "all", "in", building, "on", other] => scenario.write_off(
      read_number(tick),
      scenario.drives_in(scenario.find_building(building)),
      other,
    )
    ["at", tick, "write", "off", drive, "on", other] =>
      scenario.write_off(read_number(tick), [drive], other)
    ["at", _, "write", "off", ..] => fail expected("write off")
    ["at", tick, verb, drive] => scenario.add_cue(read_number(tick), drive, read_action(verb))
    else => fail expected(words[0])
  }
}

fn expected(word: Str) -> Problem { Problem { text: "expected {usage(word)}" } }

fn read_action(verb: Str) -> Action {
  match verb {
    "free" => :free
    "unplug" => :unplug
    "plug" => :plug
    "crash" => :crash
    else => fail expected("at")
  }
}

fn read_number(word: Str) -> u32 {
  if word.parse_digits(10) is some(digits) and u32.of(digits) is some(number) { return number }
  fail Problem { text: "{word} isn't a whole number from 0 to {u32.max_value()}" }
}

fn read_gigabytes(word: Str) -> Gigabytes {
  Gigabytes.of(read_number(word)) else fail Problem { text: "a size has to be at least 1 GB" }
}

fn read_sizes(capacity_word: Str, reserve_word: Str) -> Sizes {
  (capacity, reserve) = (read_gigabytes(capacity_word), read_number(reserve_word))
  if reserve > capacity {
    fail Problem { text: "a drive can't keep more free than it holds" }
  }

  Sizes { capacity, reserve }
}

fn read_rule(copies_word: Str, buildings_word: Str) -> Rule {
  (copies, buildings) = (read_number(copies_word), read_number(buildings_word))
  if not (1 <= buildings <= copies) {
    fail Problem { text: "a rule needs at least 1 building, and a copy for each building" }
  }

  Rule { copies, buildings }
}

fn Scenario.add_drive(edit self, name: Str, building_name: Str, sizes: Sizes) {
  if @drives.has(name) {
    fail Problem { text: "there's already a drive called {name}" }
  }

  building = @find_or_add_building(building_name)
  if @lost_buildings.has(building) {
    fail Problem { text: "all in {building_name} was lost above" }
  }

  @drives[name] = DriveSetup { building, sizes }
}

// Two ways of typing a name mustn't count as separate buildings.
fn building_key(name: Str) -> Text {
  unicode.name_key(unicode.split_where(name, unicode.is_default_ignorable).join(""))
}

fn Scenario.find_building(self, name: Str) -> BuildingId {
  number = @buildings.position(building_key(name))
    else fail Problem { text: "no building above is called {name}" }
  BuildingId(number)
}

fn Scenario.find_or_add_building(edit self, name: Str) -> BuildingId {
  key = building_key(name)
  if @buildings.position(key) is some(number) { return BuildingId(number) }
  @buildings[key] = name
  BuildingId(@buildings.size - 1)
}

fn Scenario.add_recording(edit self, title: Str, gigabytes: Gigabytes, rule: Rule) -> Recording {
  if @recordings.has(title) {
    fail Problem { text: "there's already a recording called {title}" }
  }

  recording = Recording { number: @recordings.size, gigabytes, rule }
  @recordings[title] = recording
  recording
}

fn Scenario.find_drive(self, name: Str) -> DriveId {
  @drives.position(name) else fail Problem { text: "no drive above is called {name}" }
}

// The names of the building's drives, in the order that they were declared.
fn Scenario.drives_in(self, building: BuildingId) -> List<Text> {
  @drives.keys().filter(name => @drives[name].building == building)
}

fn Scenario.advance_to(edit self, tick: Tick) {
  if @last_tick > tick {
    fail Problem { text: "tick {tick} is earlier than tick {@last_tick} above" }
  }

  @last_tick = tick
}

fn Scenario.add_cue(edit self, tick: Tick, name: Str, action: Action) {
  drive = @find_drive(name)
  if @lost_drives.has(name) { fail Problem { text: "{name} was lost above" } }
  @advance_to(tick)
  @cues.push(Cue { tick, drive, action })
}

fn Scenario.wipe(edit self, tick: Tick, name: Str) {
  was_freed = @is_freed(@find_drive(name))
  @add_cue(tick, name, :wipe)
  if not was_freed {
    fail Problem { text: "{name} has to be freed before it's wiped" }
  }
}

// A line has freed the drive, and none has recorded on it or wiped it since.
fn Scenario.is_freed(self, drive: DriveId) -> Bool {
  last = @cues.last_where(cue => cue.drive == drive and cue.action is :free | :record(_) | :wipe)
  last?.action is some(:free)
}

fn Scenario.lose_drive(edit self, tick: Tick, name: Str) {
  @add_cue(tick, name, :lose)
  @lost_drives.add(name)
}

fn Scenario.lose_building(edit self, tick: Tick, name: Str) {
  building = @find_building(name)
  @advance_to(tick)
  @lost_buildings.add(building)
  for drive in @drives_in(building) {
    if not @lost_drives.has(drive) { @lose_drive(tick, drive) }
  }
}

fn Scenario.write_off(edit self, tick: Tick, names: [Text], other: Str) {
  for name in names {
    drive = @find_drive(name)
    if not @lost_drives.has(name) { fail Problem { text: "no line above has lost {name}" } }
    @add_cue(tick, other, :write_off(drive))
  }
}
