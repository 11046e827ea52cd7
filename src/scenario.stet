// A studio's drives and what its engineer does with them, read from text. README.md has the format.
import unicode
import ./drive { Sizes }
import ./recordings { BuildingId, DriveId, Gigabytes, Recording, Rule }

pub type Tick = u32

pub type Action =
  | record(Recording)
  | free
  | wipe
  | unplug
  | plug
  | crash
  | lose
  | write_off(DriveId)

pub data Cue { tick: Tick, drive: DriveId, action: Action }
pub data DriveSetup { building: BuildingId, sizes: Sizes }

// Each drive, building and recording is numbered by its position here.
pub data Scenario {
  drives: Map<Text, DriveSetup> = Map(),
  buildings: Map<Text, Text> = Map(),  // names as first typed, by their keys
  recordings: Map<Text, Recording> = Map(),
  cues: List<Cue> = [],  // in order of time
  last_tick: Tick = 0,   // a line may have a tick and no cue
}

pub fn Scenario.drive_name(self, drive: DriveId) -> Str { @drives.key_at(drive) }

pub fn Scenario.building_name(self, building: BuildingId) -> Str {
  @buildings.value_at(Int(building))
}

pub fn Scenario.title(self, recording: Recording) -> Str { @recordings.key_at(recording.number) }

pub data BadLine { number: Int, problem: Text }
data Problem { text: Text }

const default_rule = Rule { copies: 2, buildings: 2 }

// How each kind of line is written, by the word that marks it.
table usage(word: Str) -> Str {
  "drive"     => "drive NAME in BUILDING holds N GB [keeps N GB free]"
  "rule"      => "rule N copies in N buildings"
  "record"    => "at TICK record TITLE N GB on DRIVE"
  "lose"      => "at TICK lose DRIVE|all in BUILDING"
  "write off" => "at TICK write off DRIVE|all in BUILDING on OTHER"
  "at"        => "at TICK record|free|wipe|unplug|plug|crash|lose|write off ..."
  else        => "a line that starts with drive, rule or at"
}

// The scenario so far, and what its lines mean for those below them.
data Reader {
  scenario: Scenario = Scenario {},
  rule: Rule = default_rule,
  // A line has freed each of these, and none has recorded on it or wiped it since.
  freed_drives: Set<DriveId> = Set(),
  lost_drives: Set<DriveId> = Set(),
  lost_buildings: Set<BuildingId> = Set(),
}

pub fn parse(text: Str) -> Scenario {
  var reader = Reader {}
  for index, line in text.lines() {
    reader.read_line(line) catch problem {
      fail BadLine { number: index + 1, problem: problem.text }
    }
  }

  reader.scenario
}

fn Reader.read_line(edit self, line: Str) {
  // An editor may start a new line at one of these, which a comment here would then hide.
  if line.trim().char_list().any(c => c is '\u{b}'..='\r' | '\u{85}' | '\u{2028}' | '\u{2029}') {
    fail Problem { text: "lines have to end in LF or CR LF" }
  }

  words = line.cut('#').0.words().list()
  if words.any(word => word.char_list().any(c => c.is_unsafe_to_print())) {
    fail Problem { text: "it has a control character" }
  }

  match words {
    [] => {}
    ["drive", name, "in", building, "holds", capacity, "GB"] =>
      @add_drive(name, building, read_sizes(capacity, "0"))
    ["drive", name, "in", building, "holds", capacity, "GB", "keeps", reserve, "GB", "free"] =>
      @add_drive(name, building, read_sizes(capacity, reserve))
    ["rule", copies, "copy" | "copies", "in", buildings, "building" | "buildings"] =>
      @rule = read_rule(copies, buildings)
    ["at", tick, ..] => @read_cue(tick, words[2..])
    else => fail expected(words[0])
  }
}

// `words` are those after the tick.
fn Reader.read_cue(edit self, tick: Str, words: [Str]) {
  match words {
    ["record", title, size, "GB", "on", drive] => {
      recording = @add_recording(title, read_gigabytes(size))
      @add_cue(read_number(tick), @find_drive(drive), :record(recording))
    }
    ["record", ..] => fail expected("record")
    ["free", drive] => @add_cue(read_number(tick), @find_drive(drive), :free)
    ["wipe", drive] => @add_cue(read_number(tick), @find_drive(drive), :wipe)
    ["unplug", drive] => @add_cue(read_number(tick), @find_drive(drive), :unplug)
    ["plug", drive] => @add_cue(read_number(tick), @find_drive(drive), :plug)
    ["crash", drive] => @add_cue(read_number(tick), @find_drive(drive), :crash)
    ["lose", drive] => @add_cue(read_number(tick), @find_drive(drive), :lose)
    ["lose", "all", "in", building] => @lose_building(read_number(tick), @find_building(building))
    ["lose", ..] => fail expected("lose")
    ["write", "off", drive, "on", other] =>
      @write_off(read_number(tick), [@find_drive(drive)], other)
    ["write", "off", "all", "in", building, "on", other] =>
      @write_off(read_number(tick), @drives_in(@find_building(building)), other)
    ["write", "off", ..] => fail expected("write off")
    [_, _] => {
      // The line has the usual shape, so a bad tick is reported ahead of the unknown verb.
      _ = read_number(tick)
      fail expected("at")
    }
    else => fail expected("at")
  }
}

fn expected(word: Str) -> Problem { Problem { text: "expected {usage(word)}" } }

fn read_number(word: Str) -> u32 {
  if word.parse_digits(10) is some(digits) and u32.of(digits) is some(number) { return number }
  fail Problem { text: "{word} isn't a whole number from 0 to {u32.max_value()}" }
}

fn read_gigabytes(word: Str) -> Gigabytes {
  Gigabytes.of(read_number(word)) else fail Problem { text: "a size has to be at least 1 GB" }
}

fn read_sizes(capacity_word: Str, reserve_word: Str) -> Sizes {
  (capacity, reserve) = (read_gigabytes(capacity_word), read_number(reserve_word))
  if reserve > capacity {
    fail Problem { text: "a drive can't keep more free than it holds" }
  }

  Sizes { capacity, reserve }
}

fn read_rule(copies_word: Str, buildings_word: Str) -> Rule {
  (copies, buildings) = (read_number(copies_word), read_number(buildings_word))
  if not (1 <= buildings <= copies) {
    fail Problem { text: "a rule needs at least 1 building, and a copy for each building" }
  }

  Rule { copies, buildings }
}

fn Reader.add_drive(edit self, name: Str, building_name: Str, sizes: Sizes) {
  if @scenario.drives.has(name) {
    fail Problem { text: "there's already a drive called {name}" }
  }

  building = @find_or_add_building(building_name)
  if @lost_buildings.has(building) {
    fail Problem { text: "all in {building_name} was lost above" }
  }

  @scenario.drives[name] = DriveSetup { building, sizes }
}

// Two ways of typing a name mustn't count as separate buildings.
fn building_key(name: Str) -> Text {
  unicode.name_key(unicode.split_where(name, unicode.is_default_ignorable).join(""))
}

fn Reader.find_building(self, name: Str) -> BuildingId {
  number = @scenario.buildings.position(building_key(name))
    else fail Problem { text: "no building above is called {name}" }
  BuildingId(number)
}

fn Reader.find_or_add_building(edit self, name: Str) -> BuildingId {
  key = building_key(name)
  if @scenario.buildings.position(key) is some(number) { return BuildingId(number) }
  @scenario.buildings[key] = name
  BuildingId(@scenario.buildings.size - 1)
}

fn Reader.add_recording(edit self, title: Str, gigabytes: Gigabytes) -> Recording {
  if @scenario.recordings.has(title) {
    fail Problem { text: "there's already a recording called {title}" }
  }

  recording = Recording { number: @scenario.recordings.size, gigabytes, rule: @rule }
  @scenario.recordings[title] = recording
  recording
}

fn Reader.find_drive(self, name: Str) -> DriveId {
  @scenario.drives.position(name) else fail Problem { text: "no drive above is called {name}" }
}

// The building's drives, in the order that they were declared.
fn Reader.drives_in(self, building: BuildingId) -> List<DriveId> {
  List
    .filled_by(@scenario.drives.size, drive => DriveId(drive))
    .filter(drive => @scenario.drives.value_at(drive).building == building)
}

fn Reader.advance_to(edit self, tick: Tick) {
  if @scenario.last_tick > tick {
    fail Problem { text: "tick {tick} is earlier than tick {@scenario.last_tick} above" }
  }

  @scenario.last_tick = tick
}

// Adds the cue if the lines above allow it. Of several mistakes, the first one here is reported,
// since freeing a drive wouldn't mend a wipe that's out of order or names a lost one.
fn Reader.add_cue(edit self, tick: Tick, drive: DriveId, action: Action) {
  if @lost_drives.has(drive) {
    fail Problem { text: "{@scenario.drive_name(drive)} was lost above" }
  }

  @advance_to(tick)
  if action is :wipe and not @freed_drives.has(drive) {
    fail Problem { text: "{@scenario.drive_name(drive)} has to be freed before it's wiped" }
  }

  @scenario.cues.push(Cue { tick, drive, action })
  match action {
    :free => @freed_drives.add(drive)
    :record(_) | :wipe => @freed_drives.swap_remove(drive)
    :lose => @lost_drives.add(drive)
    :unplug | :plug | :crash | :write_off(_) => {}
  }
}

fn Reader.lose_building(edit self, tick: Tick, building: BuildingId) {
  @advance_to(tick)
  @lost_buildings.add(building)
  for drive in @drives_in(building) {
    if not @lost_drives.has(drive) { @add_cue(tick, drive, :lose) }
  }
}

fn Reader.write_off(edit self, tick: Tick, drives: [DriveId], other: Str) {
  for drive in drives {
    if not @lost_drives.has(drive) {
      fail Problem { text: "no line above has lost {@scenario.drive_name(drive)}" }
    }

    @add_cue(tick, @find_drive(other), :write_off(drive))
  }
}
