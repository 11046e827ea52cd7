// Puts a finished run into words.
import unicode
import ./events { Event, Excuse, Refusal }
import ./network { is_safe_to_free }
import ./recordings { DriveId, Place, Recording, count_buildings }
import ./scenario { Scenario }
import ./simulation { Simulation }
import ./verdicts

pub type Report { scenario: read Scenario, run: read Simulation, at_risk: List<Recording> }
  claim every recording: Recording {
    @at_risk.has(recording) == verdicts.is_at_risk(recording, @scenario, @run.tick, @run.network)
  }

pub fn Report.new(scenario: read Scenario, run: read Simulation) -> Report {
  Report { scenario, run, at_risk: verdicts.at_risk(scenario, run.tick, run.network) }
}

pub fn Report.is_all_safe(self) -> Bool { @at_risk.is_empty() }

pub fn Report.render(self, lists_outages: Bool) -> Text {
  [
    section("Timeline", @timeline(lists_outages), [:right]),
    section("Faults", @faults(), []),
    section("Drives", List.filled_by(@scenario.drives.size, id => @drive_row(id)), [
      :left,
      :left,
      :right,
    ]),
    section("Recordings at risk", @risks(), []),
  ].join("\n")
}

fn section(title: Str, rows: [List<Text>], alignments: [unicode.Align]) -> Text {
  var text = "{title}\n"
  body = if rows.is_empty() { "none" } else { unicode.format_table(rows, alignments) }
  for line in body.lines() { text.add("  {line}\n") }
  text
}

fn Report.timeline(self, lists_outages: Bool) -> List<List<Text>> {
  @run.log
    .filter(entry => lists_outages or entry.event is not :crashed | :unplugged | :plugged_in)
    .map(
      entry => ["{entry.tick}", "{@scenario.drive_name(entry.drive)}"] + @event_cells(entry.event)
    )
}

fn Report.event_cells(self, event: Event) -> List<Text> {
  match event {
    :recorded(recording) => ["recorded", "{@scenario.title(recording)}, {recording.gigabytes} GB"]
    :turned_away(recording) => [
      "turned away",
      "{@scenario.title(recording)}: no room for {recording.gigabytes} GB",
    ]
    :fetched(recording, source) => [
      "fetched",
      "{@scenario.title(recording)} from {@scenario.drive_name(source)}",
    ]
    :dropped(recording, witnesses) => [
      "dropped",
      "{@scenario.title(recording)}, pinned on {@names(witnesses)}",
    ]
    :drop_refused(recording, refusal) => [
      "drop refused",
      "{@scenario.title(recording)}: {@reason(recording, refusal)}",
    ]
    :asked_to_free => ["to be freed"]
    :wiped => ["wiped"]
    :wipe_refused(held) => ["wipe refused", "it still holds {@titles(held)}"]
    :crashed => ["crashed"]
    :unplugged => ["unplugged"]
    :plugged_in => ["plugged in"]
    :lost(copies) => ["lost", "{copies.with_noun("recording", "recordings")}"]
    :wrote_off(lost) => ["wrote off", @scenario.drive_name(lost)]
  }
}

fn Report.reason(self, recording: Recording, refusal: Refusal) -> Text {
  match refusal {
    :pinned_for(drive) => "this copy is pinned for {@scenario.drive_name(drive)}"
    :gave_way_to(drive) => "{@scenario.drive_name(drive)} is dropping it too, and goes first"
    :too_few(witnesses, missing) => {
      var text = "needs {needs(recording)}; pinned on {@names(witnesses)}"
      for drive, excuse in missing {
        text.add("; {@scenario.drive_name(drive)} {explain(excuse)}")
      }

      text
    }
  }
}

table explain(excuse: Excuse) -> Str {
  :no_answer    => "didn't answer"
  :no_copy      => "no longer has it"
  :dropping_too => "is dropping it too"
}

fn Report.faults(self) -> List<List<Text>> {
  crashes = @run.log.count(entry => entry.event is :crashed).with_noun("crash", "crashes")
  unplugs =
    @run.log.count(entry => entry.event is :unplugged).with_noun("unplugging", "unpluggings")
  traffic = @run.traffic
  mishaps = "{traffic.lost} lost, {traffic.repeated} repeated, {traffic.delayed} delayed"
  [
    ["drives", "{crashes}, {unplugs}"],
    [
      "messages",
      "{@run.network.next_ticket} sent, {mishaps}, {traffic.missed} missed while unplugged",
    ],
  ]
}

fn Report.drive_row(self, id: DriveId) -> List<Text> {
  // The row of a drive that's being freed has its own name, and ends with its own verdict.
  claim result.size == 4 and result[0] == @scenario.drive_name(id)
  claim if @run.network.drives[id].is_being_freed { result[3].ends_with(@freeing(id)) }

  // A lost drive's row has no count of recordings and no verdict.
  claim match @run.network.drives[id].fate {
    :intact => true
    :lost => result[3] == "LOST, not written off"
    :written_off => result[3] == "LOST, written off"
  }

  drive = @run.network.drives[id]
  custody = drive.custody
  var state = "{custody.copies.size.with_noun("recording", "recordings")}"
  if not custody.pins.is_empty() { state.add(", {custody.pins.size.with_noun("pin", "pins")}") }
  if not @run.is_plugged_in(id) { state.add(", unplugged") }
  if drive.is_being_freed { state.add(", {@freeing(id)}") }

  [
    @scenario.drive_name(id),
    @scenario.building_name(custody.place.building),
    "{custody.used} of {custody.capacity} GB",
    match drive.fate {
      :intact => state
      :lost => "LOST, not written off"
      :written_off => "LOST, written off"
    },
  ]
}

fn Report.freeing(self, id: DriveId) -> Text {
  claim if is_safe_to_free(@run.network.drives, @run.network.in_flight, id) {
    result == "SAFE TO FREE"
  } else {
    result.starts_with("NOT safe to free: ")
  }

  match verdicts.freeing(id, @run.network) {
    :safe => "SAFE TO FREE"
    :still_holds(copies) => "NOT safe to free: it still holds {@titles(copies)}"
    :pins_remain => "NOT safe to free: it has yet to release its pins on other drives"
    :request_on_its_way => "NOT safe to free: one of its requests for a pin is still on its way"
  }
}

// Those that are on no drive come first.
fn Report.risks(self) -> List<List<Text>> {
  // Each recording that's at risk has a row under its title, and there are no other rows.
  claim result.size == @at_risk.size
  claim every recording in @at_risk {
    any row in result { row.size == 2 and row[0] == @scenario.title(recording) }
  }

  var recorded = Set<Recording>()
  for entry in @run.log {
    if entry.event is :recorded(recording) { recorded.add(recording) }
  }

  @at_risk
    .sorted_by(recording => not @run.network.copies_of(recording).is_empty())
    .map(recording => [@scenario.title(recording), @shortfall(recording, recorded.has(recording))])
}

fn Report.shortfall(self, recording: Recording, was_recorded: Bool) -> Text {
  if not was_recorded { return "was turned away, and is on no drive" }

  places = @run.network.copies_of(recording)
  if places.is_empty() { return "was lost, and is on no drive" }
  has = spread(places.size, count_buildings(places))
  "has {has} ({@names(places)}), and needs {needs(recording)}"
}

fn needs(recording: Recording) -> Text { spread(recording.rule.copies, recording.rule.buildings) }

fn spread(copies: Int, buildings: Int) -> Text {
  "{copies.with_noun("copy", "copies")} in {buildings.with_noun("building", "buildings")}"
}

fn Report.titles(self, recordings: [Recording]) -> Text {
  recordings.map(recording => @scenario.title(recording)).join(", ")
}

fn Report.names(self, places: [Place]) -> Text {
  if places.is_empty() { return "no drive" }
  places.sorted_by(place => place.drive).map(place => @scenario.drive_name(place.drive)).join(", ")
}
