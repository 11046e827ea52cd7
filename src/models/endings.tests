// Checks that a run has ended with nothing useful left to do. They go by the scenario and by what's
// really on the drives, and never by the drives' records or plans.
import /src/network { Network }
import /src/recordings { DriveId, Place, Recording }
import /src/scenario { Scenario }
import ./rules { meets_rule, would_gain_from }

// The scenario unplugs or loses the drive, and never brings it back.
pub fn is_shelved(drive: DriveId, scenario: Scenario) -> Bool {
  scenario.cues.last_where(cue => cue.drive == drive) is some(last)
    and last.action is :unplug | :lose
}

// How many gigabytes the drive is short of what it may use, which is negative if it's past that.
fn room_on(id: DriveId, scenario: Scenario, network: Network) -> Int {
  (drive, sizes) = (network.drives[id], scenario.drives.value_at(id).sizes)
  (if drive.is_being_freed { 0 } else { Int(sizes.capacity) - sizes.reserve }) - drive.custody.used
}

// Which copies are spares. The columns say whether one may count on drives that are shelved, or
// being freed, and whether it may be pinned itself.
table Spares        | counts_on_shelved: Bool | counts_on_freed: Bool | may_be_pinned: Bool {
  for_move          | false                   | false                 | false
  for_rescue        | false                   | true                  | true
  once_all_are_back | true                    | true                  | true
}

// The drive's free room, with that of its spare copies.
fn room_with(spares: Spares, id: DriveId, scenario: Scenario, network: Network) -> Int {
  custody = network.drives[id].custody
  droppable = custody.copies.keys().filter(recording => {
    keepers = network.copies_of(recording).filter(place => {
      place.drive != id
        and (spares.counts_on_shelved or not is_shelved(place.drive, scenario))
        and (spares.counts_on_freed or not network.drives[place.drive].is_being_freed)
    })

    meets_rule(recording, keepers)
      and (spares.may_be_pinned or not custody.pins.any(pin => pin.recording == recording))
  })

  room_on(id, scenario, network) + droppable.sum(recording => Int(recording.gigabytes))
}

// Each drive that's in use, with each recording that it lacks and could get.
fn possible_fetches(scenario: Scenario, network: Network) -> List<(Place, Recording)> {
  var fetches = List<(Place, Recording)>()
  for id, drive in network.drives {
    if drive.is_being_freed or is_shelved(id, scenario) { continue }
    for _, recording in scenario.recordings {
      if drive.custody.copies.has(recording) { continue }
      if network.copies_of(recording).all(place => is_shelved(place.drive, scenario)) { continue }
      fetches.push((drive.custody.place, recording))
    }
  }

  fetches
}

// That includes the room that spare copies take up.
pub fn expect_no_room_for_one_at_risk(scenario: Scenario, network: Network) {
  for (place, recording) in possible_fetches(scenario, network) {
    room = room_with(:for_rescue, place.drive, scenario, network)
    if recording.gigabytes <= room {
      expect not would_gain_from(place.building, recording, network.copies_of(recording))
    }
  }
}

// No drive that's in use has room for a copy that it could get, and that would help a recording.
pub fn expect_no_useful_room(scenario: Scenario, network: Network) {
  expect_no_room_for_one_at_risk(scenario, network)
  for (place, recording) in possible_fetches(scenario, network) {
    lasting =
      network.copies_of(recording).filter(holder => not network.drives[holder.drive].is_being_freed)
    if recording.gigabytes <= room_on(place.drive, scenario, network) {
      expect not would_gain_from(place.building, recording, lasting)
    }
  }
}

// How many gigabytes the drive has to keep for recordings at risk, which it could take if all the
// other drives were plugged in.
fn room_kept(place: Place, scenario: Scenario, network: Network) -> Int {
  room = room_with(:once_all_are_back, place.drive, scenario, network)
  needy = scenario.recordings.values().filter(recording => {
    places = network.copies_of(recording)
    recording.gigabytes <= room
      and not places.is_empty()
      and not places.has(place)
      and would_gain_from(place.building, recording, places)
  })

  needy.sum(recording => Int(recording.gigabytes))
}

// No drive that wants room has a copy that the drives that are plugged in could let it drop.
//
// The drives may keep room for recordings at risk, and `allows_kept_room` excuses a drive that's
// held up by that. It makes the check weaker, so a test sets it only if its studios do end that
// way.
pub fn expect_no_drive_is_held_up(
  scenario: Scenario,
  network: Network,
  allows_kept_room: Bool = false,
) {
  present = network.drives.filter(drive => not is_shelved(drive.custody.place.drive, scenario))
  for drive in present {
    id = drive.custody.place.drive
    if room_on(id, scenario, network) >= 0 { continue }
    for recording in drive.custody.copies {
      if drive.custody.pins.any(pin => pin.recording == recording) { continue }
      helpers = present.map(other => other.custody.place).filter(place => {
        kept = if allows_kept_room { room_kept(place, scenario, network) } else { 0 }
        room = room_with(:for_move, place.drive, scenario, network) - kept
        place.drive != id
          and (network.copies_of(recording).has(place) or room >= recording.gigabytes)
      })

      expect not meets_rule(recording, helpers)
    }
  }
}
