// One drive's estimate of the room that the others have for its copies. It goes by their records,
// and leaves out the drives that are absent.
import ./custody { Custody }
import ./fetching { would_help }
import ./locations { Locations }
import ./recordings { Place, Recording }

// How many gigabytes a drive has free, could give to a move, and could give to a recording at risk.
// The last also counts the copies that it would only drop for such a recording, or once an absent
// drive is back.
data Room { free: Int, for_move: Int, for_rescue: Int }

pub type OthersRoom { by_place: Map<Place, Room> }

// Just the room that's free.
pub fn OthersRoom.free(locations: Locations) -> OthersRoom {
  var by_place = Map<Place, Room>()
  for drive, record in locations.records {
    if drive == locations.owner.drive or locations.attendance.is_absent(drive) { continue }
    free = record.contents.room
    by_place[record.place] = Room { free, for_move: free, for_rescue: free }
  }

  OthersRoom { by_place }
}

// The room that's free, with that of the spare copies. `kept` has the copies that this drive would
// pin for the others, so that they could drop theirs.
pub fn OthersRoom.with_spares(locations: Locations, kept: Set<Recording>) -> OthersRoom {
  var others = OthersRoom.free(locations)
  for recording, holders in locations.holders {
    (rule, count) = (recording.rule, holders.staying.size + holders.leaving.size)
    if count < rule.copies or (count == rule.copies and not kept.has(recording)) { continue }

    var all = holders.all(), keepers = locations.present(holders.staying)
    if kept.has(recording) {
      all.push(locations.owner)
      keepers.push(locations.owner)
    }

    for place in all {
      edit room = others.by_place.get(place) else continue
      contents = locations.records[place.drive].contents
      is_own_room = holders.leaving.has(place) and not contents.is_making_room
      if is_own_room or not rule.is_met_by(all.filter(other => other != place)) { continue }

      room.for_rescue += recording.gigabytes
      if rule.is_met_by(keepers.filter(other => other != place))
          and not contents.pinned.has(recording) {
        room.for_move += recording.gigabytes
      }
    }
  }

  others
}

// What the others' own plans would give to a move: the room that's free or spare, less what they
// keep for recordings at risk.
pub fn OthersRoom.after_rescues(custody: Custody, locations: Locations) -> OthersRoom {
  var others = OthersRoom.with_spares(locations, kept: custody.copies)
  only_here = custody.copies.keys().filter(recording => not locations.holders.has(recording))
  for recording in locations.holders.keys() + only_here {
    var places = locations.holders_of(recording).all()
    if custody.copies.has(recording) { places.push(custody.place) }
    if places.is_empty() or recording.rule.is_met_by(places) { continue }
    for place, edit room in others.by_place {
      is_in_line = not places.has(place) and would_help(place, places, recording.rule)
      if is_in_line and recording.gigabytes <= room.for_rescue {
        room.for_move -= recording.gigabytes
      }
    }
  }

  others
}

// The drives that could give a move of this recording its room, even if they hold it already.
pub fn OthersRoom.takers_of(self, recording: Recording) -> List<Place> {
  @by_place.filter_map((place, room) => {
    if room.for_move >= recording.gigabytes { place } else { none }
  })
}

// Those of them that have that room free.
pub fn OthersRoom.takers_without_drops(self, recording: Recording) -> List<Place> {
  @by_place.filter_map((place, room) => {
    if min(room.free, room.for_move) >= recording.gigabytes { place } else { none }
  })
}
