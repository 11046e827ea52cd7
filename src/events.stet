// What can happen to a drive, as the report tells it.
import ./recordings { DriveId, Place, Recording }

pub type Event =
  | recorded(Recording)
  | turned_away(Recording)
  | fetched(Recording, source: DriveId)
  | dropped(Recording, witnesses: List<Place>)
  | drop_refused(Recording, Refusal)
  | asked_to_free
  | wiped
  | wipe_refused(held: List<Recording>)
  | crashed
  | unplugged
  | plugged_in
  | lost(copies: Int)
  | wrote_off(DriveId)

pub type Refusal =
  | pinned_for(DriveId)
  | gave_way_to(DriveId)
  | too_few(witnesses: List<Place>, missing: Map<DriveId, Excuse>)

// Why a drive that was asked for a pin hasn't confirmed one.
pub type Excuse = no_answer | no_copy | dropping_too
