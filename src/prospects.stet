// Which of a drive's copies are the best to give up, going by its records.
import ./custody { Custody }
import ./locations { Locations }
import ./recordings { Recording }
import ./rests { Rests }
import ./room { OthersRoom }

// How good a copy is to give up, from best to worst.
pub type Prospect =
  | being_dropped
  | spare                // The copies that are staying are enough.
  | movable              // The others could replace it in their free room.
  | shared_with_leavers  // Dropping it may leave another drive stuck with its own.
  | movable_over_spares  // The others could replace it if they dropped spares.
  | refused              // Its drop is resting.
  | needs_absent_drive
  | stuck

pub data Candidate { recording: Recording, prospect: Prospect }

// The copies that can be dropped now.
pub fn droppable_among(candidates: [Candidate]) -> List<Recording> {
  candidates
    .filter(candidate => candidate.prospect is :being_dropped | :spare | :shared_with_leavers)
    .map(candidate => candidate.recording)
}

// Those of them that can be dropped at no cost to another drive, or that are already going.
pub fn spares_among(candidates: [Candidate]) -> List<Recording> {
  candidates
    .filter(candidate => candidate.prospect is :being_dropped | :spare)
    .map(candidate => candidate.recording)
}

// What the copies are judged by, in one turn.
pub type Prospects {
  custody: read Custody,
  locations: read Locations,
  rests: read Rests,
  pinned_for_absent: Set<Recording>,
}

pub fn Prospects.new(
  custody: read Custody,
  locations: read Locations,
  rests: read Rests,
) -> Prospects {
  pinned = pinned_for_absent(custody, locations)
  Prospects { custody, locations, rests, pinned_for_absent: pinned }
}

// The copies that can't be dropped until an absent drive is back or written off.
pub fn pinned_for_absent(custody: Custody, locations: Locations) -> Set<Recording> {
  pins = custody.pins.filter(pin => locations.attendance.is_absent(pin.drive))
  Set.of(pins.map(pin => pin.recording))
}

// All the drive's copies, in the order that they should go.
pub fn Prospects.rank_all(self, others: OthersRoom) -> List<Candidate> {
  best_first(@custody.copies.map(recording => {
    Candidate { recording, prospect: @without_move(recording) else @of_move(recording, others) }
  }))
}

// The same, without the copies that the others would have to replace first.
pub fn Prospects.rank_without_moves(self) -> List<Candidate> {
  best_first(@custody.copies.filter_map(recording => {
    Candidate { recording, prospect: try @without_move(recording) }
  }))
}

// Of two with the same prospect, the older goes first.
fn best_first(candidates: [Candidate]) -> List<Candidate> {
  candidates.sorted_by(candidate => (Int(candidate.prospect), candidate.recording.number))
}

// This is none if the copy's prospect depends on the others' room.
fn Prospects.without_move(self, recording: Recording) -> Prospect? {
  if @custody.attempts.has(recording) { return :being_dropped }
  if @rests.is_resting(recording, @custody) { return :refused }
  if @pinned_for_absent.has(recording) { return :needs_absent_drive }

  (rule, holders) = (recording.rule, @locations.holders_of(recording))
  if rule.is_met_by(@locations.present(holders.staying)) { return :spare }
  if rule.is_met_by(@locations.present(holders.all())) { :shared_with_leavers } else { none }
}

fn Prospects.of_move(self, recording: Recording, others: OthersRoom) -> Prospect {
  (rule, holders) = (recording.rule, @locations.holders_of(recording).all())
  present = @locations.present(holders)
  if rule.is_met_by(present + others.takers_without_drops(recording)) { return :movable }
  if rule.is_met_by(present + others.takers_of(recording)) { return :movable_over_spares }

  with_room = @locations.places_with_room(recording)
  if rule.is_met_by(holders + with_room) { :needs_absent_drive } else { :stuck }
}

// While a drive is absent, the copies that those who are present can't let this drive drop yet, but
// could by taking copies of their own. For any other, making up for absent holders would be a
// waste.
pub fn Prospects.stranded_among(self, copies: [Recording], others: OthersRoom) -> Set<Recording> {
  if not @locations.attendance.is_anyone_absent() { return Set() }

  Set.of(copies.filter(recording => {
    holders = @locations.present(@locations.holders_of(recording).all())
    not recording.rule.is_met_by(holders)
      and recording.rule.is_met_by(holders + others.takers_of(recording))
      and not @pinned_for_absent.has(recording)
  }))
}
