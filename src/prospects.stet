// Which of a drive's copies are the best to give up, going by its records.
import ./custody { Custody }
import ./locations { Locations }
import ./recordings { Recording }
import ./rests { Rests }
import ./room { OthersRoom }

// How good a copy is to give up, from best to worst.
pub type Prospect =
  | being_dropped
  | spare                // The copies that are staying are enough.
  | movable              // The others could replace it in their free room.
  | shared_with_leavers  // Dropping it may leave another drive stuck with its own.
  | movable_over_spares  // They could if they dropped spares.
  | refused              // Its drop is resting.
  | needs_absent_drive
  | stuck

pub data Candidate { recording: Recording, prospect: Prospect }

// The copies that can be dropped now.
pub fn droppable_among(candidates: [Candidate]) -> List<Recording> {
  candidates
    .filter(candidate => candidate.prospect is :being_dropped | :spare | :shared_with_leavers)
    .map(candidate => candidate.recording)
}

// Those of them that can be dropped at no cost to another drive, or that are already going.
pub fn spares_among(candidates: [Candidate]) -> List<Recording> {
  candidates
    .filter(candidate => candidate.prospect is :being_dropped | :spare)
    .map(candidate => candidate.recording)
}

// What the copies are judged by, in one turn.
pub type Prospects {
  custody: read Custody,
  locations: read Locations,
  rests: read Rests,
  others: OthersRoom,
  pinned_for_absent: Set<Recording>,
}

pub fn Prospects.new(
  custody: read Custody,
  locations: read Locations,
  rests: read Rests,
  take others: OthersRoom,
) -> Prospects {
  pinned = pinned_for_absent(custody, locations)
  Prospects { custody, locations, rests, others, pinned_for_absent: pinned }
}

// The copies that can't be dropped until an absent drive is back or written off.
pub fn pinned_for_absent(custody: Custody, locations: Locations) -> Set<Recording> {
  pins = custody.pins.filter(pin => locations.attendance.is_absent(pin.drive))
  Set.of(pins.map(pin => pin.recording))
}

// The drive's copies in the order that they should go: by their prospects, and then by age.
pub fn Prospects.ranked(self) -> List<Candidate> {
  @custody.copies
    .map(recording => Candidate { recording, prospect: @judge(recording) })
    .sorted_by(candidate => (Int(candidate.prospect), candidate.recording.number))
}

fn Prospects.judge(self, recording: Recording) -> Prospect {
  if @custody.attempts.has(recording) { return :being_dropped }
  if @rests.is_resting(recording, @custody) { return :refused }
  if @pinned_for_absent.has(recording) { return :needs_absent_drive }

  (rule, holders) = (recording.rule, @locations.holders_of(recording))
  if rule.is_met_by(@locations.present(holders.staying)) { return :spare }
  present = @locations.present(holders.all())
  if rule.is_met_by(present) { return :shared_with_leavers }

  with_room = @locations.places_with_room(recording)
  willing = with_room.filter(place => @others.could_take(place, recording))
  if rule.is_met_by(present + willing) { return :movable }
  if rule.is_met_by(present + @others.takers_of(recording)) { return :movable_over_spares }
  if rule.is_met_by(holders.all() + with_room) { :needs_absent_drive } else { :stuck }
}

// While a drive is absent, the copies that those who are present can't let this drive drop yet, but
// could by taking copies of their own. For any other, making up for absent holders would be a
// waste.
pub fn Prospects.stranded_among(self, copies: [Recording]) -> Set<Recording> {
  if @locations.attendance.is_full() { return Set() }

  Set.of(copies.filter(recording => {
    holders = @locations.present(@locations.holders_of(recording).all())
    not recording.rule.is_met_by(holders)
      and recording.rule.is_met_by(holders + @others.takers_of(recording))
      and not @pinned_for_absent.has(recording)
  }))
}
