// The plan of a drive that's using more room than it wants to.
import ./custody { Custody }
import ./locations { Locations }
import ./plan { Plan }
import ./prospects { Candidate, Prospects, droppable_among }
import ./rests { Rests }
import ./room { OthersRoom }

// This is for a drive that wants no copy at all: one that's being freed, or that keeps all its room
// free. It offers every copy, so the others' spares only matter to it if a copy may be stranded.
pub fn plan_to_empty(custody: Custody, locations: Locations, rests: Rests) -> Plan {
  others = if locations.attendance.is_anyone_absent() {
    OthersRoom.with_spares(locations, kept: Set())
  } else {
    OthersRoom.free(locations)
  }

  prospects = Prospects(custody, locations, rests)
  plan_to_give_up(prospects.rank_all(others), prospects, others)
}

// This is for a drive that keeps some of its copies. It offers the best ones to give up, until the
// rest are within its limit.
pub fn plan_to_trim(custody: Custody, locations: Locations, rests: Rests, limit: Int) -> Plan {
  others = OthersRoom.after_rescues(custody, locations)
  prospects = Prospects(custody, locations, rests)
  var chosen = List<Candidate>(), left = custody.used
  for candidate in worth_offering(prospects.rank_all(others), locations) {
    if left <= limit { break }
    chosen.push(candidate)
    left -= candidate.recording.gigabytes
  }

  plan_to_give_up(chosen, prospects, others)
}

// While a copy is leaving, no other is a spare on the strength of it. So it does harm to offer one
// that can't go. And of those that need spares dropped while tying up spares themselves, only the
// first is offered, or two could wait for each other.
fn worth_offering(ranked: [Candidate], locations: Locations) -> List<Candidate> {
  first = ranked.first_where(candidate => needs_and_ties_up_spares(candidate, locations))
  ranked.filter(candidate => {
    candidate.prospect is not :needs_absent_drive | :stuck
      and (candidate == first or not needs_and_ties_up_spares(candidate, locations))
  })
}

// The copy can only move over another drive's spares, and the others have so many of this recording
// that one of theirs may be a spare until this copy is offered.
fn needs_and_ties_up_spares(candidate: Candidate, locations: Locations) -> Bool {
  recording = candidate.recording
  candidate.prospect is :movable_over_spares
    and locations.present(locations.holders_of(recording).staying).size >= recording.rule.copies
}

fn plan_to_give_up(chosen: [Candidate], prospects: Prospects, others: OthersRoom) -> Plan {
  leaving = chosen.map(candidate => candidate.recording)
  stranded = prospects.stranded_among(leaving, others)
  Plan { drops: droppable_among(chosen), leaving, stranded }
}
