// The plan of a drive that's within its limit: which recordings get its room, and which of its
// copies make way for them.
import ./custody { Custody }
import ./fetching { Fetcher, lessens_risk, may_lessen_risk }
import ./locations { Locations }
import ./plan { Plan }
import ./prospects { Prospects, droppable_among, spares_among }
import ./recordings { DriveId, Place, Recording }
import ./rests { Rests }

// `due` has the recordings in line whose turn has come. Those at risk come first, and may displace
// any copy that can be dropped. The others get the room that's left.
pub fn plan_to_fetch(
  due: [Recording],
  fetcher: Fetcher,
  custody: Custody,
  locations: Locations,
  rests: Rests,
  free: Int,
  unanswered: Set<DriveId>,
) -> Plan {
  if due.is_empty() or gigabytes_of(fetcher.in_line) <= free { return Plan { fetches: due } }

  ranked = Prospects(custody, locations, rests).rank_without_moves()
  now = Space(free, droppable_among(ranked))
  in_time = Space(free, droppable_in_time(custody, locations))
  fitting = fetcher.in_line.filter(recording => now.fits(recording) or in_time.fits(recording))
  needs = sort_by_need(fitting, custody.place, locations, unanswered)

  rescue = now.fill(due.filter(recording => needs.at_risk.has(recording)), fetcher)
  if not rescue.drops.is_empty() { return rescue }

  // Even a recording in doubt displaces only spares, or two such could displace each other whenever
  // a drive fell silent.
  left_over = Space(free - needs.room_to_keep(in_time), spares_among(ranked))
  next = needs.next_after_rescues(left_over)
  moves = left_over.fill(due.filter(recording => next.has(recording)), fetcher)
  Plan { fetches: rescue.fetches + moves.fetches, drops: moves.drops }
}

// The copies that could be dropped once their rests are over and the absent drives are back.
fn droppable_in_time(custody: Custody, locations: Locations) -> List<Recording> {
  custody.copies.keys().filter(recording => {
    recording.rule.is_met_by(locations.holders_of(recording).all())
  })
}

fn gigabytes_of(recordings: [Recording]) -> Int {
  recordings.sum(recording => Int(recording.gigabytes))
}

// The recordings that a drive is in line for, by how badly they need its copy.
data Needs {
  at_risk: Set<Recording> = Set(),
  in_doubt: Set<Recording> = Set(),  // These are at risk if a silent drive has made its drop.
  moving: Set<Recording> = Set(),
}

// One in doubt counts as that only if it could be had, since it holds up the moves.
fn sort_by_need(
  recordings: [Recording],
  place: Place,
  locations: Locations,
  unanswered: Set<DriveId>,
) -> Needs {
  var needs = Needs {}
  for recording in recordings {
    holders = locations.holders[recording]
    if lessens_risk(place, holders, recording.rule) {
      needs.at_risk.add(recording)
    } else if locations.is_within_reach(holders)
        and may_lessen_risk(place, holders, recording.rule, locations, unanswered) {
      needs.in_doubt.add(recording)
    } else {
      needs.moving.add(recording)
    }
  }

  needs
}

// Room is kept for a recording at risk even while it waits for this drive's turn, or for a refused
// drop to be tried again. A move that took that room might stay for good, or be dropped and fetched
// again at each try.
fn Needs.room_to_keep(self, space: Space) -> Int {
  gigabytes_of(@at_risk.keys().filter(recording => space.fits(recording)))
}

// No move is made while a recording in doubt would fit.
fn Needs.next_after_rescues(take self, space: Space) -> Set<Recording> {
  in_doubt = @in_doubt.filter(recording => space.fits(recording))
  if in_doubt.is_empty() { @moving } else { in_doubt }
}

// Some free gigabytes, and the copies that may be dropped for more, with the first to go first.
data Space { free: Int, droppable: List<Recording>, total: Int }

fn Space.new(free: Int, take droppable: List<Recording>) -> Space {
  total = free + gigabytes_of(droppable)
  Space { free, droppable, total }
}

fn Space.fits(self, recording: Recording) -> Bool { recording.gigabytes <= @total }

// Fetches what fits, and makes room for the rest if dropping some of the copies would be enough.
fn Space.fill(self, due: [Recording], fetcher: Fetcher) -> Plan {
  // `room` counts on the drops that are planned, and `room_now` doesn't.
  var plan = Plan {}, room = @free, room_now = @free, droppable_room = @total - @free
  for recording in due {
    if recording.gigabytes > room + droppable_room { continue }
    while recording.gigabytes > room {
      dropped = @droppable.get(plan.drops.size) else panic("the copies add up to droppable_room")
      plan.drops.push(dropped)
      room += dropped.gigabytes
      droppable_room -= dropped.gigabytes
    }

    // One that's overdue is still asked for, but its room goes to whichever copy arrives first.
    set_aside = if fetcher.is_overdue(recording) { 0 } else { Int(recording.gigabytes) }
    room -= set_aside
    if recording.gigabytes <= room_now {
      room_now -= set_aside
      plan.fetches.push(recording)
    }
  }

  plan
}
