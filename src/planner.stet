// Chooses, in each turn, what a drive should fetch and drop to keep within its limit.
import ./custody { Custody }
import ./fetching { Fetcher, lessens_risk, may_lessen_risk }
import ./locations { Locations }
import ./plan { Plan }
import ./prospects { Prospects, droppable_among, spares_among }
import ./recordings { DriveId, Recording }
import ./rests { Rests }
import ./room { OthersRoom }
import ./shedding { plan_to_empty, plan_to_trim }

// `fetcher` is on the drive's disk, or a drive that often restarts would never get its turn.
pub type Planner { fetcher: Fetcher = Fetcher(), rests: Rests = Rests() }

pub fn Planner.new() -> Planner { Planner {} }

pub fn Planner.restart(edit self) { @rests.clear() }

pub spec fn Planner.has_no_rests(self) -> Bool { @rests.is_empty() }

// `limit` is how many gigabytes the drive wants to use. `unanswered` has the drives that it's
// asking for news, and has had none from.
pub fn Planner.take_turn(
  edit self,
  custody: Custody,
  locations: Locations,
  limit: Int,
  unanswered: Set<DriveId> = Set(),
) -> Plan {
  @rests.count_turn(custody)
  plan = if custody.used <= limit {
    due = @fetcher.take_turn(custody, locations, unanswered)
    @plan_to_fetch(due, custody, locations, limit - custody.used, unanswered)
  } else if limit == 0 {
    plan_to_empty(custody, locations, @rests)
  } else {
    plan_to_trim(custody, locations, @rests, limit)
  }

  for recording in plan.fetches { @fetcher.count_request(recording) }
  for recording in plan.drops {
    if not custody.attempts.has(recording) { @rests.count_try(recording) }
  }

  plan
}

pub fn Planner.is_in_line(self) -> Bool { not @fetcher.in_line.is_empty() }

pub fn Planner.is_waiting_for_holder(self) -> Bool { @fetcher.is_waiting_for_holder }

pub fn Planner.unwanted(self) -> List<Recording> { @rests.unwanted() }

fn gigabytes_of(recordings: [Recording]) -> Int {
  recordings.sum(recording => Int(recording.gigabytes))
}

// Recordings that are at risk come first, and may displace any copy that can be dropped. Those
// that only replace a leaving copy get the room that's left.
fn Planner.plan_to_fetch(
  self,
  due: [Recording],
  custody: Custody,
  locations: Locations,
  free: Int,
  unanswered: Set<DriveId>,
) -> Plan {
  in_line = @fetcher.in_line
  if due.is_empty() or gigabytes_of(in_line) <= free { return Plan { fetches: due } }

  ranked = Prospects(custody, locations, @rests, OthersRoom.free(locations)).ranked()
  at_risk = due.filter(recording => lessens_risk(custody.place, recording, locations))
  rescue = @fit(at_risk, droppable_among(ranked), free)
  if not rescue.drops.is_empty() { return rescue }

  // Room is also kept for one that's waiting for this drive's turn, or for a refused drop to be
  // tried again. A replacement that took that room might stay for good, or be dropped and fetched
  // again at each try.
  droppable = custody.copies.keys().filter(recording => {
    recording.rule.is_met_by(locations.holders_of(recording).all())
  })

  most_room = free + gigabytes_of(droppable)
  kept = gigabytes_of(in_line.filter(recording => {
    recording.gigabytes <= most_room and lessens_risk(custody.place, recording, locations)
  }))

  // One that may be at risk goes before the other replacements, if it could be had. It displaces
  // only spares, or two such could displace each other whenever a drive fell silent.
  spares = spares_among(ranked)
  room = free - kept + gigabytes_of(spares)
  in_doubt = Set.of(in_line.filter(recording => {
    recording.gigabytes <= room
      and not lessens_risk(custody.place, recording, locations)
      and may_lessen_risk(custody.place, recording, locations, unanswered)
      and locations.is_within_reach(locations.holders_of(recording))
  }))

  replacements = due.filter(recording => {
    not lessens_risk(custody.place, recording, locations)
      and (in_doubt.is_empty() or in_doubt.has(recording))
  })

  moves = @fit(replacements, spares, free - kept)
  Plan { fetches: rescue.fetches + moves.fetches, drops: moves.drops }
}

// Fetches what fits, and makes room for the rest if dropping some of `spares` would be enough.
fn Planner.fit(self, due: [Recording], spares: [Recording], free: Int) -> Plan {
  // `room` counts on the drops that are planned, and `room_now` doesn't.
  var plan = Plan {}, room = free, room_now = free, spare_room = gigabytes_of(spares)
  for recording in due {
    if recording.gigabytes > room + spare_room { continue }
    while recording.gigabytes > room {
      spare = spares.get(plan.drops.size) else panic("the spare copies add up to spare_room")
      plan.drops.push(spare)
      room += spare.gigabytes
      spare_room -= spare.gigabytes
    }

    // One that's overdue is still asked for, but its room goes to whichever copy arrives first.
    set_aside = if @fetcher.is_overdue(recording) { 0 } else { Int(recording.gigabytes) }
    room -= set_aside
    if recording.gigabytes <= room_now {
      room_now -= set_aside
      plan.fetches.push(recording)
    }
  }

  plan
}
