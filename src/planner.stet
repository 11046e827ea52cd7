// Chooses, in each turn, what a drive should fetch and drop to keep within its limit.
import ./custody { Custody }
import ./fetching { Fetcher }
import ./intake { plan_to_fetch }
import ./locations { Locations }
import ./plan { Plan }
import ./recordings { DriveId, Recording }
import ./rests { Rests }
import ./shedding { plan_to_empty, plan_to_trim }

// `fetcher` is on the drive's disk, or a drive that often restarts would never get its turn.
pub type Planner { fetcher: Fetcher = Fetcher(), rests: Rests = Rests() }

pub fn Planner.new() -> Planner { Planner {} }

pub fn Planner.restart(edit self) { @rests.clear() }

pub spec fn Planner.has_no_rests(self) -> Bool { @rests.is_empty() }

// `limit` is how many gigabytes the drive wants to use. `unanswered` has the drives that it's
// asking for news, and has had none from.
pub fn Planner.take_turn(
  edit self,
  custody: Custody,
  locations: Locations,
  limit: Int,
  unanswered: Set<DriveId> = Set(),
) -> Plan {
  @rests.count_turn(custody)
  plan = if custody.used <= limit {
    due = @fetcher.take_turn(custody, locations, unanswered)
    plan_to_fetch(due, @fetcher, custody, locations, @rests, limit - custody.used, unanswered)
  } else if limit == 0 {
    plan_to_empty(custody, locations, @rests)
  } else {
    plan_to_trim(custody, locations, @rests, limit)
  }

  for recording in plan.fetches { @fetcher.count_request(recording) }
  for recording in plan.drops {
    if not custody.attempts.has(recording) { @rests.count_try(recording) }
  }

  plan
}

pub fn Planner.is_in_line(self) -> Bool { not @fetcher.in_line.is_empty() }

pub fn Planner.is_waiting_for_holder(self) -> Bool { @fetcher.is_waiting_for_holder }

pub fn Planner.unwanted(self) -> List<Recording> { @rests.unwanted() }
