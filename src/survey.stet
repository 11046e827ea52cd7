// When a drive has heard enough to give its room to a copy.
//
// Its records may lack a recording at risk, or a write-off. So before it fetches a copy that's
// leaving another drive, it asks all the others for news, and waits for one of that copy's holders
// to answer. For a short while after a restart it does so before any fetch, since it can't tell how
// long it was away.
import ./locations { Holders }
import ./recordings { DriveId }

// A drive is just back for this long. Before a move it then asks this often, in case an answer is
// lost, unless all the others answer sooner.
const turns_to_catch_up = 8

// One that restarts before each of this many turns may never keep an answer, and does without.
const most_restless_turns = 32

// All of this is on the drive's disk, but for the answers.
pub type Survey {
  // The drives that have answered, while it's asking.
  answered: Set<DriveId>? = none,
  turns_since_restart: Int = turns_to_catch_up,
  // How many turns in a row it has asked, and how many in a row have followed a restart.
  turns_asking: Int = 0,
  restless_turns: Int = 0,
}

pub fn Survey.new() -> Survey { Survey {} }

pub fn Survey.restart(edit self) {
  if edit @answered is some(drives) { drives.clear() }
  @turns_since_restart = 0
}

pub fn Survey.hear_from(edit self, drive: DriveId) {
  if edit @answered is some(drives) { drives.add(drive) }
}

// While it's asking, those of the other drives that it has had no answer from.
pub fn Survey.unanswered(self, others: [DriveId]) -> Set<DriveId> {
  some(answered) = @answered else return Set()
  Set.of(others.filter(drive => not answered.has(drive)))
}

fn Survey.is_just_back(self) -> Bool { @turns_since_restart < turns_to_catch_up }

// Whether to ask around before fetching from these holders.
pub fn Survey.is_needed(self, holders: Holders) -> Bool {
  @is_just_back() or not holders.leaving.is_empty()
}

pub fn Survey.allows_fetch(self, holders: Holders, is_at_risk: Bool, others: [DriveId]) -> Bool {
  if not @is_needed(holders) or @restless_turns >= most_restless_turns { return true }
  some(answered) = @answered else return false
  has_caught_up =
    not @is_just_back() or answered.size == others.size or @turns_asking >= turns_to_catch_up
  (is_at_risk or has_caught_up) and holders.all().any(holder => answered.has(holder.drive))
}

pub fn Survey.end_turn(edit self, has_asked: Bool) {
  @turns_asking = if has_asked { @turns_asking + 1 } else { 0 }
  @restless_turns = if @turns_since_restart == 0 { @restless_turns + 1 } else { 0 }
  @turns_since_restart += 1
  if not has_asked { @answered = none } else if @answered is none { @answered = Set() }
}
