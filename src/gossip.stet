// How a drive asks the others for news, and spreads its own.
import ./attendance { Attendance }
import ./custody { Custody }
import ./locations { Holders, Locations, Record }
import ./messages { Message, Outbox }
import ./recordings { DriveId, Recording }
import ./survey { Survey }

const turns_between_reminders = 8

// All of this is on the drive's disk, but for the survey's answers.
pub type Gossip {
  pub readonly others: List<DriveId>,  // All the other drives, in order.
  survey: Survey = Survey(),
  turns_since_write_off: Int = 0,
}

pub fn Gossip.new(take others: List<DriveId>) -> Gossip { Gossip { others } }

// The letters that were added say nothing that a drive has to stand by.
pub spec fn adds_no_promise(before: Outbox, after: Outbox) -> Bool {
  every custody: Custody {
    if custody.stands_by(before) { custody.stands_by(after) }
  }
}

pub fn Gossip.restart(edit self) { @survey.restart() }

pub fn Gossip.hear_answer(edit self, drive: DriveId) { @survey.hear_from(drive) }

pub fn Gossip.hear_new_write_off(edit self) { @turns_since_write_off = 0 }

// The drives that it's surveying, and has had no answer from.
pub fn Gossip.unanswered(self) -> Set<DriveId> { @survey.unanswered(@others) }

// Whether the drive has heard enough to fetch a copy from these holders.
pub fn Gossip.allows_fetch(self, holders: Holders, is_at_risk: Bool) -> Bool {
  @survey.allows_fetch(holders, is_at_risk, @others)
}

// The others would hear in time by asking around, but a new recording shouldn't wait for that.
pub fn Gossip.announce(self, record: Frozen<Record>, edit out: Outbox) {
  claim adds_no_promise(old out, out)

  @send_to_all(:newer_records([record]), edit out)
}

// Surveys all the others if one of the planned fetches needs that. Otherwise each turn asks just
// the next of them.
pub fn Gossip.ask_around(
  edit self,
  fetches: [Recording],
  locations: Locations,
  turn: Int,
  edit out: Outbox,
) {
  claim adds_no_promise(old out, out)

  needs_survey = fetches.any(recording => @survey.is_needed(locations.holders_of(recording)))
  if needs_survey {
    @send_to_all(:survey_question(locations.versions()), edit out)
  } else if not @others.is_empty() {
    next = @others[(locations.owner.drive + turn) % @others.size]
    out.send(next, :ask_if_newer(locations.versions()))
  }

  @survey.end_turn(has_asked: needs_survey)
}

fn Gossip.send_to_all(self, message: Message, edit out: Outbox) {
  claim if message is :newer_records(_) | :survey_question(_) { adds_no_promise(old out, out) }

  for drive in @others { out.send(drive, message) }
}

// An absent drive will come asking for news when it's back, so it usually needn't be called. But a
// drive that's waiting for a holder does call it, in place of asking for each recording.
pub fn Gossip.call_roll(
  self,
  edit attendance: Attendance,
  is_waiting_for_holder: Bool,
  written_off: Set<DriveId>,
  edit out: Outbox,
) {
  claim adds_no_promise(old out, out)

  for drive in @others {
    is_called = match attendance.count_silence(drive) {
      :heard_lately | :newly_absent => false
      :quiet => true
      :still_absent => is_waiting_for_holder and not written_off.has(drive)
    }

    if is_called { out.send(drive, :roll_call) }
  }
}

// The word is repeated for good, since a drive that has missed it may be plugged in at any time.
// One that has just heard it may be new off the shelf itself, so it asks all the others for news.
pub fn Gossip.spread_write_offs(
  edit self,
  custody: Custody,
  locations: Locations,
  edit out: Outbox,
) {
  claim if custody.stands_by(old out) { custody.stands_by(out) }

  if custody.written_off.is_empty() { return }
  turns = @turns_since_write_off
  @turns_since_write_off += 1
  if turns % turns_between_reminders != 0 { return }

  for drive in @others {
    if custody.written_off.has(drive) { continue }
    out.send(drive, :written_off(custody.written_off))
    if turns == 0 { out.send(drive, :ask_if_newer(locations.versions())) }
  }
}
