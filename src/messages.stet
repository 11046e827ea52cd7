// What drives say to each other. Any message may be lost, repeated or delivered late.
import ./events { Event }
import ./locations { Record, Versions }
import ./recordings { DriveId, Recording }

// One attempt by one drive to drop its copy. A drive never uses a number twice, so an answer about
// an earlier attempt can't be mistaken for a fresh one.
pub data Drop { drive: DriveId, number: Int, recording: Recording }

pub type News = List<Frozen<Record>>

// A request for a pin carries its sender's records. So whoever keeps a recording has heard of each
// copy that was given up, even if that drive is taken away before it can say another word.
pub type Message =
  | ask_if_newer(Versions)             // I have these records. Say nothing unless you have newer.
  | newer_records(News)                // Here are records that you may not have.
  | survey_question(Versions)          // I have these records. Answer even if you have no newer.
  | survey_answer(News, Set<DriveId>)  // Here are any newer, and the drives that are written off.
  | roll_call                          // Are you there?
  | present                            // I am.
  | fetch(Recording)                   // Send me a copy.
  | audio(Recording)                   // Here it is.
  | pin_request(Drop, News)            // Keep your copy until I say that this drop is settled.
  | pinned(Drop)                       // I have a copy, and have pinned it for this drop.
  | no_copy(Drop)                      // I have nothing to pin.
  | dropping_too(Drop)                 // I'm trying to drop mine, and I go first.
  | settled(Drop)                      // This drop has happened, or it never will.
  | written_off(Set<DriveId>)          // The engineer says that these drives won't be back.

pub data Letter { to: DriveId, message: Message }

// What a drive sends and reports in one step. None of it leaves until the step's changes are on the
// drive's disk, so a crash in the middle of a step is the same as a crash and some lost messages.
pub data Outbox { letters: List<Letter> = [], events: List<Event> = [] }

pub fn Outbox.send(edit self, to: DriveId, take message: Message) {
  @letters.push(Letter { to, message })
}

pub fn Outbox.report(edit self, take event: Event) { @events.push(event) }
