// All the drives, and the messages between them. Whoever runs it chooses what happens next: any
// message may be delivered at any time, any number of times or never, but none can be forged.
import ./drive { Drive, Input, Sizes }
import ./events { Event }
import ./messages { Drop, Message, Outbox }
import ./recordings { BuildingId, DriveId, Place, Recording, are_enough, more_are_enough }

// Messages are numbered in the order that they're sent.
pub type Ticket = Int

pub data Envelope { from: DriveId, to: DriveId, message: Message }

pub type Network {
  pub readonly drives: List<Drive>,
  pub readonly in_flight: Map<Ticket, Envelope> = Map(),
  pub readonly next_ticket: Ticket = 0,
}
  // Whenever a copy is dropped, the copies that are really left meet the recording's rule, but for
  // those that were lost after they were pinned for this drop, unknown to the drive that makes it.
  claim every method { drops_leave_enough(old @drives, @drives) }
  // So a recording that meets its rule is never short again by more than the drives that are lost.
  // `a_copy_survives` says what that's worth.
  claim every method { enough_stay_enough(old @drives, @drives) }
  // No drive moves to another building, or grows.
  claim every method { are_same_drives(old @drives, @drives) }
  // A lost drive never comes back.
  claim every method { losses_last(old @drives, @drives) }
  // A pin goes only with its drive, or once its drop has been made or can never be.
  claim every method { pins_outlast_drops(old @drives, @drives) }
  // A drive that's safe to free stays so, until a wipe or a new recording puts it back in service.
  claim every method {
    freed_drives_stay_safe(old @drives, old @in_flight, @drives, @in_flight)
  }
  // A lost drive has no copy, pin or drop for anyone to count, and isn't being freed.
  claim lost_drives_are_empty(@drives)
  // No drive has written another off unless the engineer has.
  claim write_offs_are_true(@drives)
  // The rules about drops and pins follow from those two and these three, which hold between any
  // two steps.
  claim are_numbered(@drives)
  claim witnesses_are_pinned(@drives)
  claim every _, envelope in @in_flight { is_truthful(@drives, envelope.from, envelope.message) }

pub spec fn places_holding(drives: [Drive], recording: Recording) -> [Place] {
  drives.filter(drive => drive.custody.copies.has(recording)).map(drive => drive.custody.place)
}

spec fn places_lost(drives: [Drive]) -> [Place] {
  drives.filter(drive => drive.is_lost()).map(drive => drive.custody.place)
}

spec fn places_holding_or_lost(drives: [Drive], recording: Recording) -> [Place] {
  drives
    .filter(drive => drive.custody.copies.has(recording) or drive.is_lost())
    .map(drive => drive.custody.place)
}

// The drive has a copy. Or else it was lost with one pinned for this drop, and the dropper hasn't
// heard.
spec fn backs(drive: Drive, drop: Drop, written_off: Set<DriveId>) -> Bool {
  drive.custody.copies.has(drop.recording)
    or (drive.is_lost()
      and drive.pins_when_lost.has(drop)
      and not written_off.has(drive.custody.place.drive))
}

spec fn places_backing(drives: [Drive], drop: Drop, written_off: Set<DriveId>) -> [Place] {
  drives.filter(drive => backs(drive, drop, written_off)).map(drive => drive.custody.place)
}

// The drive has no copy, no pin waits on it, and none of its requests for a pin can still arrive.
pub spec fn is_safe_to_free(drives: [Drive], in_flight: Map<Ticket, Envelope>, id: Int) -> Bool {
  0 <= id < drives.size
    and drives[id].custody.copies.is_empty()
    and (every drive in drives {
      every pin in drive.custody.pins { pin.drive != id }
    })
    and not is_asking(drives, in_flight, id)
}

spec fn is_asking(drives: [Drive], in_flight: Map<Ticket, Envelope>, id: Int) -> Bool {
  any _, envelope in in_flight {
    envelope.message is :pin_request(drop, _)
      and drop.drive == id
      and not is_lost(drives, envelope.to)
  }
}

spec fn is_lost(drives: [Drive], id: Int) -> Bool { 0 <= id < drives.size and drives[id].is_lost() }

spec fn drops_leave_enough(before: [Drive], after: [Drive]) -> Bool {
  after.size == before.size and every id, drive in before {
    every recording in drive.custody.copies {
      after[id].custody.copies.has(recording)
        or after[id].is_lost()
        or (drive.custody.attempts.get(recording) is some(attempt)
          and are_enough(
            places_backing(after, attempt.drop, drive.custody.written_off),
            recording.rule,
          ))
    }
  }
}

spec fn enough_stay_enough(before: [Drive], after: [Drive]) -> Bool {
  every recording: Recording {
    if are_enough(places_holding_or_lost(before, recording), recording.rule) {
      are_enough(places_holding_or_lost(after, recording), recording.rule)
    }
  }
}

spec fn losses_last(before: [Drive], after: [Drive]) -> Bool {
  every id, drive in before {
    if drive.is_lost() { is_lost(after, id) }
  }
}

spec fn have_same_fates(before: [Drive], after: [Drive]) -> Bool {
  after.size == before.size and every id, drive in before { after[id].fate == drive.fate }
}

spec fn are_others_untouched(before: [Drive], after: [Drive], id: Int) -> Bool {
  after.size == before.size
    and every other, drive in before { other == id or identical(after[other], drive) }
}

pub spec fn are_same_drives(before: [Drive], after: [Drive]) -> Bool {
  after.size == before.size and every id, drive in before {
    after[id].custody.place == drive.custody.place
      and after[id].custody.capacity == drive.custody.capacity
  }
}

spec fn pins_outlast_drops(before: [Drive], after: [Drive]) -> Bool {
  every id, drive in before {
    every pin in drive.custody.pins {
      has_pin(after, id, pin) or is_lost(after, id) or is_settled(before, pin)
    }
  }
}

spec fn freed_drives_stay_safe(
  before: [Drive],
  in_flight_before: Map<Ticket, Envelope>,
  after: [Drive],
  in_flight_after: Map<Ticket, Envelope>,
) -> Bool {
  after.size == before.size and every id, drive in before {
    if drive.is_being_freed and is_safe_to_free(before, in_flight_before, id) {
      is_safe_to_free(after, in_flight_after, id) or not after[id].is_being_freed
    }
  }
}

spec fn has_pin(drives: [Drive], id: Int, drop: Drop) -> Bool {
  0 <= id < drives.size and drives[id].custody.pins.has(drop)
}

// The drive has the pin, or had it until it was lost.
spec fn kept_pin(drives: [Drive], id: Int, drop: Drop) -> Bool {
  has_pin(drives, id, drop) or (is_lost(drives, id) and drives[id].pins_when_lost.has(drop))
}

spec fn is_settled(drives: [Drive], drop: Drop) -> Bool {
  drop.drive < drives.size
    and (drives[drop.drive].custody.has_settled(drop) or drives[drop.drive].is_lost())
}

spec fn is_written_off(drives: [Drive], id: Int) -> Bool {
  0 <= id < drives.size and drives[id].fate is :written_off
}

spec fn lost_drives_are_empty(drives: [Drive]) -> Bool {
  every drive in drives {
    if drive.is_lost() {
      drive.custody.copies.is_empty()
        and drive.custody.pins.is_empty()
        and drive.custody.attempts.is_empty()
        and not drive.is_being_freed
    }
  }
}

spec fn write_offs_are_true(drives: [Drive]) -> Bool {
  every drive in drives {
    every id in drive.custody.written_off { is_written_off(drives, id) }
  }
}

spec fn is_place(drives: [Drive], place: Place) -> Bool {
  place.drive < drives.size and drives[place.drive].custody.place == place
}

spec fn are_numbered(drives: [Drive]) -> Bool {
  every id, drive in drives { drive.custody.place.drive == id }
}

spec fn witnesses_are_pinned(drives: [Drive]) -> Bool {
  every drive in drives {
    every drop: Drop {
      every holder: Place {
        if drive.custody.counts_on(holder, drop) {
          is_place(drives, holder) and kept_pin(drives, holder.drive, drop)
        }
      }
    }
  }
}

// However late a message arrives, it's still true or it no longer matters.
spec fn is_truthful(drives: [Drive], sender: Int, message: Message) -> Bool {
  match message {
    :pinned(drop) => kept_pin(drives, sender, drop) or is_settled(drives, drop)
    :written_off(lost) | :survey_answer(_, lost) => every id in lost { is_written_off(drives, id) }
    :settled(drop) => is_settled(drives, drop)
    else => true
  }
}

pub fn Network.new(drives: [(BuildingId, Sizes)]) -> Network {
  claim every drive in result.drives { not drive.is_lost() }

  Network {
    drives: List.filled_by(drives.size, id => {
      (building, sizes) = drives[id]
      Drive(Place { drive: id, building }, sizes, drives.size)
    }),
  }
}

// Gives a drive an input that doesn't come from the network.
pub fn Network.prompt(edit self, id: DriveId, input: Input) -> List<Event> {
  proved require input is not :message(_, _)
  require not @drives[id].is_lost()
  require if input is :write_off(lost) { @drives[lost].fate is :written_off }
  claim if input is :restart { @drives[id].is_freshly_started() }
  claim have_same_fates(old @drives, @drives)

  @step(id, input)
}

// The message stays in flight until it's discarded, so it can be delivered again.
pub fn Network.deliver(edit self, ticket: Ticket) -> List<Event> {
  claim have_same_fates(old @drives, @drives)

  envelope = @in_flight[ticket]
  if @drives[envelope.to].is_lost() { return [] }
  @step(envelope.to, :message(@drives[envelope.from].custody.place, envelope.message))
}

pub fn Network.discard(edit self, ticket: Ticket) {
  claim have_same_fates(old @drives, @drives)

  @in_flight.swap_remove(ticket)
}

// No drive is told, and the messages that it has sent stay in flight.
pub fn Network.lose(edit self, id: DriveId) {
  require not @drives[id].is_lost()
  claim @drives[id].fate is :lost and are_others_untouched(old @drives, @drives, id)

  spec before = @drives
  @drives[id].lose()
  proof no_recording_falls_short(before, @drives)
}

// The engineer gives up on a lost drive, and may then tell the others so.
pub fn Network.write_off(edit self, id: DriveId) {
  require @drives[id].is_lost()
  claim @drives[id].fate is :written_off and are_others_untouched(old @drives, @drives, id)

  spec before = @drives
  @drives[id].mark_written_off()
  proof no_recording_falls_short(before, @drives)
}

fn Network.step(edit self, id: DriveId, input: Input) -> List<Event> {
  proved require is_genuine(@drives, input) and not is_lost(@drives, id)
  proved require if input is :message(_, :pin_request(drop, _)) {
    is_asking(@drives, @in_flight, drop.drive)
  }

  claim have_same_fates(old @drives, @drives)

  out = step_drive(edit @drives, id, input)
  for letter in out.letters {
    invariant every other: DriveId {
      if is_asking(@drives, @in_flight, other) {
        is_asking(old @drives, old @in_flight, other)
          or (other == id and not @drives[id].custody.copies.is_empty())
      }
    }

    @in_flight[@next_ticket] = Envelope { from: id, to: letter.to, message: letter.message }
    @next_ticket += 1
  }

  out.events
}

spec fn is_genuine(drives: [Drive], input: Input) -> Bool {
  match input {
    :message(sender, message) =>
      is_place(drives, sender) and is_truthful(drives, sender.drive, message)
    :write_off(lost) => is_written_off(drives, lost)
    else => true
  }
}

fn step_drive(edit drives: List<Drive>, id: DriveId, input: Input) -> Outbox {
  proved require are_numbered(drives) and witnesses_are_pinned(drives) and is_genuine(drives, input)
  proved require lost_drives_are_empty(drives)
    and write_offs_are_true(drives)
    and not is_lost(drives, id)
  claim are_numbered(drives)
  claim have_same_fates(old drives, drives)
  claim lost_drives_are_empty(drives) and write_offs_are_true(drives)
  claim pins_outlast_drops(old drives, drives)
  claim witnesses_are_pinned(drives)
  claim drops_leave_enough(old drives, drives)
  claim are_same_drives(old drives, drives)
  claim enough_stay_enough(old drives, drives) by { no_recording_falls_short(old drives, drives) }
  claim every letter in result.letters { is_truthful(drives, id, letter.message) }
  claim every sender: DriveId {
    every message: Message {
      if is_truthful(old drives, sender, message) { is_truthful(drives, sender, message) }
    }
  }

  spec before = drives
  out = drives[id].handle(input)
  prove every drop: Drop {
    if is_settled(before, drop) { is_settled(drives, drop) }
  }

  spec written_off = before[id].custody.written_off
  prove every recording in before[id].custody.copies {
    if not drives[id].custody.copies.has(recording) {
      before[id].custody.attempts.get(recording) is some(attempt)
        and are_enough(places_backing(drives, attempt.drop, written_off), recording.rule)
    }
  } by {
    // The drop wasn't settled, so each of its witnesses still has its pin, and with it its copy, or
    // else was lost with them.
    if before[id].custody.attempts.get(recording) is some(attempt)
        and input is :message(sender, _) {
      prove not is_settled(before, attempt.drop)
      prove every holder in attempt.witnesses { before[id].custody.counts_on(holder, attempt.drop) }
      spec witnesses = attempt.witnesses + [sender]
      prove every holder in witnesses { not written_off.has(holder.drive) }
      prove every holder in witnesses {
        is_place(before, holder) and kept_pin(before, holder.drive, attempt.drop)
      }

      prove every holder in witnesses {
        is_place(drives, holder) and kept_pin(drives, holder.drive, attempt.drop)
      }

      spec backers = places_backing(drives, attempt.drop, written_off)
      prove every holder in witnesses { backers.has(holder) } by {
        backer_counts(drives, holder.drive, attempt.drop, written_off)
      }

      more_are_enough(witnesses, backers, recording.rule)
    }
  }

  out
}

proof fn backer_counts(drives: [Drive], id: Int, drop: Drop, written_off: Set<DriveId>) {
  require 0 <= id < drives.size, backs(drives[id], drop, written_off)
  claim places_backing(drives, drop, written_off).has(drives[id].custody.place)
}

proof fn copy_counts(drives: [Drive], id: Int, recording: Recording) {
  require 0 <= id < drives.size, drives[id].custody.copies.has(recording) or drives[id].is_lost()
  claim places_holding_or_lost(drives, recording).has(drives[id].custody.place)
}

proof fn backers_hold_or_are_lost(drives: [Drive], drop: Drop, written_off: Set<DriveId>) {
  require are_enough(places_backing(drives, drop, written_off), drop.recording.rule)
  claim are_enough(places_holding_or_lost(drives, drop.recording), drop.recording.rule)

  spec places = places_holding_or_lost(drives, drop.recording)
  prove every id, drive in drives {
    if backs(drive, drop, written_off) { places.has(drive.custody.place) }
  } by {
    if backs(drive, drop, written_off) { copy_counts(drives, id, drop.recording) }
  }

  more_are_enough(places_backing(drives, drop, written_off), places, drop.recording.rule)
}

proof fn no_recording_falls_short(before: [Drive], after: [Drive]) {
  require are_same_drives(before, after),
    losses_last(before, after),
    drops_leave_enough(before, after)
  claim enough_stay_enough(before, after)

  prove every recording: Recording {
    if are_enough(places_holding_or_lost(before, recording), recording.rule) {
      are_enough(places_holding_or_lost(after, recording), recording.rule)
    }
  } by {
    // Either a copy was dropped, which left enough, or they're all still there or lost.
    if not are_enough(places_holding_or_lost(after, recording), recording.rule) {
      prove every id, drive in before {
        if drive.custody.copies.has(recording) or drive.is_lost() {
          places_holding_or_lost(after, recording).has(drive.custody.place)
        }
      } by {
        if after[id].custody.copies.has(recording) or after[id].is_lost() {
          copy_counts(after, id, recording)
        } else if drive.custody.attempts.get(recording) is some(attempt) {
          backers_hold_or_are_lost(after, attempt.drop, drive.custody.written_off)
        }
      }

      more_are_enough(
        places_holding_or_lost(before, recording),
        places_holding_or_lost(after, recording),
        recording.rule,
      )
    }
  }
}

// Take any run of steps. A recording that met its rule at the start still has a copy at the end, if
// the lost drives are fewer than its rule's copies, or in fewer buildings than its rule's.
pub proof fn a_copy_survives(history: [List<Drive>], recording: Recording) {
  require history.size > 0
  require every at in 1..history.size { enough_stay_enough(history[at - 1], history[at]) }
  require are_enough(places_holding(history[0], recording), recording.rule)

  spec now = history[history.size - 1]
  claim are_enough(places_holding_or_lost(now, recording), recording.rule)
  claim if not are_enough(places_lost(now), recording.rule) {
    any drive in now { drive.custody.copies.has(recording) }
  }

  if history.size == 1 {
    more_are_enough(
      places_holding(now, recording),
      places_holding_or_lost(now, recording),
      recording.rule,
    )
  } else {
    a_copy_survives(history[..history.size - 1], recording)
  }

  if every drive in now { not drive.custody.copies.has(recording) } {
    more_are_enough(places_holding_or_lost(now, recording), places_lost(now), recording.rule)
  }
}

// Where a recording's copies really are, which no drive can know.
pub fn Network.copies_of(self, recording: Recording) -> List<Place> {
  claim result == places_holding(@drives, recording)
  claim every place in result { not is_lost(@drives, place.drive) }

  var places = List<Place>()
  for drive in @drives {
    if drive.custody.copies.has(recording) { places.push(drive.custody.place) }
  }

  places
}
