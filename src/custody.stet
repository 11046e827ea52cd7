// The copies that one drive has in its care, and the only way for it to give one up.
//
// The drive asks other holders to pin their copies, and drops its own once those who confirm, its
// witnesses, meet the recording's rule by themselves. A holder repeats its confirmation until it
// hears that the drop is settled. Pins never expire, so safety doesn't depend on any clock.
import ./events { Excuse, Refusal }
import ./messages { Drop, Message, News, Outbox }
import ./patience { Patience, turns_for_first_try }
import ./recordings { DriveId, Gigabytes, Place, Recording, are_enough }

pub data Attempt {
  drop: Drop,
  news: News,  // This is only passed on.
  witnesses: List<Place> = [],
  missing: Map<DriveId, Excuse>,
  turns_left: Int,
}

// All of this is on the drive's disk, except for `attempts`.
pub type Custody {
  pub readonly place: Place,
  pub readonly capacity: Gigabytes,
  pub readonly copies: Set<Recording> = Set(),
  pub readonly used: Int = 0,
  pub readonly pins: Set<Drop> = Set(),
  pub readonly next_number: Int = 0,
  pub readonly attempts: Map<Recording, Attempt> = Map(),
  pub readonly written_off: Set<DriveId> = Set(),
  patience: Map<Recording, Patience> = Map(),  // For each copy whose drop has run out of time.
}
  // A drive never holds more than fits on it.
  claim @used == @copies.keys().sum(recording => Int(recording.gigabytes)) and @used <= @capacity
  // A pinned copy is on the drive, and isn't being dropped.
  claim every pin in @pins {
    @copies.has(pin.recording) and not @attempts.has(pin.recording)
  }
  claim every recording, attempt in @attempts {
    @copies.has(recording)
      and attempt.drop.recording == recording
      and attempt.drop.drive == @place.drive
      and attempt.drop.number < @next_number
  }
  // A drive that's written off has no pin here, and is no witness.
  claim every pin in @pins { not @written_off.has(pin.drive) }
  claim every _, attempt in @attempts {
    every witness in attempt.witnesses { not @written_off.has(witness.drive) }
  }

// Each message that another drive will rely on is true of this one.
pub spec fn Custody.stands_by(self, out: Outbox) -> Bool {
  every letter in out.letters {
    match letter.message {
      :pin_request(drop, _) => drop.drive == @place.drive and @copies.has(drop.recording)
      :audio(recording) => @copies.has(recording)
      :pinned(drop) => @pins.has(drop)
      :settled(drop) => @has_settled(drop)
      :written_off(drives) | :survey_answer(_, drives) => every drive in drives {
        @written_off.has(drive)
      }
      else => true
    }
  }
}

// The drop is open, and this holder has confirmed a pin for it.
pub spec fn Custody.counts_on(self, holder: Place, drop: Drop) -> Bool {
  @attempts.get(drop.recording) is some(attempt)
    and attempt.drop == drop
    and attempt.witnesses.has(holder)
}

// No copy or pin has gone, no witness has been added, and no settled drop has been reopened.
pub spec fn Custody.risks_no_more_than(self, earlier: Custody) -> Bool {
  @place == earlier.place
    and (every recording in earlier.copies { @copies.has(recording) })
    and (every pin in earlier.pins { @pins.has(pin) })
    and (every drop: Drop {
      if earlier.has_settled(drop) { @has_settled(drop) }
    })
    and every drop: Drop {
      every holder: Place {
        if @counts_on(holder, drop) { earlier.counts_on(holder, drop) }
      }
    }
}

pub fn Custody.new(place: Place, capacity: Gigabytes) -> Custody { Custody { place, capacity } }

// Keeps a copy if it fits, and returns whether the drive now has one.
pub fn Custody.store(edit self, recording: Recording) -> Bool {
  claim result == @copies.has(recording)
  claim if old @used + recording.gigabytes <= @capacity { result }

  if @copies.has(recording) { return true }
  if @used + recording.gigabytes > @capacity { return false }
  @copies.add(recording)
  @used += recording.gigabytes
  true
}

// Forgetting an attempt settles it, since nothing can then complete it.
pub fn Custody.restart(edit self) { @attempts.clear() }

// The disk is gone, with its copies and pins.
pub fn Custody.lose(edit self) {
  @attempts.clear()
  @pins.clear()
  @copies.clear()
  @used = 0
}

// The engineer says that these drives are lost. So their drops can't happen, and the copies that
// they confirmed are gone.
pub fn Custody.write_off(edit self, lost: Set<DriveId>) {
  claim every drive: DriveId {
    @written_off.has(drive) == ((old @written_off).has(drive) or lost.has(drive))
  }

  claim every pin: Drop {
    @pins.has(pin) == ((old @pins).has(pin) and not lost.has(pin.drive))
  }

  claim every drop: Drop { @has_settled(drop) == (old self).has_settled(drop) }
  claim every drop: Drop {
    every holder: Place {
      if @counts_on(holder, drop) { (old self).counts_on(holder, drop) }
    }
  }

  @written_off.add_all(lost)
  @pins.retain(pin => not lost.has(pin.drive))
  for _, edit attempt in @attempts {
    invariant every recording, other in @attempts {
      every witness in other.witnesses {
        not (old @written_off).has(witness.drive)
          and (_rest.has(recording) or not lost.has(witness.drive))
      }
    }

    attempt.witnesses.retain(witness => not lost.has(witness.drive))
  }
}

fn Custody.is_open(self, drop: Drop) -> Bool {
  @attempts.get(drop.recording) is some(attempt) and attempt.drop == drop
}

// Whether this drive began the drop, and has since made it or given it up.
pub fn Custody.has_settled(self, drop: Drop) -> Bool {
  drop.drive == @place.drive and drop.number < @next_number and not @is_open(drop)
}

// Starts to drop a copy. `holders` only says who to ask, so it may be wrong in any way.
pub fn Custody.propose_drop(
  edit self,
  recording: Recording,
  holders: [DriveId],
  take news: News,
  edit out: Outbox,
) {
  claim @risks_no_more_than(old self)
  claim if (old self).stands_by(old out) { @stands_by(out) }

  if not @copies.has(recording) or @attempts.has(recording) { return }
  for pin in @pins {
    if pin.recording == recording {
      return out.report(:drop_refused(recording, :pinned_for(pin.drive)))
    }
  }

  drop = Drop { drive: @place.drive, number: @next_number, recording }
  attempt = Attempt {
    drop,
    news,
    missing: Map.of(holders, holder => (holder, Excuse.no_answer)),
    turns_left: @patience.get(recording)?.turns else turns_for_first_try,
  }

  attempt.ask_for_pins(edit out)
  @next_number += 1
  @attempts[recording] = attempt
}

fn Attempt.ask_for_pins(self, edit out: Outbox) {
  claim every letter in out.letters {
    (old out).letters.has(letter) or (letter.message is :pin_request(drop, _) and drop == @drop)
  }

  for holder, excuse in @missing {
    if excuse is :no_answer { out.send(holder, :pin_request(@drop, @news)) }
  }
}

pub fn Custody.on_pin_request(edit self, drop: Drop, edit out: Outbox) {
  claim @risks_no_more_than(old self)
  claim if (old self).stands_by(old out) { @stands_by(out) }

  if @written_off.has(drop.drive) { return }
  if not @copies.has(drop.recording) { return out.send(drop.drive, :no_copy(drop)) }

  // When two drives want to drop the same recording, the one with the lower number goes first.
  if @attempts.has(drop.recording) {
    if @place.drive <= drop.drive { return out.send(drop.drive, :dropping_too(drop)) }
    @give_up(drop.recording, :gave_way_to(drop.drive), edit out)
  }

  @pins.add(drop)
  out.send(drop.drive, :pinned(drop))
}

pub fn Custody.on_pinned(edit self, holder: Place, drop: Drop, edit out: Outbox) {
  claim if (old out).letters.is_empty() { @stands_by(out) }

  if @written_off.has(holder.drive) { return }
  if @has_settled(drop) {
    if edit @patience.get(drop.recording) is some(patience) {
      patience.hear_late(holder.drive, drop)
    }

    return out.send(holder.drive, :settled(drop))
  }

  if not @is_open(drop) { return }

  recording = drop.recording
  edit attempt = @attempts[recording]
  attempt.missing.swap_remove(holder.drive)
  attempt.witnesses.push_unique(holder)
  if not recording.rule.is_met_by(attempt.witnesses) {
    return @give_up_if_all_answered(recording, edit out)
  }

  out.report(:dropped(recording, attempt.witnesses))
  @settle(recording, edit out)
  @copies.swap_remove(recording)
  @used -= recording.gigabytes
  @patience.swap_remove(recording)
}

pub fn Custody.on_declined(
  edit self,
  holder: DriveId,
  drop: Drop,
  excuse: Excuse,
  edit out: Outbox,
) {
  claim @risks_no_more_than(old self)
  claim if (old self).stands_by(old out) { @stands_by(out) }

  if not @is_open(drop) { return }
  edit answer = @attempts[drop.recording].missing.get(holder) else return
  answer = excuse
  @give_up_if_all_answered(drop.recording, edit out)
}

pub fn Custody.on_settled(edit self, drop: Drop) { @pins.swap_remove(drop) }

// Repeats whatever is still unanswered, and gives up the drops that have waited too long.
pub fn Custody.take_turn(edit self, edit out: Outbox) {
  claim @risks_no_more_than(old self)
  claim if (old self).stands_by(old out) { @stands_by(out) }

  for pin in @pins { out.send(pin.drive, :pinned(pin)) }
  for recording in @attempts.keys() { @wait_for_pins(recording, edit out) }
}

fn Custody.wait_for_pins(edit self, recording: Recording, edit out: Outbox) {
  claim @risks_no_more_than(old self)
  claim if (old self).stands_by(old out) { @stands_by(out) }

  edit attempt = @attempts[recording]
  attempt.turns_left -= 1
  if attempt.turns_left > 0 { return attempt.ask_for_pins(edit out) }

  edit patience = @patience.get_or_insert(recording, Patience())
  for holder, excuse in attempt.missing {
    if excuse is :no_answer { patience.give_up_on(holder, attempt.drop) }
  }

  @give_up(recording, :too_few(attempt.witnesses, attempt.missing), edit out)
}

fn Custody.give_up_if_all_answered(edit self, recording: Recording, edit out: Outbox) {
  attempt = @attempts[recording]
  if attempt.missing.any((_, excuse) => excuse is :no_answer) { return }
  @give_up(recording, :too_few(attempt.witnesses, attempt.missing), edit out)
}

fn Custody.give_up(edit self, recording: Recording, take refusal: Refusal, edit out: Outbox) {
  out.report(:drop_refused(recording, refusal))
  @settle(recording, edit out)
}

// A holder whose confirmation never arrived is told when it repeats that confirmation.
fn Custody.settle(edit self, recording: Recording, edit out: Outbox) {
  claim @risks_no_more_than(old self)
  claim if (old self).stands_by(old out) { @stands_by(out) }

  attempt = @attempts.swap_remove(recording) else panic("only an open attempt is settled")
  for witness in attempt.witnesses { out.send(witness.drive, :settled(attempt.drop)) }
}
