import ./messages { Letter, Message }
import ./samples { place_of, session }

test "a drive takes copies until it's exactly full" {
  var drive = Custody(place_of(0, 0), 30)
  expect drive.store(session(0, gigabytes: 20))
  expect not drive.store(session(1, gigabytes: 11))
  expect drive.store(session(2, gigabytes: 10))
  expect drive.store(session(0, gigabytes: 20))
  expect drive.used == 30
}

const tune = session(0, copies: 2, buildings: 2)

fn holder(drive: DriveId) -> Custody {
  var custody = Custody(place_of(drive, drive), 100)
  _ = custody.store(tune)
  custody
}

// Drive 1, which has asked drives 2 and 3 for pins.
fn dropper() -> Custody {
  var custody = holder(1), out = Outbox {}
  custody.propose_drop(tune, [2, 3], [], edit out)
  custody
}

fn drop_by(drive: DriveId, number: Int = 0) -> Drop { Drop { drive, number, recording: tune } }
fn letter(to: DriveId, take message: Message) -> Letter { Letter { to, message } }

test "a copy is dropped once enough holders have pinned theirs" {
  var drive = dropper(), out = Outbox {}
  drive.on_pinned(place_of(2, 2), drop_by(1), edit out)
  drive.on_pinned(place_of(2, 2), drop_by(1), edit out)
  expect drive.copies.has(tune)

  drive.on_pinned(place_of(3, 3), drop_by(1), edit out)
  expect drive.copies.is_empty() and drive.used == 0
  expect out.events == [:dropped(tune, [place_of(2, 2), place_of(3, 3)])]
  expect out.letters == [letter(2, :settled(drop_by(1))), letter(3, :settled(drop_by(1)))]
}

test "enough pins in too few buildings don't allow a drop" {
  var drive = dropper(), out = Outbox {}
  drive.on_pinned(place_of(2, 7), drop_by(1), edit out)
  drive.on_pinned(place_of(3, 7), drop_by(1), edit out)
  expect drive.copies.has(tune)
  expect out.events == [:drop_refused(tune, :too_few([place_of(2, 7), place_of(3, 7)], Map()))]
}

test "a confirmation from before a restart doesn't count toward the next attempt" {
  var drive = dropper(), out = Outbox {}
  drive.on_pinned(place_of(2, 2), drop_by(1), edit out)
  drive.restart()
  drive.propose_drop(tune, [2, 3], [], edit out)
  drive.on_pinned(place_of(3, 3), drop_by(1, number: 1), edit out)
  drive.on_pinned(place_of(2, 2), drop_by(1), edit out)
  expect drive.copies.has(tune)
  expect out.letters.last() == letter(2, :settled(drop_by(1)))
}

test "a silent holder is asked again, until the drive gives up" {
  var drive = dropper(), out = Outbox {}
  drive.on_declined(2, drop_by(1), :no_copy, edit out)
  for _ in 0..6 { drive.take_turn(edit out) }

  expect out.letters == List.filled(5, letter(3, :pin_request(drop_by(1), [])))
  missing: Map<DriveId, Excuse> = Map.of_pairs([(2, :no_copy), (3, :no_answer)])
  expect out.events == [:drop_refused(tune, :too_few([], missing))]
  expect drive.copies.has(tune) and drive.has_settled(drop_by(1))
}

// Begins a drop that only drive 2 confirms in time, and returns how many turns it stays open.
fn Custody.wait_in_vain(edit self) -> Int {
  var out = Outbox {}, turns = 0
  @propose_drop(tune, [2, 3], [], edit out)
  @on_pinned(place_of(2, 2), @attempts[tune].drop, edit out)
  while @attempts.has(tune) {
    @take_turn(edit out)
    turns += 1
  }

  turns
}

test "a confirmation that comes too late doubles the wait once, and doesn't count as a pin" {
  var drive = holder(1), out = Outbox {}
  for number, turns in [6, 12, 24, 48, 96, 192] {
    expect drive.wait_in_vain() == turns
    for _ in 0..3 {
      drive.on_pinned(place_of(3, 3), drop_by(1, number), edit out)
    }

    if number % 2 == 0 { drive.restart() }
  }

  expect drive.copies.has(tune)
}

test "neither silence nor a repeat of a confirmation that came in time makes a drive wait longer" {
  var drive = holder(1), out = Outbox {}
  for number in 0..3 {
    expect drive.wait_in_vain() == 6
    drive.on_pinned(place_of(2, 2), drop_by(1, number), edit out)
  }
}

test "a first try waits 6 turns, however long the drive has waited before" {
  var drive = holder(1), out = Outbox {}
  _ = drive.wait_in_vain()
  drive.on_pinned(place_of(3, 3), drop_by(1), edit out)

  other = session(1)
  _ = drive.store(other)
  drive.propose_drop(other, [2, 3], [], edit out)
  expect drive.attempts[other].turns_left == 6

  // That goes for a copy that was dropped and has come back, too.
  drive.propose_drop(tune, [2, 3], [], edit out)
  for id in [2, 3] {
    drive.on_pinned(place_of(id, id), drive.attempts[tune].drop, edit out)
  }

  expect not drive.copies.has(tune) and drive.store(tune)
  expect drive.wait_in_vain() == 6
}

test "a drop is refused at once when the last holder declines" {
  var drive = dropper(), out = Outbox {}
  drive.on_pinned(place_of(2, 2), drop_by(1), edit out)
  drive.on_declined(3, drop_by(1), :dropping_too, edit out)

  missing: Map<DriveId, Excuse> = Map.of_pairs([(3, :dropping_too)])
  expect out.events == [:drop_refused(tune, :too_few([place_of(2, 2)], missing))]
  expect out.letters == [letter(2, :settled(drop_by(1)))]
}

test "a drive with no copy pins nothing" {
  var drive = Custody(place_of(2, 2), 100), out = Outbox {}
  drive.on_pin_request(drop_by(1), edit out)
  expect drive.pins.is_empty() and out.letters == [letter(1, :no_copy(drop_by(1)))]
}

test "a pin outlasts restarts, time and word of other drops" {
  var drive = holder(2), out = Outbox {}
  drive.on_pin_request(drop_by(1, number: 1), edit out)
  drive.restart()
  drive.on_settled(drop_by(1, number: 0))
  for _ in 0..100 { drive.take_turn(edit out) }

  drive.propose_drop(tune, [1, 3], [], edit out)
  expect out.letters == List.filled(101, letter(1, :pinned(drop_by(1, number: 1))))
  expect out.events == [:drop_refused(tune, :pinned_for(1))]

  drive.on_settled(drop_by(1, number: 1))
  expect drive.pins.is_empty()
}

test "of two drives that drop at once, the lower number goes first" {
  var drive = dropper(), out = Outbox {}
  drive.on_pin_request(drop_by(2), edit out)
  drive.on_pin_request(drop_by(0), edit out)
  expect out.letters == [letter(2, :dropping_too(drop_by(2))), letter(0, :pinned(drop_by(0)))]
  expect out.events == [:drop_refused(tune, :gave_way_to(0))]
  expect drive.has_settled(drop_by(1))
}

test "a write-off releases the pins for that drive's drops, and no others" {
  var drive = holder(2), out = Outbox {}
  for drop in [drop_by(1), drop_by(3), drop_by(1, number: 1)] {
    drive.on_pin_request(drop, edit out)
  }

  drive.write_off(Set.of([1]))
  expect drive.pins.keys() == [drop_by(3)]
}

test "a late request from a written-off drive gets no pin, and calls off no drop" {
  var drive = dropper(), out = Outbox {}
  drive.write_off(Set.of([0]))
  drive.on_pin_request(drop_by(0), edit out)
  expect drive.pins.is_empty() and drive.attempts.has(tune) and out == Outbox {}
}

test "a written-off drive's confirmation doesn't count, whether it came before the word or after" {
  var drive = dropper(), out = Outbox {}
  came_first = each(true, false)
  if came_first { drive.on_pinned(place_of(2, 2), drop_by(1), edit out) }
  drive.write_off(Set.of([2]))
  if not came_first { drive.on_pinned(place_of(2, 2), drop_by(1), edit out) }
  drive.on_pinned(place_of(3, 3), drop_by(1), edit out)
  expect drive.copies.has(tune)
}

test "a write-off leaves the other holders' confirmations standing" {
  var drive = holder(1), out = Outbox {}
  drive.propose_drop(tune, [2, 3, 4], [], edit out)
  drive.on_pinned(place_of(2, 2), drop_by(1), edit out)
  drive.write_off(Set.of([3]))
  drive.on_pinned(place_of(4, 4), drop_by(1), edit out)
  expect out.events == [:dropped(tune, [place_of(2, 2), place_of(4, 4)])]
}
