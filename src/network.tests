import random
import ./locations { Contents }
import ./samples { session }
import ./verdicts { freeing }

// Drives in these buildings, which each hold all the recordings and know that the others do. After
// them comes an empty drive in each building of `empty`.
fn all_holding(recordings: [Recording], buildings: [Int], empty: [Int] = []) -> Network {
  var network =
    Network((buildings + empty).map(building => (BuildingId(building), Sizes { capacity: 100 })))
  for id in 0..buildings.size {
    for recording in recordings { _ = network.prompt(id, :record(recording)) }
  }

  network.run_calmly(buildings.size)
  network
}

fn Network.deliver_and_discard(edit self, ticket: Ticket) -> List<Event> {
  events = @deliver(ticket)
  @discard(ticket)
  events
}

fn Network.deliver_all(edit self) {
  while @in_flight.keys().min() is some(ticket) { _ = @deliver_and_discard(ticket) }
}

// Every drive takes its turn before any hears from another.
fn Network.run_calmly(edit self, turns: Int) {
  for _ in 0..turns {
    for id in 0..@drives.size { _ = @prompt(id, :turn) }
    @deliver_all()
  }
}

fn Network.holders(self, recording: Recording) -> List<Int> {
  @copies_of(recording).map(place => Int(place.drive))
}

fn Network.pin_count(self) -> Int { @drives.sum(drive => drive.custody.pins.size) }

test "when two drives free the one spare copy at once, exactly one drops it" {
  var network = all_holding([session(0)], [0, 1, 2])
  for id in [1, 2] { _ = network.prompt(id, :free) }
  network.run_calmly(50)
  expect network.holders(session(0)) == [0, 2]
  expect network.pin_count() == 0
}

test "the last copy in a building stays, however many are in the other" {
  var network = all_holding([session(0)], [0, 0, 0, 1])
  _ = network.prompt(3, :free)
  network.run_calmly(50)
  expect network.holders(session(0)) == [0, 1, 2, 3]
}

test "pins wait for a dropper that crashed, and go once it's back" {
  var network = all_holding([session(0)], [0, 1, 2])
  _ = network.prompt(0, :free)
  _ = network.prompt(0, :turn)
  for ticket in network.in_flight.keys() { _ = network.deliver(ticket) }
  for ticket in network.in_flight.keys() { network.discard(ticket) }
  for id in 0..3 { _ = network.prompt(id, :restart) }
  expect network.pin_count() == 2

  for id in [1, 2] { _ = network.prompt(id, :turn) }
  network.deliver_all()
  expect network.pin_count() == 0
  expect network.holders(session(0)) == [0, 1, 2]
}

// This counts for itself, so that it shares no mistake with Rule.is_met_by.
fn Network.has_enough(self, recording: Recording) -> Bool {
  var copies = 0, buildings = Set<BuildingId>()
  for drive in @drives {
    if not drive.custody.copies.has(recording) { continue }
    copies += 1
    buildings.add(drive.custody.place.building)
  }

  copies >= recording.rule.copies and buildings.size >= recording.rule.buildings
}

test "no mix of restarts and lost, repeated or late messages leaves a recording short" {
  recordings = [session(0, copies: 1, buildings: 1), session(1), session(2, copies: 3)]
  var drops = 0
  for seed in 0..60 {
    var rng = random.new(seed), network = all_holding(recordings, [0, 0, 1, 2])
    for _ in 0..1500 {
      id = rng.below(4)
      ticket = rng.choice(network.in_flight.keys())
      events = match (rng.below(100), ticket) {
        (0..=1, _) => network.prompt(id, :restart)
        (2..=5, _) => network.prompt(id, :free)
        (6..=7, _) => network.prompt(id, :record(recordings[rng.below(3)]))
        (8..=74, some(chosen)) => network.deliver_and_discard(chosen)
        (75..=84, some(chosen)) => network.deliver(chosen)
        (85..=91, some(chosen)) => {
          network.discard(chosen)
          continue
        }
        else => network.prompt(id, :turn)
      }

      drops += events.count(event => event is :dropped(_, _))
      expect recordings.all(recording => network.has_enough(recording))
    }

    network.run_calmly(60)
    expect network.pin_count() == 0
  }

  // Drives that refused every drop would pass all of the above.
  expect drops > 300
}

// Runs until the drive is first called safe to free, and returns whether it was. The drives before
// it have been taken away.
fn Network.free_next(edit self, id: DriveId, is_lost: fn(Envelope) -> Bool) -> Bool {
  _ = @prompt(id, :free)
  for _ in 0..1000 {
    for present in id..@drives.size { _ = @prompt(present, :turn) }
    while @in_flight.keys().min() is some(ticket) {
      if @in_flight[ticket].to >= id and not is_lost(@in_flight[ticket]) { _ = @deliver(ticket) }
      @discard(ticket)
    }

    if freeing(id, self) is :safe { return true }
  }

  false
}

test "nobody counts on a drive that was freed and taken away, though its announcement was lost" {
  var network = all_holding([session(0)], [0, 0, 1], empty: [0])
  expect network.free_next(0, envelope => envelope.message is :newer_records(_))
  expect network.free_next(1, _ => false)
  expect network.holders(session(0)) == [2, 3]
}

test "whatever is lost, drives can be freed and taken away in turn while enough are left" {
  var rng = random.new(each(0..200))
  (holders, loss) = (rng.between(2, 4), rng.between(30, 70))
  recordings =
    List.filled_by(rng.between(1, 2), number => session(number, copies: number + 1, buildings: 1))
  var network = all_holding(recordings, List.filled(holders, 0), empty: [0, 0])
  for id in 0..holders { expect network.free_next(id, _ => rng.below(100) < loss) }
  expect recordings.all(recording => network.has_enough(recording))
}

test "a request that's on its way to a lost drive is never answered, and holds up no verdict" {
  var network = all_holding([session(0)], [0, 1, 2, 3])
  _ = network.prompt(0, :free)
  _ = network.prompt(0, :turn)
  while network.in_flight.keys().first_where(ticket => network.in_flight[ticket].to != 3)
      is some(ticket) {
    _ = network.deliver_and_discard(ticket)
  }

  expect freeing(0, network) == :request_on_its_way
  network.lose(3)
  expect freeing(0, network) == :safe

  sent = network.next_ticket
  network.deliver_all()
  expect network.next_ticket == sent and network.pin_count() == 0
}

fn Network.deliver_between(edit self, from: DriveId, to: DriveId) {
  for ticket in @in_flight.keys() {
    if @in_flight[ticket].from == from and @in_flight[ticket].to == to {
      _ = @deliver_and_discard(ticket)
    }
  }
}

test "a drop counts on a holder that was lost after confirming, but only until the word comes" {
  var network = all_holding([session(0)], [0, 1, 2])
  _ = network.prompt(0, :free)
  _ = network.prompt(0, :turn)
  network.deliver_between(0, 1)
  if each(false, true) { network.deliver_between(1, 0) }
  network.lose(1)
  network.write_off(1)

  told = each(0, 2)
  _ = network.prompt(told, :write_off(1))
  network.deliver_all()
  expect network.holders(session(0)) == if told == 0 { [0, 2][..] } else { [2][..] }
}

test "while all drives free space at once, fewer losses than the rule's never take the last copy" {
  // Drives 0 and 1 are fewer than the first rule's copies, and in fewer buildings than the
  // second's.
  recordings = [session(0, copies: 3, buildings: 1), session(1)]
  var drops_after_loss = 0
  for seed in 0..100 {
    var rng = random.new(seed), network = all_holding(recordings, [0, 0, 1, 2, 3])
    for _ in 0..600 {
      (id, doomed, ticket) = (rng.below(5), rng.below(2), rng.choice(network.in_flight.keys()))
      if network.drives[id].is_lost() { continue }
      events = match (rng.below(200), ticket) {
        (0..=1, _) if not network.drives[doomed].is_lost() => {
          network.lose(doomed)
          continue
        }
        (0..=2, _) if network.drives[doomed].is_lost() => {
          network.write_off(doomed)
          network.prompt(id, :write_off(doomed))
        }
        (3..=5, _) => network.prompt(id, :restart)
        (6..=15, _) => network.prompt(id, :free)
        (16..=164, some(chosen)) => network.deliver_and_discard(chosen)
        (165..=184, some(chosen)) => network.deliver(chosen)
        else => network.prompt(id, :turn)
      }

      if network.drives.any(drive => drive.is_lost()) {
        drops_after_loss += events.count(event => event is :dropped(_, _))
      }

      expect recordings.all(recording => not network.holders(recording).is_empty())
    }
  }

  expect drops_after_loss > 100
}

// Drive 0 has dropped its copy. The others' confirmations are still in flight, and so is the word
// that would release their pins.
fn just_dropped() -> Network {
  var network = all_holding([session(0)], [0, 1, 2])
  _ = network.prompt(0, :free)
  _ = network.prompt(0, :turn)
  for holder in [1, 2] { network.deliver_between(0, holder) }
  for ticket in network.in_flight.keys() { _ = network.deliver(ticket) }
  expect network.holders(session(0)) == [1, 2] and network.pin_count() == 2
  network
}

test "a drive announces a drop without waiting for its next turn" {
  announcements = just_dropped().in_flight.filter_map((_, envelope) => {
    :newer_records([record]) = envelope.message else return none
    (Int(envelope.to), record.place.drive == 0 and record.contents == Contents {})
  })

  expect announcements.sorted() == [(1, true), (2, true)]
}

test "a wiped drive releases the pins for a drop that it made before" {
  var network = just_dropped()
  for ticket in network.in_flight.keys() { network.discard(ticket) }
  expect network.prompt(0, :wipe) == [:wiped]
  network.run_calmly(1)
  expect network.pin_count() == 0
}

test "a confirmation from before a wipe doesn't count toward a drop after it" {
  var network = just_dropped()
  late = network.in_flight.keys().filter(ticket => network.in_flight[ticket].message is :pinned(_))
  expect late.size == 2 and network.prompt(0, :wipe) == [:wiped]

  // It gets the copy back, and hears who else has one.
  for input in [Input.record(session(0)), Input.turn] { _ = network.prompt(0, input) }
  while network.in_flight.keys().first_where(ticket => not late.has(ticket)) is some(ticket) {
    _ = network.deliver_and_discard(ticket)
  }

  for input in [Input.free, Input.turn] { _ = network.prompt(0, input) }
  for ticket in late { expect network.deliver(ticket) == [] }
  expect network.drives[0].custody.attempts[session(0)].witnesses == []
}
