import ./locations { Record }
import ./messages { Letter }
import ./samples { place_of, session, with_absent }

const tune = session(0)

fn Drive.hear(edit self, holder: Size, version: Int, staying: [Recording]) {
  record = Record { place: place_of(holder, holder), version, contents: Contents { staying } }
  _ = @handle(:message(place_of(1, 1), :newer_records([Frozen.of(record)])))
}

// Drive 0 of three, which has heard that these drives hold the tune.
fn told_of(holders: [Size]) -> Drive {
  var drive = Drive(place_of(0, 0), Sizes { capacity: 30, reserve: 10 }, 3)
  for holder in holders { drive.hear(holder, 1, [tune]) }
  drive
}

// A turn in which both the others are known to be there, though they confirm no pin.
fn Drive.turn_in_company(edit self) -> Outbox {
  for peer in [1, 2] { _ = @handle(:message(place_of(peer, peer), :present)) }
  @handle(:turn)
}

// Takes a turn in which these drives answer any survey, and returns whether it asked for a copy.
fn Drive.fetches_in_turn(edit self, answering: [Size]) -> Bool {
  letters = @handle(:turn).letters
  for letter in letters {
    if letter.message is :survey_question(_) and answering.has(letter.to) {
      _ = @handle(:message(place_of(letter.to, letter.to), :survey_answer([], Set())))
    }
  }

  letters.any(letter => letter.message is :fetch(_))
}

test "a new recording may use the reserve, but has to fit" {
  var drive = told_of([])
  large = session(1, gigabytes: 30)
  expect drive.handle(:record(large)).events == [:recorded(large)]
  expect drive.handle(:record(tune)).events == [:turned_away(tune)]
}

test "a drive takes a copy only once, and only if it asked" {
  var drive = told_of([1])
  arrival = Input.message(place_of(1, 1), :audio(tune))
  expect drive.handle(arrival).events == []
  expect drive.handle(:turn).letters.has(Letter { to: 1, message: :fetch(tune) })
  expect drive.handle(arrival).events == [:fetched(tune, 1)]
  expect drive.handle(arrival).events == []
}

test "a drive sends only a recording that it holds" {
  var drive = told_of([2])
  request = Input.message(place_of(1, 1), :fetch(tune))
  _ = drive.handle(:record(session(1)))
  expect drive.handle(request).letters == []
  _ = drive.handle(:record(tune))
  expect drive.handle(request).letters == [Letter { to: 1, message: :audio(tune) }]
}

test "a copy is turned down if the drive's plans changed while it was on its way" {
  var drive = told_of([1])
  _ = drive.handle(:turn)
  _ = drive.handle(each(Input.free, Input.restart, Input.record(session(1, gigabytes: 11))))
  expect drive.handle(:message(place_of(1, 1), :audio(tune))).events == []
}

test "records alone never get a copy dropped" {
  var drive = told_of([1, 2])
  _ = drive.handle(:record(tune))
  _ = drive.handle(:free)
  for _ in 0..100 { _ = drive.handle(:turn) }

  expect drive.custody.next_number > 1
  expect drive.custody.copies.has(tune)
}

test "a spare copy is announced as leaving until the drive stops trying to drop it" {
  var drive = told_of([2])
  _ = drive.handle(:record(tune))

  // The drop makes room for a larger recording, and stays open when that's no longer wanted.
  for (version, staying) in [(2, [tune, session(1, gigabytes: 20)][..]), (3, [tune][..])] {
    drive.hear(1, version, staying)
    letters = drive.handle(:turn).letters
    own = drive.locations.records[0]
    expect own.contents == Contents { leaving: [tune], room: 10, is_making_room: true }
    expect letters.count(letter => letter.message is :pin_request(_, news) and news.has(own)) == 2
  }

  for _ in 0..20 { _ = drive.handle(:turn) }
  expect drive.locations.records[0].contents == Contents { staying: [tune], room: 10 }
}

test "a spare copy that only makes way for another isn't replaced" {
  var drive = told_of([2]), other = Drive(place_of(3, 3), Sizes { capacity: 10 }, 4)
  _ = drive.handle(:record(tune))
  drive.hear(1, 1, [tune, session(1, gigabytes: 20)])
  is_freed = each(false, true)
  if is_freed { _ = drive.handle(:free) }
  _ = drive.handle(:turn)
  expect drive.custody.attempts.has(tune)

  // The other drive knows of just one copy that's staying.
  _ = other.handle(:message(place_of(0, 0), :newer_records([drive.locations.records[0]])))
  other.hear(2, 1, [tune])
  expect List.filled_by(20, _ => other.fetches_in_turn([0, 2])).has(true) == is_freed
}

test "a drive that goes on trying to drop copies never takes back its word that one is leaving" {
  spares = List.filled_by(each(1..=4), number => session(number, gigabytes: 5))
  needy = session(9, gigabytes: each(16, 20) - 5 * u32(each(0..spares.size)))
  var drive = told_of([]), tried = Set<Recording>()
  for spare in spares { _ = drive.handle(:record(spare)) }
  drive.hear(1, 1, spares + [needy])
  drive.hear(2, 1, spares)
  if each(false, true) { _ = drive.handle(:free) }

  for _ in 0..150 {
    _ = drive.turn_in_company()
    tried.extend(drive.custody.attempts.keys())
    expect drive.locations.records[0].contents.staying.all(recording => not tried.has(recording))
  }

  expect drive.custody.next_number > 4
}

test "a drop waits 6 turns for its pins, and then rests for 8, doubling up to 32" {
  var drive = told_of([1, 2]), refusals = List<Int>()
  _ = drive.handle(:record(tune))
  _ = drive.handle(:free)
  for turn in 0..130 {
    if drive.turn_in_company().events is [:drop_refused(_, _)] { refusals.push(turn) }
  }

  // The turn that gives a drop up is also the first of its rest.
  expect refusals == [6, 19, 40, 77, 114]
}

test "a recording puts a freed drive back in service, unless it's turned away" {
  var drive = told_of([])
  _ = drive.handle(:free)
  _ = drive.handle(:restart)
  _ = drive.handle(:record(session(1, gigabytes: 31)))
  expect drive.is_being_freed
  _ = drive.handle(:record(tune))
  expect not drive.is_being_freed
}

test "a drive asks each of the others for news, even if it restarts after every turn" {
  var drive = told_of([])
  for peer in [2, 1, 2, 1] {
    questions = drive.handle(:turn).letters.filter(letter => letter.message is :ask_if_newer(_))
    expect questions.map(letter => Int(letter.to)) == [peer]
    _ = drive.handle(:restart)
  }
}

test "a drive announces its record to all the others, once for each change" {
  var drive = told_of([])
  for number in 0..2 {
    _ = drive.handle(:record(session(number)))
    news = drive.handle(:turn).letters.filter(letter => letter.message is :newer_records(_))
    expect news.map(letter => Int(letter.to)) == [1, 2]
    expect not drive.handle(:turn).letters.any(letter => letter.message is :newer_records(_))
  }
}

fn Drive.calls_in_turn(edit self) -> List<Int> {
  @handle(:turn).letters
    .filter(letter => letter.message is :roll_call)
    .map(letter => Int(letter.to))
}

test "a drive that wants rid of a copy calls a silent one, which is absent after 32 turns" {
  var drive = told_of([1, 2])
  _ = drive.handle(:record(tune))
  _ = drive.handle(:free)
  restarts = each(false, true)
  for turn in 1..50 {
    _ = drive.handle(:message(place_of(1, 1), :present))
    expect drive.calls_in_turn() == List.filled(Int(8 <= turn < 32), 2)
    expect drive.locations.attendance.is_absent(2) == (turn >= 32)
    expect not drive.locations.attendance.is_absent(1)
    if restarts { _ = drive.handle(:restart) }
  }

  _ = drive.handle(:message(place_of(2, 2), :ask_if_newer(Map())))
  expect not drive.locations.attendance.is_absent(2)
}

test "a drive that waits for an absent holder calls it again, from the turn after it's absent" {
  var drive = told_of([1])
  while not drive.planner.is_waiting_for_holder() { _ = drive.handle(:turn) }
  for roll_calls in 2..50 {
    expect drive.calls_in_turn().has(1) == (roll_calls >= 8 and roll_calls != 32)
  }
}

test "while no copy is leaving, a drive answers a roll call but holds none" {
  var drive = told_of([1, 2])
  for _ in 0..50 { expect drive.calls_in_turn() == [] }
  expect not drive.locations.attendance.is_absent(2)
  expect drive.handle(:message(place_of(1, 1), :roll_call)).letters
    == [Letter { to: 1, message: :present }]
}

test "a written-off drive's copies and room aren't counted, whatever records or restarts follow" {
  var drive = told_of([1])
  other = session(1)
  contents = Contents { staying: [tune], leaving: [other], room: 100 }
  news = [1, 2].map(version => Frozen.of(Record { place: place_of(2, 2), version, contents }))
  _ = drive.handle(:message(place_of(1, 1), :newer_records([news[0]])))
  expect drive.locations.places_with_room(session(2)) == [place_of(2, 2)]

  _ = drive.handle(:write_off(2))
  _ = drive.handle(:restart)
  drop = Drop { drive: 1, number: 0, recording: other }
  _ = drive.handle(
    :message(
      place_of(1, 1),
      each(
        Message.present,
        Message.newer_records(news),
        Message.pin_request(drop, news),
        Message.survey_answer(news, Set()),
      ),
    )
  )
  expect drive.locations.holders_of(tune).all() == [place_of(1, 1)]
  expect drive.locations.holders_of(other).all() == []
  expect drive.locations.places_with_room(session(2)) == []
  _ = drive.fetches_in_turn([1])
  expect drive.handle(:turn).letters.has(Letter { to: 1, message: :fetch(tune) })
}

test "a drive passes a write-off on at its next turn and every 8 after, even if it restarts" {
  var drive = told_of([])
  for _ in 0..each(0, 3) { _ = drive.handle(:turn) }
  word = Message.written_off(Set.of([2]))
  input = each(Input.write_off(2), Input.message(place_of(1, 1), word))
  for turn in 0..30 {
    // Hearing it again mustn't set off an echo.
    expect drive.handle(input).letters == []
    _ = drive.handle(:restart)
    letters = drive.handle(:turn).letters.filter(letter => letter.message is :written_off(_))
    expect letters == List.filled(Int(turn % 8 == 0), Letter { to: 1, message: word })
  }
}

test "a wiped drive is like a new one, but for its own record" {
  var drive = told_of([1])
  _ = drive.handle(:turn)
  _ = drive.handle(:free)
  drive.locations = with_absent([2], drive.locations)
  expect drive.handle(:wipe) == Outbox { events: [:wiped] }

  var fresh = told_of([])
  fresh.locations.publish(Contents { room: 20 })
  expect drive.locations == fresh.locations and drive.planner == fresh.planner
  expect drive.handle(:message(place_of(1, 1), :audio(tune))).events == []
  expect drive.handle(:turn) == fresh.handle(:turn)
}

test "a wiped drive offers its room, less its reserve, to one that knew it was being freed" {
  var drive = told_of([]), other = Locations(place_of(1, 1))
  for (input, room) in [(Input.free, 0), (Input.wipe, 20), (Input.free, 0), (Input.wipe, 20)] {
    _ = drive.handle(input)
    _ = drive.handle(:turn)
    other.learn(drive.locations.records[0])
    expect other.records[0].contents == Contents { room }
  }
}

test "a drive that still holds a copy isn't wiped, though its records call that a spare" {
  var drive = told_of([1, 2])
  for recording in [session(1), tune] { _ = drive.handle(:record(recording)) }
  _ = drive.handle(:free)
  expect drive.handle(:wipe) == Outbox { events: [:wipe_refused([tune, session(1)])] }
  expect drive.is_being_freed and drive.custody.copies.size == 2
}

test "a wiped drive still doesn't count on one that it has heard written off" {
  var drive = told_of([])
  for input in [Input.write_off(2), Input.free, Input.wipe] { _ = drive.handle(input) }
  drive.hear(2, 1, [tune])
  expect drive.locations.holders_of(tune).all() == []
}

// Drive 0 of four, which has heard that drive 1 wants rid of the tune. It's at risk unless drive 2
// has it too.
fn asked_to_take(is_at_risk: Bool) -> Drive {
  var drive = Drive(place_of(0, 0), Sizes { capacity: 30 }, 4)
  record = Record { place: place_of(1, 1), version: 1, contents: Contents { leaving: [tune] } }
  drive.learn([Frozen.of(record)])
  if not is_at_risk { drive.hear(2, 1, [tune]) }
  drive
}

test "a move waits for a holder's answer, and on a drive that's just back for all, or for 8 turns" {
  (inputs, is_at_risk, answering, wait): (List<Input>, Bool, List<Size>, Int?) = each(
    ([], false, [2], 1),
    ([], false, [3], none),
    ([:restart], false, [1, 2, 3], 1),
    ([:restart], false, [1, 2], 8),
    ([:restart], true, [1], 1),
  )
  var drive = asked_to_take(is_at_risk)
  for input in inputs { _ = drive.handle(input) }
  expect List.filled_by(50, _ => drive.fetches_in_turn(answering)).find(true) == wait
}

test "an answer doesn't outlast a restart, but a drive that keeps restarting still fetches" {
  var drive = each(asked_to_take(false), asked_to_take(true), told_of([1]))
  fetches = List.filled_by(50, _ => {
    _ = drive.handle(:restart)
    drive.fetches_in_turn([1, 2, 3])
  })

  expect fetches.find(true) == 32
}

test "however long a drive had been asking, it asks again when it's back" {
  var drive = each(asked_to_take(false), told_of([1]))
  _ = drive.handle(:restart)
  for _ in 0..each(1, 3, 7, 40) { _ = drive.fetches_in_turn([1, 2, 3]) }
  _ = drive.handle(:restart)
  expect not drive.fetches_in_turn([1, 2, 3])
}

test "an answer passes on the write-offs" {
  var drive = told_of([]), other = Drive(place_of(1, 1), Sizes { capacity: 10 }, 3)
  _ = other.handle(:write_off(2))
  for letter in other.handle(:message(place_of(0, 0), :survey_question(Map()))).letters {
    _ = drive.handle(:message(place_of(1, 1), letter.message))
  }

  expect drive.custody.written_off.keys() == [2]
}

test "a drive tells the others which of its copies are pinned for an absent drive" {
  var drive = told_of([1, 2])
  _ = drive.handle(:record(tune))
  drop = Drop { drive: 2, number: 0, recording: tune }
  _ = drive.handle(:message(place_of(2, 2), :pin_request(drop, [])))
  absent = each(1, 2)
  drive.locations = with_absent([absent], drive.locations)
  _ = drive.handle(:turn)
  expect drive.locations.records[0].contents.pinned.has(tune) == (absent == 2)
}
