import ./locations { Contents }
import ./samples { hearsay, holding, place_of, session, with_absent }

// How many turns an empty drive lets pass before it fetches anything.
fn wait_of(place: Place, heard: [(Place, Contents)], absent: [Size] = []) -> Int? {
  locations = with_absent(absent, hearsay(place, heard))
  var fetcher = Fetcher()
  for turn in 0..100 {
    if not fetcher.take_turn(holding(place, []), locations).is_empty() { return turn }
  }

  none
}

test "drives step in one after another, and those in a needed building go first" {
  heard = [
    (place_of(0, 0), Contents { staying: [session(0)] }),
    (place_of(1, 0), Contents { room: 100 }),
    (place_of(2, 1), Contents { room: 100 }),
    (place_of(3, 1), Contents { room: 100 }),
    (place_of(4, 1), Contents { room: 9 }),
  ]
  expect [2, 3].filter_map(drive => wait_of(place_of(drive, 1), heard)).sorted() == [0, 6]
  expect wait_of(place_of(1, 0), heard) == 12
  expect wait_of(place_of(1, 0), heard, absent: [2]) == 6
}

test "a drive keeps its place in line while the only holder is absent, and asks when it's back" {
  here = place_of(1, 0)
  locations = hearsay(here, [
    (place_of(0, 0), Contents { staying: [session(0)] }),
    (place_of(2, 1), Contents { room: 100 }),
  ])
  var fetcher = Fetcher()
  for _ in 0..10 {
    expect fetcher.take_turn(holding(here, []), with_absent([0], locations)) == []
    expect fetcher.in_line == [session(0)] and fetcher.is_waiting_for_holder
  }

  expect fetcher.take_turn(holding(here, []), locations) == [session(0)]
}

test "with enough copies, only another building helps" {
  heard = [0, 1].map(drive => (place_of(drive, 0), Contents { staying: [session(0)] }))
  expect wait_of(place_of(2, 0), heard) == none
  expect wait_of(place_of(2, 1), heard) == 0
}

test "a copy that's leaving is replaced, and one that's staying isn't" {
  staying = Contents { staying: [session(0)] }
  leaving = Contents { leaving: [session(0)] }
  expect wait_of(place_of(2, 2), [(place_of(0, 0), staying), (place_of(1, 1), staying)]) == none
  expect wait_of(place_of(2, 2), [(place_of(0, 0), staying), (place_of(1, 1), leaving)]) == 0
}

test "the recording with the fewest copies comes first" {
  (older, newer) = (session(0, copies: 3), session(1, copies: 3))
  here = place_of(2, 2)
  locations = hearsay(here, [
    (place_of(0, 0), Contents { staying: [older, newer] }),
    (place_of(1, 1), Contents { staying: [older] }),
  ])
  var fetcher = Fetcher()
  expect fetcher.take_turn(holding(here, []), locations) == [newer, older]
}

test "an absent drive's copy is made up for only when a drive that's present is stranded by it" {
  staying = Contents { staying: [session(0)] }
  holders = [(place_of(0, 0), staying), (place_of(1, 1), staying)]
  leaving = (place_of(3, 3), Contents { leaving: [session(0)] })
  stranded = (place_of(3, 3), Contents { ..leaving.1, stranded: Set.of([session(0)]) })
  expect wait_of(place_of(2, 2), holders + [stranded], absent: [1]) == 0
  expect wait_of(place_of(2, 2), holders + [stranded]) == none
  expect wait_of(place_of(2, 2), holders + [stranded], absent: [1, 3]) == none
  expect wait_of(place_of(2, 2), holders + [leaving], absent: [1]) == none
  expect wait_of(place_of(2, 2), holders, absent: [1]) == none
}

test "a copy that an absent drive was giving up is replaced, if it's needed" {
  staying = Contents { staying: [session(0)] }
  making_room = Contents { leaving: [session(0)], is_making_room: true }
  holders = [(place_of(0, 0), staying), (place_of(1, 1), making_room)]
  expect wait_of(place_of(2, 2), holders, absent: [1]) == 0
  expect wait_of(place_of(2, 2), holders) == none
  expect wait_of(place_of(2, 2), holders + [(place_of(3, 3), staying)], absent: [1]) == none
}
