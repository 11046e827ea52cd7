import ./samples { place_of, session }

fn Locations.catch_up_with(edit self, other: Locations) {
  for record in other.newer_than(@versions()) { @learn(record) }
}

test "a record travels secondhand, and is sent only to a drive that lacks it" {
  var first = Locations(place_of(0, 0))
  var second = Locations(place_of(1, 0))
  var third = Locations(place_of(2, 1))
  first.publish(Contents { staying: [session(0)], room: 10 })
  second.catch_up_with(first)
  third.catch_up_with(second)
  expect third.holders_of(session(0)) == Holders { staying: [place_of(0, 0)] }
  expect third.places_with_room(session(0)) == []
  expect third.places_with_room(session(1, gigabytes: 10)) == [place_of(0, 0)]
  expect third.places_with_room(session(1, gigabytes: 11)) == []

  first.publish(Contents { staying: [session(0)], room: 10 })
  expect first.newer_than(third.versions()).is_empty()

  first.publish(Contents {})
  third.catch_up_with(first)
  third.catch_up_with(second)
  expect third.holders_of(session(0)) == Holders {}
}

test "a drive takes nobody's word about itself" {
  var locations = Locations(place_of(0, 0))
  contents = Contents { staying: [session(0)] }
  locations.learn(Frozen.of(Record { place: place_of(0, 0), version: 9, contents }))
  expect locations.records.is_empty() and locations.holders_of(session(0)) == Holders {}
}

type Few = Int where 1 <= it <= 4

// Each version of a drive's record names other sessions.
fn record_of(drive: Few, version: Few) -> Record {
  contents = Contents { staying: [session(version)], leaving: [session(version + 1)] }
  Record { place: place_of(drive, 0), version, contents }
}

test "only each drive's latest record counts, in any order" (heard: List<(Few, Few)>) {
  var locations = Locations(place_of(0, 0))
  for (drive, version) in heard { locations.learn(Frozen.of(record_of(drive, version))) }

  for drive in 1..=4 {
    latest = heard.filter(pair => pair.0 == drive).map(pair => Int(pair.1)).max()
    for number in 1..=5 {
      holders = locations.holders_of(session(number))
      expect holders.staying.count(place => place.drive == drive) == Int(latest == number)
      expect holders.leaving.count(place => place.drive == drive) == Int(latest == number - 1)
    }
  }
}
