import ./samples { place_of, session }

test "a drive takes copies until it's exactly full" {
  var drive = Custody(place_of(0, 0), 30)
  expect drive.store(session(0, gigabytes: 20))
  expect not drive.store(session(1, gigabytes: 11))
  expect drive.store(session(2, gigabytes: 10))
  expect drive.store(session(0, gigabytes: 20))
  expect drive.used == 30
}
