// Short ways to write the values that many tests need.
import ./custody { Custody }
import ./locations { Contents, Locations, Record }
import ./recordings { BuildingId, DriveId, Gigabytes, Place, Recording, Rule }

pub fn place_of(drive: DriveId, building: Int) -> Place {
  Place { drive, building: BuildingId(building) }
}

pub fn session(
  number: Size,
  gigabytes: Gigabytes = 10,
  copies: Int = 2,
  buildings: Int = 2,
) -> Recording {
  Recording { number, gigabytes, rule: Rule { copies, buildings } }
}

// A drive of 100 GB.
pub fn holding(place: Place, copies: [Recording]) -> Custody {
  var custody = Custody(place, 100)
  for recording in copies { expect custody.store(recording) }
  custody
}

pub fn hearsay(owner: Place, heard: [(Place, Contents)]) -> Locations {
  var locations = Locations(owner)
  for (place, contents) in heard {
    locations.learn(Frozen.of(Record { place, version: 1, contents }))
  }

  locations
}

// The same records, after these drives have missed enough roll calls to be absent.
pub fn with_absent(drives: [DriveId], take locations: Locations) -> Locations {
  for drive in drives {
    while not locations.attendance.is_absent(drive) { locations.attendance.count_silence(drive) }
  }

  locations
}
