// Short ways to write the values that many tests need.
import ./recordings { BuildingId, DriveId, Gigabytes, Place, Recording, Rule }

pub fn place_of(drive: DriveId, building: Int) -> Place {
  Place { drive, building: BuildingId(building) }
}

pub fn session(
  number: Size,
  gigabytes: Gigabytes = 10,
  copies: Int = 2,
  buildings: Int = 2,
) -> Recording {
  Recording { number, gigabytes, rule: Rule { copies, buildings } }
}
