// Recordings, the places where their copies can be, and the rule for how many are enough.

// Drives are numbered from 0.
pub type DriveId = Size
pub type BuildingId = distinct Int
pub type Gigabytes = u32 where it >= 1

// A drive, and the building where it's kept.
pub data Place { drive: DriveId, building: BuildingId }

// A recording has to be on this many drives, which are in this many buildings.
pub data Rule { copies: Int, buildings: Int } where 1 <= buildings <= copies

// A session never changes once it's recorded. Older sessions have lower numbers.
pub data Recording { number: Size, gigabytes: Gigabytes, rule: Rule }

// The items without their repeats.
pub spec fn different<T: Exact>(items: [T]) -> [T] {
  claim result.all_distinct(item => item)
  claim every item in items { result.has(item) }
  claim every item in result { items.has(item) }

  last = items.last() else return []
  earlier = different(items[..items.size - 1])
  if earlier.has(last) { earlier } else { earlier + [last] }
}

// What it means for copies in these places to be enough.
pub spec fn are_enough(places: [Place], rule: Rule) -> Bool {
  different(places.map(place => place.drive)).size >= rule.copies
    and different(places.map(place => place.building)).size >= rule.buildings
}

fn count_drives(places: [Place]) -> Int {
  claim result == different(places.map(place => place.drive)).size

  var count = 0
  for at, place in places {
    if not places[..at].any(other => other.drive == place.drive) { count += 1 }
  }

  count
}

pub fn count_buildings(places: [Place]) -> Int {
  claim result == different(places.map(place => place.building)).size

  var count = 0
  for at, place in places {
    if not places[..at].any(other => other.building == place.building) { count += 1 }
  }

  count
}

// A drive that's listed twice counts once.
pub fn Rule.is_met_by(self, places: [Place]) -> Bool {
  claim result == are_enough(places, self)

  count_drives(places) >= @copies and count_buildings(places) >= @buildings
}

// Further copies never break a rule.
pub proof fn more_are_enough(few: [Place], many: [Place], rule: Rule) {
  require are_enough(few, rule), every place in few { many.has(place) }
  claim are_enough(many, rule)

  pigeonhole(
    different(few.map(place => place.drive)),
    drive => drive,
    different(many.map(place => place.drive)),
  )
  pigeonhole(
    different(few.map(place => place.building)),
    building => building,
    different(many.map(place => place.building)),
  )
}
