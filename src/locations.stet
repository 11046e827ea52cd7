// What one drive has heard about who holds what. It's often out of date, and is only for planning.
//
// Each drive writes its own record, and passes on those of the others. A higher version replaces a
// lower one, so drives that have heard the same records agree, whatever order those came in.
import ./attendance { Attendance }
import ./recordings { DriveId, Place, Recording }

pub data Contents {
  staying: List<Recording> = [],
  leaving: List<Recording> = [],  // The drive has these too, but wants to drop them.
  room: Int = 0,                  // How many gigabytes it offers for further copies.
  // Leaving copies that it could drop, if others made up for the holders that are absent.
  stranded: Set<Recording> = Set(),
  // Its leaving copies are only spares that make way for others, and it needn't have them replaced.
  is_making_room: Bool = false,
  // Copies that it can't drop, since they're pinned for a drive that's absent.
  pinned: Set<Recording> = Set(),
}

pub data Record { place: Place, version: Int, contents: Contents }

// Which version of each drive's record a drive has.
pub type Versions = Map<DriveId, Int>

// The drives that are said to hold one recording.
pub data Holders { staying: List<Place> = [], leaving: List<Place> = [] }

pub fn Holders.all(self) -> List<Place> { @staying + @leaving }

pub fn Holders.is_empty(self) -> Bool { @staying.is_empty() and @leaving.is_empty() }

pub type Locations {
  pub readonly owner: Place,
  pub readonly records: Map<DriveId, Frozen<Record>> = Map(),
  // An index of the records. It leaves out the owner, which knows its own copies firsthand.
  pub readonly holders: Map<Recording, Holders> = Map(),
  pub attendance: Attendance = Attendance(),
}

pub fn Locations.new(owner: Place) -> Locations { Locations { owner } }

pub fn Locations.holders_of(self, recording: Recording) -> Holders {
  @holders.get(recording) else Holders {}
}

// Whether one of these holders wants its copy replaced, and not just the room of a spare one.
pub fn Locations.is_moving(self, holders: Holders) -> Bool {
  holders.leaving.any(place => not @records[place.drive].contents.is_making_room)
}

// The places without those of the drives that are absent.
pub fn Locations.present(self, places: [Place]) -> List<Place> {
  places.filter(place => not @attendance.is_absent(place.drive))
}

// Whether any of these holders is present, to send a copy.
pub fn Locations.is_within_reach(self, holders: Holders) -> Bool {
  holders.staying.any(place => not @attendance.is_absent(place.drive))
    or holders.leaving.any(place => not @attendance.is_absent(place.drive))
}

// The recordings whose absent holders are to be done without. A drive that's absent itself can't
// make its drop, so it gets no such help.
pub fn Locations.stranded(self) -> Set<Recording> {
  var stranded = Set<Recording>()
  for drive, record in @records {
    if not @attendance.is_absent(drive) { stranded.add_all(record.contents.stranded) }
  }

  stranded
}

// The other drives that are said to have room for a recording, and no copy of it.
pub fn Locations.places_with_room(self, recording: Recording) -> List<Place> {
  holders = @holders_of(recording).all()
  @records.filter_map((_, record) => {
    has_room = record.contents.room >= recording.gigabytes
    if has_room and record.place != @owner and not holders.has(record.place) {
      record.place
    } else {
      none
    }
  })
}

// Brings the owner's own record up to date, and returns it if it has changed.
pub fn Locations.publish(edit self, take contents: Contents) -> ignorable Frozen<Record>? {
  var version = 1
  if @records.get(@owner.drive) is some(last) {
    if last.contents == contents { return none }
    version = last.version + 1
  }

  record = Frozen.of(Record { place: @owner, version, contents })
  @records[@owner.drive] = record
  record
}

pub fn Locations.learn(edit self, record: Frozen<Record>) {
  place = record.place
  if place.drive == @owner.drive { return }
  if @records.get(place.drive) is some(known) and known.version >= record.version { return }

  if @records.put(place.drive, record) is some(replaced) { @remove_from_index(replaced) }

  for recording in record.contents.staying {
    @holders.get_or_insert(recording, Holders {}).staying.push(place)
  }

  for recording in record.contents.leaving {
    @holders.get_or_insert(recording, Holders {}).leaving.push(place)
  }
}

pub fn Locations.forget(edit self, drives: Set<DriveId>) {
  for drive in drives {
    if @records.swap_remove(drive) is some(record) { @remove_from_index(record) }
  }
}

pub spec fn Locations.knows_no_others(self) -> Bool {
  @holders.is_empty() and every drive, _ in @records { drive == @owner.drive }
}

// The owner's record stays, since the others would ignore one whose versions began again from 1.
pub fn Locations.wipe(edit self) {
  @records.retain((drive, _) => drive == @owner.drive)
  @holders.clear()
  @attendance = Attendance()
}

fn Locations.remove_from_index(edit self, record: Frozen<Record>) {
  for recording in record.contents.staying {
    @holders[recording].staying.retain(holder => holder.drive != record.place.drive)
  }

  for recording in record.contents.leaving {
    @holders[recording].leaving.retain(holder => holder.drive != record.place.drive)
  }
}

pub fn Locations.versions(self) -> Versions {
  Map.of_pairs(@records.map((drive, record) => (drive, record.version)))
}

// The records that would be news to a drive that has these versions.
pub fn Locations.newer_than(self, versions: Versions) -> List<Frozen<Record>> {
  @records.values().filter(record => record.version > (versions.get(record.place.drive) else 0))
}
