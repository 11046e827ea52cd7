// Which of the others one drive takes to be unplugged. That's a guess, since a slow or lossy
// network is silent too, so it's only for planning.
import ./recordings { DriveId }

// A drive is called on each turn between these, and is absent if it still hasn't said anything.
const silence_until_called = 8
const silence_until_absent = 32

// How many roll calls have been held since each drive was last heard from, by its number.
pub type Attendance { silences: List<Int> = [] }

pub fn Attendance.new() -> Attendance { Attendance {} }

pub fn Attendance.hear_from(edit self, drive: DriveId) {
  if edit @silences.get(drive) is some(silence) { silence = 0 }
}

// Counts another turn of silence, and returns whether to ask the drive if it's there. One that's
// absent needn't be asked, since it will come asking for news when it's back.
pub fn Attendance.should_call(edit self, drive: DriveId) -> Bool {
  @silences.grow_to(drive + 1, 0)
  @silences[drive] += 1
  silence_until_called <= @silences[drive] < silence_until_absent
}

pub fn Attendance.is_full(self) -> Bool { @silences.all(silence => silence < silence_until_absent) }

pub fn Attendance.is_absent(self, drive: DriveId) -> Bool {
  @silences.get(drive) is some(silence) and silence >= silence_until_absent
}
