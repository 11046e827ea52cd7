// Which of the others one drive takes to be unplugged. That's a guess, since a slow or lossy
// network is silent too, so it's only for planning.
import ./recordings { DriveId }

// How many roll calls a drive has to miss.
const silence_until_quiet = 8
const silence_until_absent = 32

// A quiet drive has said nothing for a while, but is still counted on.
pub type Standing = heard_lately | quiet | newly_absent | still_absent

// How many roll calls have been held since each drive was last heard from, by its number.
pub type Attendance { silences: List<Int> = [] }

pub fn Attendance.new() -> Attendance { Attendance {} }

pub fn Attendance.hear_from(edit self, drive: DriveId) {
  if edit @silences.get(drive) is some(silence) { silence = 0 }
}

// Counts another turn of silence from the drive, and returns where that leaves it.
pub fn Attendance.count_silence(edit self, drive: DriveId) -> ignorable Standing {
  @silences.grow_to(drive + 1, 0)
  @silences[drive] += 1
  silence = @silences[drive]
  if silence < silence_until_quiet { return :heard_lately }
  if silence < silence_until_absent { return :quiet }
  if silence == silence_until_absent { :newly_absent } else { :still_absent }
}

pub fn Attendance.is_anyone_absent(self) -> Bool {
  @silences.any(silence => silence >= silence_until_absent)
}

pub fn Attendance.is_absent(self, drive: DriveId) -> Bool {
  @silences.get(drive) is some(silence) and silence >= silence_until_absent
}
