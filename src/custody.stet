// The copies that one drive has in its care.
import ./recordings { Gigabytes, Place, Recording }

pub type Custody {
  pub readonly place: Place,
  pub readonly capacity: Gigabytes,
  pub readonly copies: Set<Recording> = Set(),
  pub readonly used: Int = 0,
}
  // A drive never holds more than fits on it.
  claim @used == @copies.keys().sum(recording => Int(recording.gigabytes)) and @used <= @capacity

pub fn Custody.new(place: Place, capacity: Gigabytes) -> Custody { Custody { place, capacity } }

// Keeps a copy if it fits, and returns whether the drive now has one.
pub fn Custody.store(edit self, recording: Recording) -> Bool {
  claim result == @copies.has(recording)
  claim if old @used + recording.gigabytes <= @capacity { result }

  if @copies.has(recording) { return true }
  if @used + recording.gigabytes > @capacity { return false }
  @copies.add(recording)
  @used += recording.gigabytes
  true
}
