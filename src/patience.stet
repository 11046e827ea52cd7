// How long a drive waits for the pins that would let it drop one of its copies.
//
// The wait doubles whenever a confirmation comes after the drive has given up on it, so it outgrows
// any lateness. Silence alone leaves it as it is, since waiting longer won't bring back a holder
// that's unplugged.
import ./messages { Drop }
import ./recordings { DriveId }

pub const turns_for_first_try = 6

pub type Patience {
  pub readonly turns: Int = turns_for_first_try,
  // The confirmations that it has given up on since the wait last grew.
  unanswered: Set<(DriveId, Drop)> = Set(),
}

pub fn Patience.new() -> Patience { Patience {} }

pub fn Patience.give_up_on(edit self, holder: DriveId, drop: Drop) {
  @unanswered.add((holder, drop))
}

// The holder has confirmed a pin for a drop that's already settled.
pub fn Patience.hear_late(edit self, holder: DriveId, drop: Drop) {
  if not @unanswered.has((holder, drop)) { return }
  @turns *= 2
  @unanswered.clear()
}
