// How long a drive leaves a copy alone after its drop is refused.
import ./custody { Custody }
import ./recordings { Recording }

// After each refusal a copy is left alone for twice as many turns, between these bounds.
const shortest_rest = 8
const longest_rest = 32

data Rest { length: Int, turns_left: Int }

// A rest is set when a drop is planned, and only starts to run out once that drop is off.
pub type Rests { by_copy: Map<Recording, Rest> = Map() }

pub fn Rests.new() -> Rests { Rests {} }

pub fn Rests.clear(edit self) { @by_copy.clear() }

pub spec fn Rests.is_empty(self) -> Bool { @by_copy.is_empty() }

pub fn Rests.count_turn(edit self, custody: Custody) {
  @by_copy.retain((recording, _) => custody.copies.has(recording))
  for recording, edit rest in @by_copy {
    if rest.turns_left > 0 and not custody.attempts.has(recording) { rest.turns_left -= 1 }
  }
}

// The drive is about to try to drop this copy.
pub fn Rests.count_try(edit self, recording: Recording) {
  length =
    @by_copy.get(recording).map(last => min(last.length * 2, longest_rest)) else shortest_rest
  @by_copy[recording] = Rest { length, turns_left: length }
}

// Whether a drop of this copy was refused a short while ago.
pub fn Rests.is_resting(self, recording: Recording, custody: Custody) -> Bool {
  @by_copy.get(recording) is some(rest)
    and rest.turns_left > 0
    and not custody.attempts.has(recording)
}

// The copies that the drive has planned to drop and still holds, until it stops trying altogether.
pub fn Rests.unwanted(self) -> List<Recording> {
  if @by_copy.any((_, rest) => rest.turns_left > 0) { @by_copy.keys() } else { [] }
}
