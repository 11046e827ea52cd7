// What a drive means to fetch and drop. A plan rests on hearsay, and is only a proposal: a bad one
// can waste a transfer or get a drop refused, but can't lose a copy.
import ./recordings { Recording }

pub data Plan {
  fetches: List<Recording> = [],
  drops: List<Recording> = [],
  // The copies that other drives should replace.
  leaving: List<Recording> = [],
  // Those of them for which the absent holders' copies should be made up for too.
  stranded: Set<Recording> = Set(),
}
