// Which recordings a drive should fetch.
//
// All the drives that could help a recording would otherwise fetch it at once. So they form a line,
// and each gives those ahead of it some turns before it steps in, in case they're unplugged. One
// that's known to be absent loses its place.
import random
import ./custody { Custody }
import ./locations { Holders, Locations }
import ./recordings { DriveId, Place, Recording, Rule, count_buildings }

const turns_for_each_drive_ahead = 6
const requests_until_overdue = 32

// The turns in which a recording has been stuck at this number of staying copies, and how often
// this drive has asked for it in that time.
data Shortage { copies: Int = 0, first_turn: Int = 0, last_turn: Int = -1, requests: Int = 0 }

pub type Fetcher {
  // The recordings that this drive is in line for, whether or not its turn has come.
  pub readonly in_line: List<Recording> = [],
  // Whether one of those is overdue, or has only absent holders.
  pub readonly is_waiting_for_holder: Bool = false,
  turn: Int = 0,
  // The latest shortage of each recording, by its number. Thousands may be looked up in each turn.
  shortages: List<Shortage> = [],
}

pub fn Fetcher.new() -> Fetcher { Fetcher {} }

fn adds_needed_building(place: Place, staying: [Place], rule: Rule) -> Bool {
  staying.all(holder => holder.building != place.building)
    and count_buildings(staying) < rule.buildings
}

pub fn would_help(place: Place, staying: [Place], rule: Rule) -> Bool {
  staying.size < rule.copies or adds_needed_building(place, staying, rule)
}

// Whether a copy in this place would help even if those that are leaving all stayed.
pub fn lessens_risk(place: Place, holders: Holders, rule: Rule) -> Bool {
  would_help(place, holders.all(), rule)
}

// Whether it would help if a drive that was giving up its copy has done so, unheard. That goes for
// those that are absent, and those in `unanswered`.
pub fn may_lessen_risk(
  place: Place,
  holders: Holders,
  rule: Rule,
  locations: Locations,
  unanswered: Set<DriveId>,
) -> Bool {
  leaving = locations.present(holders.leaving).filter(holder => not unanswered.has(holder.drive))
  would_help(place, holders.staying + leaving, rule)
}

// Drives in a needed building come first. Beyond that, each recording shuffles the drives in its
// own way, which spreads the archive and is the same wherever it's worked out.
fn position_in_line(place: Place, staying: [Place], recording: Recording) -> (Bool, u64) {
  var shuffle = random.stream(recording.number, place.drive)
  (not adds_needed_building(place, staying, recording.rule), shuffle.next())
}

fn drives_ahead(place: Place, staying: [Place], recording: Recording, locations: Locations) -> Int {
  position = position_in_line(place, staying, recording)
  locations.present(locations.places_with_room(recording))
    .count(other => position_in_line(other, staying, recording) < position)
}

// The recordings that it's now this drive's turn to fetch, whether or not it has room for them.
// Those with the fewest copies come first. It stays in line for one whose holders are all absent.
pub fn Fetcher.take_turn(
  edit self,
  custody: Custody,
  locations: Locations,
  unanswered: Set<DriveId> = Set(),
) -> List<Recording> {
  @turn += 1
  @in_line.clear()
  @is_waiting_for_holder = false
  stranded = locations.stranded()
  var due = List<Recording>()
  for recording, holders in locations.holders {
    staying = if stranded.has(recording) {
      locations.present(holders.staying)
    } else {
      holders.staying
    }

    if not would_help(custody.place, staying, recording.rule) { continue }
    if holders.is_empty() or custody.copies.has(recording) { continue }

    // Replacing a spare copy could displace another spare, and so on without end. Any copy that's
    // out of reach may be needed.
    is_within_reach = locations.is_within_reach(holders)
    if is_within_reach
        and not locations.is_moving(holders)
        and not may_lessen_risk(custody.place, holders, recording.rule, locations, unanswered) {
      continue
    }

    fresh = Shortage { copies: staying.size, first_turn: @turn, last_turn: @turn }
    @shortages.grow_to(recording.number + 1, Shortage {})
    edit shortage = @shortages[recording.number]
    if shortage.copies != fresh.copies or shortage.last_turn < @turn - 1 { shortage = fresh }
    shortage.last_turn = @turn
    @in_line.push(recording)

    if not is_within_reach or shortage.requests >= requests_until_overdue {
      @is_waiting_for_holder = true
    }

    if not is_within_reach { continue }

    ahead = drives_ahead(custody.place, staying, recording, locations)
    if @turn - shortage.first_turn >= ahead * turns_for_each_drive_ahead { due.push(recording) }
  }

  due.sorted_by(recording => (locations.holders_of(recording).all().size, recording.number))
}

// The drive is asking for this recording, which `take_turn` has just said is due.
pub fn Fetcher.count_request(edit self, recording: Recording) {
  @shortages[recording.number].requests += 1
}

// It has been asked for so often that its holders are probably unplugged.
pub fn Fetcher.is_overdue(self, recording: Recording) -> Bool {
  @shortages[recording.number].requests >= requests_until_overdue
}
