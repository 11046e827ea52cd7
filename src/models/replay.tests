// Replays a run's log on a plain list of who holds what, and checks each entry against the spec.
import /src/recordings { DriveId, Place, Recording }
import /src/scenario { Action, Cue, Scenario }
import /src/simulation { Entry, Simulation }
import ./rules { meets_rule, would_gain_from }

// `since` is none while a drive that was unplugged as it got the copy is still away.
data Held { place: Place, recording: Recording, since: Int? }

// It takes up to two ticks for the others to hear of a copy.
fn Held.is_known_at(self, tick: Int) -> Bool { @since is some(since) and since + 2 <= tick }

fn places_of(recording: Recording, held: [Held]) -> List<Place> {
  held.filter(other => other.recording == recording).map(other => other.place)
}

// What the log has said so far.
data Ledger {
  held: List<Held> = [],
  gone: List<Held> = [],       // These were lost with their drives.
  away: Set<DriveId> = Set(),  // These are unplugged or lost.
  lost: Set<DriveId> = Set(),
  told: Set<(DriveId, DriveId)> = Set(),  // The engineer told the first that the second is lost.
}

fn Ledger.copies_on(self, drive: DriveId) -> List<Recording> {
  @held.filter(other => other.place.drive == drive).map(other => other.recording)
}

fn Ledger.used_on(self, drive: DriveId) -> Int {
  @copies_on(drive).sum(recording => Int(recording.gigabytes))
}

fn Ledger.apply(edit self, entry: Entry, here: Place) {
  match entry.event {
    :unplugged => {
      @away.add(entry.drive)
      for edit other in @held {
        if other.place == here and not other.is_known_at(entry.tick) { other.since = none }
      }
    }
    :plugged_in => {
      @away.swap_remove(entry.drive)
      for edit other in @held {
        if other.place == here and other.since is none { other.since = entry.tick }
      }
    }
    :recorded(recording) | :fetched(recording, _) =>
      @held.push(Held { place: here, recording, since: entry.tick })
    :dropped(recording, _) =>
      @held.retain(other => other.place != here or other.recording != recording)
    :lost(_) => {
      @gone.append(@held.filter(other => other.place == here))
      @held.retain(other => other.place != here)
      @lost.add(entry.drive)
      @away.add(entry.drive)
    }
    :wrote_off(drive) => @told.add((entry.drive, drive))
    else => {}
  }
}

// `check` gets the ledger as it was before each entry, the entry, and the place of its drive.
fn replay(scenario: Scenario, log: [Entry], check: fn(Ledger, Entry, Place)) -> ignorable Ledger {
  var ledger = Ledger {}
  for entry in log {
    here = Place { drive: entry.drive, building: scenario.drives.value_at(entry.drive).building }
    check(ledger, entry, here)
    ledger.apply(entry, here)
  }

  ledger
}

// Each entry was allowed, the drives are as the log left them, and the log has the scenario's cues.
pub fn audit(scenario: Scenario, simulation: Simulation) {
  ledger = replay(scenario, simulation.log, (so_far, entry, here) => {
    so_far.expect_allows(entry, here, scenario.drives.value_at(entry.drive).sizes.capacity)
  })

  for id, drive in simulation.network.drives {
    expect drive.custody.copies == Set.of(ledger.copies_on(id))
    expect simulation.is_plugged_in(id) == not ledger.away.has(id)
    expect drive.is_lost() == ledger.lost.has(id)
    expect drive.custody.written_off.all(other => ledger.told.any(word => word.1 == other))
  }

  expect_cues_were_played(scenario, simulation.log)
}

fn Ledger.expect_allows(self, entry: Entry, here: Place, capacity: Int) {
  // Nothing happens on a drive that's lost. One that's unplugged can only be plugged in or lost.
  expect not @lost.has(entry.drive)
  expect entry.event is :lost(_) or @away.has(entry.drive) == (entry.event is :plugged_in)

  match entry.event {
    :recorded(recording) => expect @used_on(here.drive) + recording.gigabytes <= capacity
    :turned_away(recording) => expect @used_on(here.drive) + recording.gigabytes > capacity
    :fetched(recording, _) => {
      expect not @copies_on(here.drive).has(recording)
      expect @used_on(here.drive) + recording.gigabytes <= capacity
    }
    :dropped(recording, witnesses) => {
      // A witness that has since been lost still counts, unless this drive was told of that.
      unheard = @gone.filter(other => {
        witnesses.has(other.place) and not @told.has((here.drive, other.place.drive))
      })

      left = places_of(recording, @held + unheard).filter(place => place != here)
      expect @copies_on(here.drive).has(recording)
      expect meets_rule(recording, left)
      expect witnesses.all(witness => left.has(witness))
    }
    :wiped => expect @copies_on(here.drive).is_empty()
    :wipe_refused(copies) => {
      expect not copies.is_empty()
      expect Set.of(copies) == Set.of(@copies_on(here.drive))
    }
    :lost(copies) => expect copies == @copies_on(here.drive).size
    else => {}
  }
}

// Each cue that isn't an outage is played once, at its own tick and on its own drive.
fn expect_cues_were_played(scenario: Scenario, log: [Entry]) {
  played = log.filter_map(entry => {
    action: Action? = match entry.event {
      :recorded(recording) | :turned_away(recording) => :record(recording)
      :asked_to_free => :free
      :wiped | :wipe_refused(_) => :wipe
      :lost(_) => :lose
      :wrote_off(drive) => :write_off(drive)
      else => none
    }

    Cue { tick: u32(entry.tick), drive: entry.drive, action: try action }
  })

  expect played == scenario.cues.filter(cue => cue.action is not :unplug | :plug | :crash)
}

// A drive that fetches a recording which already had its copies must still have room for each one
// at risk that it could have fetched instead.
pub fn expect_no_move_takes_needed_room(scenario: Scenario, simulation: Simulation) {
  replay(scenario, simulation.log, (ledger, entry, here) => {
    :fetched(moved, _) = entry.event else return
    known = ledger.held.filter(other => other.is_known_at(entry.tick))
    if not meets_rule(moved, places_of(moved, known)) { return }

    sizes = scenario.drives.value_at(entry.drive).sizes
    room = Int(sizes.capacity) - sizes.reserve - ledger.used_on(entry.drive)
    kept_out = scenario.recordings.values().filter(recording => {
      places = places_of(recording, ledger.held)
      room - moved.gigabytes < recording.gigabytes <= room
        and not places.has(here)
        and places.any(place => not ledger.away.has(place.drive))
        and would_gain_from(here.building, recording, places)
    })

    expect kept_out == []
  })
}
