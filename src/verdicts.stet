// The answers at the end of a run. They go by what's really on the drives, not by their records.
import ./network { Network, places_holding }
import ./recordings { DriveId, Recording, are_enough }
import ./simulation { Entry }

// The recordings that some drive accepted, oldest first.
pub fn archive(log: [Entry]) -> List<Recording> {
  log.filter_map(entry => if entry.event is :recorded(recording) { recording } else { none })
}

pub fn at_risk(recordings: [Recording], network: Network) -> List<Recording> {
  // A recording is listed exactly when it's short of copies or buildings.
  claim every recording in recordings {
    result.has(recording)
      == not are_enough(places_holding(network.drives, recording), recording.rule)
  }

  recordings.filter(recording => not recording.rule.is_met_by(network.copies_of(recording)))
}

// A drive that's empty may still owe other drives the word that releases their pins.
pub type Freeing = safe | still_holds(List<Recording>) | pins_remain

pub fn freeing(id: DriveId, network: Network) -> Freeing {
  // A drive is called safe to free exactly when it has no copy, and no pin waits on it.
  claim (result is :safe)
    == (network.drives[id].custody.copies.is_empty() and every drive in network.drives {
      every pin in drive.custody.pins { pin.drive != id }
    })

  copies = network.drives[id].custody.copies
  if not copies.is_empty() {
    return :still_holds(copies.keys().sorted_by(held => held.number))
  }

  is_awaited = network.drives.any(drive => drive.custody.pins.any(pin => pin.drive == id))
  if is_awaited { :pins_remain } else { :safe }
}
