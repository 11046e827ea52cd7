// The answers at the end of a run. They go by what's really on the drives, not by their records.
import ./network { Network, is_safe_to_free, places_holding }
import ./recordings { DriveId, Recording, are_enough }
import ./scenario { Scenario }

spec fn is_short(recording: Recording, network: Network) -> Bool {
  not are_enough(places_holding(network.drives, recording), recording.rule)
}

// The scenario has the recording made by this tick, whether or not a drive took it, and it's short.
pub spec fn is_at_risk(
  recording: Recording,
  scenario: Scenario,
  tick: Int,
  network: Network,
) -> Bool {
  is_short(recording, network)
    and any cue in scenario.cues { cue.tick <= tick and cue.action == :record(recording) }
}

pub spec fn is_all_safe(scenario: Scenario, tick: Int, network: Network) -> Bool {
  every cue in scenario.cues {
    if cue.tick <= tick and cue.action is :record(recording) { not is_short(recording, network) }
  }
}

pub spec fn are_all_freed(network: Network) -> Bool {
  every id, drive in network.drives {
    if drive.is_being_freed { is_safe_to_free(network.drives, network.in_flight, id) }
  }
}

// This goes by the scenario and not by the log, so that it can't miss a recording that never
// reached a drive. The oldest comes first.
pub fn at_risk(scenario: Scenario, tick: Int, network: Network) -> List<Recording> {
  // A recording is listed exactly when it has been made, and is short of copies or buildings.
  claim every recording: Recording {
    result.has(recording) == is_at_risk(recording, scenario, tick, network)
  }

  claim result.is_empty() == is_all_safe(scenario, tick, network)

  var short = List<Recording>()
  for cue in scenario.cues {
    if cue.tick <= tick and cue.action is :record(recording) {
      if not recording.rule.is_met_by(network.copies_of(recording)) { short.push(recording) }
    }
  }

  short
}

// A drive that's empty may still owe other drives the word that releases their pins. That includes
// a pin that's yet to be made, for a request that's late.
pub type Freeing = safe | still_holds(List<Recording>) | pins_remain | request_on_its_way

pub fn freeing(id: DriveId, network: Network) -> Freeing {
  claim (result is :safe) == is_safe_to_free(network.drives, network.in_flight, id)

  copies = network.drives[id].custody.copies
  if not copies.is_empty() {
    return :still_holds(copies.keys().sorted_by(held => held.number))
  }

  is_awaited = network.drives.any(drive => drive.custody.pins.any(pin => pin.drive == id))
  if is_awaited { return :pins_remain }

  is_asking = network.in_flight.any((_, envelope) => {
    envelope.message is :pin_request(drop, _)
      and drop.drive == id
      and not network.drives[envelope.to].is_lost()
  })

  if is_asking { :request_on_its_way } else { :safe }
}

pub fn is_each_safe_to_free(network: Network) -> Bool {
  claim result == are_all_freed(network)

  for id, drive in network.drives {
    if drive.is_being_freed and freeing(id, network) is not :safe { return false }
  }

  true
}
