// The models' own reading of a recording's rule. They call none of the code that they check, so
// that they share no mistake with it.
import /src/recordings { BuildingId, Place, Recording }

fn buildings_of(places: [Place]) -> Set<BuildingId> { Set.of(places.map(place => place.building)) }

pub fn meets_rule(recording: Recording, places: [Place]) -> Bool {
  places.size >= recording.rule.copies and buildings_of(places).size >= recording.rule.buildings
}

pub fn would_gain_from(building: BuildingId, recording: Recording, places: [Place]) -> Bool {
  buildings = buildings_of(places)
  places.size < recording.rule.copies
    or (buildings.size < recording.rule.buildings and not buildings.has(building))
}
