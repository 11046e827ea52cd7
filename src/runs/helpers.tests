// What the tests of whole runs share.
import /src/scenario { Scenario }
import /src/simulation { Entry, Faults, Simulation }

pub const rough = Faults {
  loss: 20,
  repeat: 20,
  delay: 30,
  max_delay: 15,
  crash: 3,
  unplug: 3,
  max_away: 15,
}

// The desk is too small for all that's recorded on it, and the bag gets freed.
pub const roomy = """
  drive desk in studio holds 100 GB keeps 60 GB free
  drive rack in studio holds 400 GB
  drive bag in van holds 400 GB
  drive vault in annex holds 400 GB
  at 0 record one 50 GB on desk
  at 0 record two 40 GB on desk
  at 0 record three 70 GB on bag
  at 200 record four 60 GB on desk
  at 200 free bag
  """

pub fn transfers_after(tick: Int, simulation: Simulation) -> List<Entry> {
  simulation.log.filter(
    entry => entry.tick > tick and entry.event is :fetched(_, _) | :dropped(_, _)
  )
}

pub fn titles_on(name: Str, scenario: Scenario, simulation: Simulation) -> List<Text> {
  id = scenario.drives.position(name) else panic("the scenario has no such drive")
  simulation.network.drives[id].custody.copies.map(held => "{scenario.title(held)}").sorted()
}
