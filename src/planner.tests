import ./locations { Contents }
import ./samples { hearsay, holding, place_of, session }

// What drive 0 has heard of the others, which are each in a building of their own.
fn heard_of(others: [Contents]) -> Locations {
  hearsay(place_of(0, 0), List.filled_by(others.size, at => (place_of(at + 1, at + 1), others[at])))
}

fn first_plan(copies: [Recording], limit: Int, others: [Contents]) -> Plan {
  var planner = Planner()
  planner.take_turn(holding(place_of(0, 0), copies), heard_of(others), limit)
}

test "a spare copy stays until its room is needed" {
  tune = session(0)
  others = [Contents { staying: [tune] }, Contents { staying: [tune] }]
  expect first_plan([tune], 10, others) == Plan {}
  expect first_plan([tune], 9, others) == Plan { drops: [tune], leaving: [tune] }
}

test "a drive sheds spare copies, then those that fit elsewhere, then the rest" {
  (large, small, spare) = (session(0, gigabytes: 50), session(1), session(2))
  others = List.filled(2, Contents { staying: [spare], room: 10 })
  copies = [large, small, spare]
  expect first_plan(copies, 60, others) == Plan { drops: [spare], leaving: [spare] }
  expect first_plan(copies, 50, others) == Plan { drops: [spare], leaving: [spare, small] }
  expect first_plan(copies, 0, others) == Plan { drops: [spare], leaving: [spare, small, large] }
}

test "spare copies make way for a recording that's short, but only if it would then fit" {
  (spare, needy) = (session(0), session(1, gigabytes: 20))
  others = [Contents { staying: [spare, needy] }, Contents { staying: [spare] }]
  expect first_plan([spare], 30, others) == Plan { fetches: [needy] }
  expect first_plan([spare], 20, others) == Plan { drops: [spare] }
  expect first_plan([spare], 19, others) == Plan {}
}

test "a drop that keeps being refused is tried less often" {
  tune = session(0)
  custody = holding(place_of(0, 0), [tune])
  locations = heard_of(List.filled(2, Contents { staying: [tune] }))
  var planner = Planner(), tried = List<Int>()
  for turn in 0..100 {
    if planner.take_turn(custody, locations, 0).drops == [tune] { tried.push(turn) }
  }

  expect tried == [0, 8, 24, 56, 88]
}
