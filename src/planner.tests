import random
import ./locations { Contents }
import ./messages { Drop, Outbox }
import ./prospects { Prospects }
import ./room { OthersRoom }
import ./samples { hearsay, holding, place_of, session, with_absent }

// What drive 0 has heard of the others, which are each in a building of their own.
fn heard_of(others: [Contents]) -> Locations {
  hearsay(place_of(0, 0), List.filled_by(others.size, at => (place_of(at + 1, at + 1), others[at])))
}

fn first_plan(copies: [Recording], limit: Int, others: [Contents], absent: [Size] = []) -> Plan {
  var planner = Planner()
  planner.take_turn(holding(place_of(0, 0), copies), with_absent(absent, heard_of(others)), limit)
}

test "a spare copy stays until its room is needed" {
  tune = session(0)
  others = [Contents { staying: [tune] }, Contents { staying: [tune] }]
  expect first_plan([tune], 10, others) == Plan {}
  expect first_plan([tune], 9, others) == Plan { drops: [tune], leaving: [tune] }
}

test "a drive sheds spare copies, then those that fit elsewhere, then the rest" {
  (large, small, spare) = (session(0, gigabytes: 50), session(1), session(2))
  others = List.filled(2, Contents { staying: [spare], room: 10 })
  copies = [large, small, spare]
  expect first_plan(copies, 60, others) == Plan { drops: [spare], leaving: [spare] }
  expect first_plan(copies, 50, others) == Plan { drops: [spare], leaving: [spare, small] }
  expect first_plan(copies, 0, others) == Plan { drops: [spare], leaving: [spare, small, large] }
}

test "whatever their ages, a copy that another drive wants rid of goes after all that can move" (
  seed: Int,
) {
  var rng = random.new(seed), copies = List.filled_by(3, number => session(number))
  rng.shuffle(edit copies)
  (spare, movable, contested) = (copies[0], copies[1], copies[2])
  others = [
    Contents { staying: copies },
    Contents { staying: [spare], leaving: [contested] },
    Contents { room: rng.between(10, 100) },
  ]
  limit = rng.below(30)
  expect first_plan(copies, limit, others).leaving == [spare, movable, contested][..3 - limit / 10]
}

test "spare copies make way for a recording that's short, but only if it would then fit" {
  (spare, needy) = (session(0), session(1, gigabytes: 20))
  others = [Contents { staying: [spare, needy] }, Contents { staying: [spare] }]
  expect first_plan([spare], 30, others) == Plan { fetches: [needy] }
  expect first_plan([spare], 20, others) == Plan { drops: [spare] }
  expect first_plan([spare], 19, others) == Plan {}
}

test "a drive that's exactly at its limit makes room, and its oldest spare copy goes first" {
  (older, newer, needy) = (session(0), session(1), session(2))
  others = [Contents { staying: [older, newer, needy] }, Contents { staying: [older, newer] }]
  expect first_plan(each([older, newer], [newer, older]), 20, others) == Plan { drops: [older] }
}

test "two fetches don't count on the same room" {
  (spare, first, second) = (session(0), session(1), session(2))
  others = [Contents { staying: [spare, first, second] }, Contents { staying: [spare] }]
  expect first_plan([spare], 20, others) == Plan { fetches: [first], drops: [spare] }
}

test "a copy that stands in for a leaving one makes way for one at risk, and for nothing less" {
  (stand_in, next) = (session(0), session(1))
  leaver = Contents { leaving: [stand_in, next] }
  expect first_plan([stand_in], 10, [leaver, Contents { staying: [stand_in] }])
    == Plan { drops: [stand_in] }
  expect first_plan([stand_in], 10, [leaver, Contents { staying: [stand_in, next] }]) == Plan {}
}

test "a replacement gets the room that's left, and a spare copy makes way for it" {
  (spare, moving, needy) = (session(0), session(1), session(2))
  others = [
    Contents { staying: [spare, moving, needy] },
    Contents { staying: [spare], leaving: [moving] },
  ]
  expect first_plan([spare], 20, others) == Plan { fetches: [needy], drops: [spare] }
  expect first_plan([], 19, others) == Plan { fetches: [needy] }
}

test "a replacement leaves the room that one at risk will need after a refused drop" {
  (spare, moving, needy) = (session(0), session(1), session(2, gigabytes: 25))
  custody = holding(place_of(0, 0), [spare])
  others = [
    Contents { staying: [spare, moving, needy] },
    Contents { staying: [spare], leaving: [moving] },
  ]
  var planner = Planner()
  expect planner.take_turn(custody, heard_of(others), 25) == Plan { drops: [spare] }
  expect planner.take_turn(custody, heard_of(others), 25) == Plan {}

  // No room is kept for a recording that could never fit.
  expect first_plan([spare], 24, others) == Plan { fetches: [moving] }
}

test "a replacement leaves room for one at risk, even while other drives are ahead in line" {
  (moving, needy) = (session(0, gigabytes: 20), session(each(1..10)))
  others = [
    Contents { staying: [moving, needy] },
    Contents { leaving: [moving] },
    Contents { room: 10 },
    Contents { room: 10 },
  ]
  expect not first_plan([], 29, others).fetches.has(moving)
  expect first_plan([], 30, others).fetches.has(moving)
}

test "room is kept for a copy through 32 requests, and is then offered to the next as well" {
  (first, second) = (session(0), session(1))
  locations = heard_of([Contents { staying: [first, second] }])
  var planner = Planner()
  fetches =
    List.filled_by(33, _ => planner.take_turn(holding(place_of(0, 0), []), locations, 10).fetches)
  expect fetches[..32].all(asked => asked == [first])
  expect fetches[32] == [first, second]
}

test "a drop that's under way is kept to, and no second copy is dropped in its place" {
  (older, newer) = (session(0), session(1))
  var custody = holding(place_of(0, 0), [older, newer]), out = Outbox {}, planner = Planner()
  custody.propose_drop(newer, [1, 2], [], edit out)
  locations = heard_of(List.filled(2, Contents { staying: [older, newer] }))
  expect planner.take_turn(custody, locations, 10) == Plan { drops: [newer], leaving: [newer] }
}

test "a copy that was dropped and has come back starts without a rest" {
  tune = session(0)
  locations = heard_of(List.filled(2, Contents { staying: [tune] }))
  var planner = Planner()
  drops = [1, 0, 1].map(count => {
    planner.take_turn(holding(place_of(0, 0), List.filled(count, tune)), locations, 0).drops.size
  })

  expect drops == [1, 0, 1]
}

test "a drop that keeps being refused is tried less often" {
  tune = session(0)
  custody = holding(place_of(0, 0), [tune])
  locations = heard_of(List.filled(2, Contents { staying: [tune] }))
  var planner = Planner(), tried = List<Int>()
  for turn in 0..100 {
    if planner.take_turn(custody, locations, 0).drops == [tune] { tried.push(turn) }
  }

  expect tried == [0, 8, 24, 56, 88]
}

test "a drop that needs an absent drive's pin isn't tried, whatever the room is wanted for" {
  (spare, needy) = (session(0), session(1))
  others = [Contents { staying: [spare, needy] }, Contents { staying: [spare] }]
  expect first_plan([spare], 0, others, absent: [2]) == Plan { leaving: [spare] }
  expect first_plan([spare], 10, others, absent: [2]) == Plan {}
}

test "a copy that needs an absent drive's room goes after one that doesn't, and before the rest" {
  (stuck, large, small) = (session(0, copies: 9), session(1, gigabytes: 20), session(2))
  copies = [stuck, large, small]
  others = [Contents { staying: copies }, Contents { room: 20 }, Contents { room: 10 }]
  expect first_plan(copies, 0, others).leaving == [large, small, stuck]
  expect first_plan(copies, 0, others, absent: [2]).leaving == [small, large, stuck]
}

test "a copy that's pinned for an absent drive is passed over" {
  (older, newer) = (session(0), session(1))
  var custody = holding(place_of(0, 0), [older, newer]), out = Outbox {}, planner = Planner()
  custody.on_pin_request(Drop { drive: 3, number: 0, recording: older }, edit out)
  locations = with_absent([3], heard_of(List.filled(2, Contents { staying: [older, newer] })))
  expect planner.take_turn(custody, locations, 10) == Plan { drops: [newer], leaving: [newer] }
}

test "a drive asks to do without an absent holder only if those present could then let it drop" {
  (tune, spare) = (session(0), session(1, copies: 1, buildings: 1))
  (taker, helps) = each(
    (Contents { room: 10 }, true),
    (Contents { room: 9 }, false),
    (Contents { staying: [spare] }, true),
    (Contents { staying: [session(2)] }, false),
  )
  others = [Contents { staying: [tune], room: 99 }, Contents { staying: [tune, spare] }, taker]
  expect first_plan([tune], 0, others, absent: [1]).stranded.has(tune) == helps
  expect first_plan([tune], 10, others, absent: [1]) == Plan {}
  expect first_plan([tune], 0, others) == Plan { drops: [tune], leaving: [tune] }
}

test "a drive in its reserve counts on room that only its own copy makes spare" {
  (dub, ska) = (session(0, copies: 1, buildings: 1), session(1, copies: 1, buildings: 1))
  others = [Contents { staying: [ska] }, Contents { staying: [dub] }]
  locations = with_absent([1], heard_of(others))
  custody = holding(place_of(0, 0), [dub, ska])
  room = OthersRoom.with_spares(locations, kept: custody.copies)
  expect Prospects(custody, locations, Rests()).stranded_among([dub, ska], room) == Set.of([ska])
  expect first_plan([dub, ska], 0, others, absent: [1]).stranded.is_empty()
}

test "an extra copy is a spare once the absent drive is back, and not before" {
  (extra, moving) = (session(0), session(1))
  others = [
    Contents { staying: [extra] },
    Contents { staying: [extra, moving] },
    Contents { leaving: [moving] },
  ]
  expect first_plan([extra], 10, others, absent: [1]) == Plan {}
  expect first_plan([extra], 10, others) == Plan { drops: [extra] }
}

test "a recording whose leaving copy may be gone comes after one at risk, and before a move" {
  (moving, doubtful, needy) = (session(0), session(1), session(2))
  others = [
    Contents { staying: [moving, doubtful, needy] },
    Contents { leaving: [moving] },
    Contents { leaving: [doubtful], is_making_room: each(false, true) },
  ]
  expect first_plan([], 10, others, absent: [3]).fetches == [needy]
  expect first_plan([], 20, others, absent: [3]).fetches == [needy, doubtful]
  expect first_plan([], 20, others).fetches == [needy, moving]

  var planner = Planner()
  plan = planner.take_turn(holding(place_of(0, 0), []), heard_of(others), 20, Set.of([3]))
  expect plan.fetches == [needy, doubtful]
}

test "a move waits for a doubtful recording whose turn hasn't come, but not for one out of reach" {
  (moving, doubtful) = (session(0, gigabytes: 20), session(each(1..10)))
  others = [
    Contents { staying: [moving] },
    Contents { leaving: [moving] },
    Contents { staying: [doubtful] },
    Contents { leaving: [doubtful] },
    Contents { room: 10 },
  ]
  expect not first_plan([], 20, others, absent: [4]).fetches.has(moving)
  expect first_plan([], 20, others, absent: [3, 4]).fetches.has(moving)
}

test "a drive in its reserve offers a copy that another could take, and none that can't go" {
  (large, small, spare) =
    (session(0, gigabytes: 20), session(1), session(2, copies: 1, buildings: 1))
  vault = Contents { staying: [large, small, spare] }
  (taker, offered): (Contents, List<Recording>) = each(
    (Contents { staying: [spare] }, [small]),
    (Contents { leaving: [spare], is_making_room: true }, [small]),
    (Contents { leaving: [spare] }, []),
    (Contents { staying: [spare], pinned: Set.of([spare]) }, []),
  )
  expect first_plan([large, small], 5, [vault, taker]).leaving == offered
}

test "a drive in its reserve doesn't count on room that's kept for a recording at risk" {
  (large, small) = (session(0, gigabytes: 20), session(1))
  (needy, offered) = each((session(2), small), (session(2, gigabytes: 21), large))
  others = [Contents { staying: [large, small, needy] }, Contents { room: 20 }]
  expect first_plan([large, small], 20, others).leaving == [offered]
}

// Each of the two could go to a drive that has the other, if that were a spare.
test "a drive in its reserve doesn't offer two copies that would wait for each other" {
  (dub, ska) = (session(0), session(1))
  locations = hearsay(place_of(0, 0), [
    (place_of(1, 1), Contents { staying: [dub] }),
    (place_of(2, 1), Contents { staying: [dub] }),
    (place_of(3, 2), Contents { staying: [ska] }),
    (place_of(4, 2), Contents { staying: [ska] }),
  ])
  var planner = Planner()
  expect planner.take_turn(holding(place_of(0, 0), [dub, ska]), locations, 1).leaving == [dub]
}
