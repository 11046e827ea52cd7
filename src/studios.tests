// Scenarios that are drawn from a seed. Each kind is named for what it makes common.
import random
import ./scenario { Scenario }
import ./scripts { Loss, Script }

// A rule of up to 3 copies, in up to this many buildings.
fn draw_rule(edit script: Script, edit rng: random.Rng, most_buildings: Int) {
  copies = rng.between(1, 3)
  script.rule(copies, buildings: rng.between(1, min(copies, most_buildings)))
}

// A small studio that's often short of room or buildings. All its cues come before tick 120.
pub fn small_studio(seed: Int) -> Scenario {
  var rng = random.new(seed), script = Script()
  drives = rng.between(1, 6)
  for drive in 0..drives {
    script.drive(
      drive,
      building: rng.below(3),
      capacity: rng.between(30, 150),
      reserve: rng.below(30),
    )
  }

  for tick in 0..120 by 8 {
    draw_rule(edit script, edit rng, most_buildings: 3)
    script.record(tick, gigabytes: rng.between(1, 30), drive: rng.below(drives))
    while rng.below(5) == 0 { script.cue(tick, :free, rng.below(drives)) }
  }

  script.scenario()
}

// A studio whose drives are unplugged one after another, often just as the others hear of a new
// recording on them. Only another recording brings one back. All its cues come before tick 120.
pub fn studio_with_shelving(seed: Int, drives: Int, capacity: Int) -> Scenario {
  var rng = random.new(seed), script = Script()
  for drive in 0..drives { script.drive(drive, rng.below(3), capacity) }

  for tick in 10..120 by 10 {
    (copies, drive) = (rng.between(2, 3), rng.below(drives))
    script.rule(copies, buildings: rng.between(1, copies))
    script.record(tick, rng.between(1, 30), drive)
    if rng.below(3) == 0 { script.cue(tick + 1, :unplug, drive) }
    for _ in 0..drives / 4 { script.cue(tick + 1, :unplug, rng.below(drives)) }
  }

  script.scenario()
}

// A studio that records on one drive, which wants rid of more than the others can hold. Some of
// those end up on the shelf. All its cues come before tick 120.
pub fn studio_with_one_recorder(seed: Int) -> Scenario {
  var rng = random.new(seed), script = Script()
  script.drive(0, building: 0, capacity: 300, reserve: rng.between(200, 300))
  others = rng.between(2, 4)
  for drive in 1..=others {
    script.drive(drive, building: rng.between(1, 2), capacity: rng.between(30, 80))
  }

  for tick in 0..120 by 20 {
    copies = rng.between(1, 3)
    script.rule(copies, buildings: copies)
    script.record(tick, gigabytes: rng.between(10, 40), drive: 0)
    if rng.below(6) == 0 { script.cue(tick, :unplug, rng.between(1, others)) }
  }

  script.scenario()
}

// A studio whose recordings go to some of its drives while the others are away. Then those come
// back, one or two drives are shelved, and some are freed. All its cues come before tick 120.
pub fn studio_with_latecomers(seed: Int, most_capacity: Int) -> Scenario {
  script_with_latecomers(seed, most_capacity).scenario()
}

pub fn script_with_latecomers(seed: Int, most_capacity: Int) -> Script {
  var rng = random.new(seed), script = Script()
  drives = rng.between(4, 7)
  for drive in 0..drives {
    capacity = rng.between(most_capacity / 3, most_capacity)
    reserve = if rng.below(4) == 0 { max(capacity - rng.below(60), 0) } else { 0 }
    script.drive(drive, rng.below(3), capacity, reserve)
  }

  early = rng.between(2, drives)
  for drive in early..drives { script.cue(0, :unplug, drive) }
  for tick in 0..60 by 10 {
    draw_rule(edit script, edit rng, most_buildings: 2)
    script.record(tick, gigabytes: rng.between(5, 30), drive: rng.below(early))
  }

  for drive in early..drives { script.cue(80, :plug, drive) }
  for _ in 0..2 { script.cue(90, :unplug, rng.below(drives)) }
  for tick in [90, 110] { script.cue(tick, :free, rng.below(early)) }
  script
}

// A studio whose many drives fill up with spare copies, if its network is slow. Then two of them
// are freed. All its cues come before tick 120.
pub fn studio_with_many_drives(seed: Int) -> Scenario {
  var rng = random.new(seed), script = Script()
  script.drive(0, building: 0, capacity: 3000, reserve: 2900)
  drives = rng.between(12, 16)
  for drive in 1..drives {
    script.drive(drive, building: drive % 4, capacity: 6600 / (drives - 3))
  }

  script.rule(copies: 3, buildings: 2)
  for tick in 0..40 {
    script.record(tick, gigabytes: rng.between(10, 90), drive: 0)
  }

  for drive in [1, 2] { script.cue(40, :free, drive) }
  script.scenario()
}

// A studio that loses drives or buildings around the time that others are freed. Each loss is
// written off with this percent chance. All its cues come before tick 120.
pub fn studio_with_losses(seed: Int, most_capacity: Int, write_off_chance: Int) -> Scenario {
  var rng = random.new(seed), script = Script()
  buildings =
    List.filled_by(rng.between(4, 8), drive => if drive < 2 { drive } else { rng.below(4) })
  for drive, building in buildings {
    script.drive(drive, building, capacity: rng.between(most_capacity / 3, most_capacity))
  }

  var left = List.filled_by(buildings.size, drive => drive), to_write_off = List<Loss>()
  for tick in 0..120 by 4 {
    drive = left[rng.below(left.size)]
    match if tick < 24 { 0 } else { rng.below(12) } {
      0 => {
        draw_rule(edit script, edit rng, most_buildings: 2)
        script.record(tick, rng.between(5, 30), drive)
      }
      1 => script.cue(tick, :unplug, drive)
      2 => script.cue(tick, :plug, drive)
      3 => script.cue(tick, :free, drive)
      4 => {
        is_flood = rng.below(3) == 0
        spared = left.filter(other => if is_flood {
          buildings[other] != buildings[drive]
        } else {
          other != drive
        })

        if spared.size < 2 { continue }
        loss: Loss = if is_flood { :all_in(buildings[drive]) } else { :drive(drive) }
        script.cue(tick, :free, left[rng.below(left.size)])
        script.lose(tick + rng.between(1, 3), loss)
        left = spared
        if rng.below(100) < write_off_chance { to_write_off.push(loss) }
      }
      5..=6 => if to_write_off.last() is some(loss) { script.write_off(tick, loss, told: drive) }
      else => {}
    }
  }

  // Whoever was told may have been lost or shelved since, so this drive is told of everything.
  for loss in to_write_off { script.write_off(119, loss, told: left[0]) }
  script.scenario()
}

// A studio whose drives keep being freed and wiped, often before they're empty. One of them may be
// lost and written off. All its cues come before tick 120.
pub fn studio_with_wipes(seed: Int, most_capacity: Int) -> Scenario {
  var rng = random.new(seed), script = Script()
  var drives = rng.between(4, 7), freed = List<Int>()
  for drive in 0..drives {
    script.drive(
      drive,
      building: rng.below(3),
      capacity: rng.between(40, most_capacity),
      reserve: rng.below(20),
    )
  }

  for tick in 0..120 by 3 {
    drive = rng.below(drives)
    match if tick < 15 { 0 } else { rng.below(12) } {
      0 => {
        draw_rule(edit script, edit rng, most_buildings: 2)
        script.record(tick, rng.between(5, 30), drive)
        freed.retain(other => other != drive)
      }
      1 => script.cue(tick, :unplug, drive)
      2..=5 => {
        script.cue(tick, :free, drive)
        freed.push_unique(drive)
      }
      6..=9 if not freed.is_empty() => script.cue(tick, :wipe, freed.remove(0))
      else => {}
    }

    if tick == 60 and rng.below(2) == 0 {
      drives -= 1
      script.lose(60, :drive(drives))
      script.write_off(60, :drive(drives), told: 0)
      freed.retain(other => other != drives)
    }
  }

  script.scenario()
}

// A studio with too little room, whose cues come in bursts. So drives come and go in the very tick
// that others are freed or recorded on. Drive 0 is always there, and hears all the news. The last
// burst is at tick 900.
pub fn studio_with_bursts(seed: Int) -> Scenario {
  var rng = random.new(seed), script = Script()
  script.drive(0, building: 0, capacity: 500)
  var drives = List.filled_by(rng.between(4, 9), at => at + 1), freed = Set<Int>()
  for drive in drives {
    script.drive(drive, building: rng.between(1, 2), capacity: 30 * rng.between(1, 2))
  }

  for drive in drives[1..] { script.cue(0, :unplug, drive) }
  for tick in 0..=900 by 100 {
    for number in 0..rng.between(2, 5) {
      drive = drives[rng.below(drives.size)]
      match rng.below(8) {
        0..=1 => {
          target = if rng.below(2) == 0 { 0 } else { drive }
          script.record(tick, gigabytes: 30, drive: target, number: tick + number)
          freed.swap_remove(target)
        }
        2..=3 => script.cue(tick, :unplug, drive)
        4..=5 => script.cue(tick, if freed.swap_remove(drive) { :wipe } else { :plug }, drive)
        else => {
          script.cue(tick, :free, drive)
          freed.add(drive)
        }
      }
    }
  }

  script.scenario()
}

// A studio whose small drives fill up with copies, which become spares when the large one comes
// back. Then one or two drives are recorded on, into their reserves, and some others are shelved.
// All its cues come before tick 300.
pub fn studio_with_reserves(seed: Int) -> Scenario {
  var rng = random.new(seed), script = Script()
  (desks, large) = (rng.between(1, 2), rng.between(4, 7))
  for drive in 0..desks {
    script.drive(drive, building: 0, capacity: 150, reserve: 10 * rng.between(5, 12))
  }

  for drive in desks..large {
    script.drive(drive, building: max(rng.below(5) - 2, 0), capacity: 10 * rng.between(2, 6))
  }

  script.drive(large, building: 1, capacity: 500)
  script.cue(0, :unplug, large)
  for tick in 0..300 by 25 {
    if tick == 100 { script.cue(100, :plug, large) }
    copies = rng.choice([1, 2, 2, 2, 2, 3]) else panic("there's a choice")
    drive = rng.below(if tick < 100 { large } else { desks })
    script.rule(copies, buildings: min(copies, 2))
    script.record(tick, 10 * rng.between(1, 5), drive)
    if rng.below(12) == 0 { script.cue(tick + 1, :unplug, rng.below(large)) }
  }

  script.scenario()
}
