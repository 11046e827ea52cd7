// Scenarios that are drawn from a seed. Each kind is named for what it makes common.
import random
import ./scenario { Scenario, parse }

// A small studio that's often short of room or buildings. All its cues come before tick 120.
pub fn small_studio(seed: Int) -> Scenario {
  var rng = random.new(seed), text = ""
  drives = rng.between(1, 6)
  for drive in 0..drives {
    text.add("drive d{drive} in b{rng.below(3)} holds {rng.between(30, 150)} GB")
    text.add(" keeps {rng.below(30)} GB free\n")
  }

  for tick in 0..120 by 8 {
    copies = rng.between(1, 3)
    text.add("rule {copies} copies in {rng.between(1, copies)} buildings\n")
    text.add("at {tick} record r{tick} {rng.between(1, 30)} GB on d{rng.below(drives)}\n")
    while rng.below(5) == 0 { text.add("at {tick} free d{rng.below(drives)}\n") }
  }

  parse(text)
}

// A studio whose drives are unplugged one after another, often just as the others hear of a new
// recording on them. Only another recording brings one back. All its cues come before tick 120.
pub fn studio_with_shelving(seed: Int, drives: Int, capacity: Int) -> Scenario {
  var rng = random.new(seed), text = ""
  for drive in 0..drives {
    text.add("drive d{drive} in b{rng.below(3)} holds {capacity} GB\n")
  }

  for tick in 10..120 by 10 {
    (copies, drive) = (rng.between(2, 3), rng.below(drives))
    text.add("rule {copies} copies in {rng.between(1, copies)} buildings\n")
    text.add("at {tick} record r{tick} {rng.between(1, 30)} GB on d{drive}\n")
    if rng.below(3) == 0 { text.add("at {tick + 1} unplug d{drive}\n") }
    for _ in 0..drives / 4 { text.add("at {tick + 1} unplug d{rng.below(drives)}\n") }
  }

  parse(text)
}

// A studio that records on one drive, which wants rid of more than the others can hold. Some of
// those end up on the shelf. All its cues come before tick 120.
pub fn studio_with_one_recorder(seed: Int) -> Scenario {
  var rng = random.new(seed)
  var text = "drive d0 in b0 holds 300 GB keeps {rng.between(200, 300)} GB free\n"
  others = rng.between(2, 4)
  for drive in 1..=others {
    text.add("drive d{drive} in b{rng.between(1, 2)} holds {rng.between(30, 80)} GB\n")
  }

  for tick in 0..120 by 20 {
    copies = rng.between(1, 3)
    text.add("rule {copies} copies in {copies} buildings\n")
    text.add("at {tick} record r{tick} {rng.between(10, 40)} GB on d0\n")
    if rng.below(6) == 0 { text.add("at {tick} unplug d{rng.between(1, others)}\n") }
  }

  parse(text)
}

// A studio whose recordings go to some of its drives while the others are away. Then those come
// back, one or two drives are shelved, and some are freed. All its cues come before tick 120.
pub fn studio_with_latecomers(seed: Int, most_capacity: Int) -> Scenario {
  parse(script_with_latecomers(seed, most_capacity))
}

pub fn script_with_latecomers(seed: Int, most_capacity: Int) -> Text {
  var rng = random.new(seed), text = ""
  drives = rng.between(4, 7)
  for drive in 0..drives {
    capacity = rng.between(most_capacity / 3, most_capacity)
    reserve = if rng.below(4) == 0 { max(capacity - rng.below(60), 0) } else { 0 }
    text.add("drive d{drive} in b{rng.below(3)} holds {capacity} GB keeps {reserve} GB free\n")
  }

  early = rng.between(2, drives)
  for drive in early..drives { text.add("at 0 unplug d{drive}\n") }
  for tick in 0..60 by 10 {
    copies = rng.between(1, 3)
    text.add("rule {copies} copies in {rng.between(1, min(copies, 2))} buildings\n")
    text.add("at {tick} record r{tick} {rng.between(5, 30)} GB on d{rng.below(early)}\n")
  }

  for drive in early..drives { text.add("at 80 plug d{drive}\n") }
  for _ in 0..2 { text.add("at 90 unplug d{rng.below(drives)}\n") }
  for tick in [90, 110] { text.add("at {tick} free d{rng.below(early)}\n") }
  text
}

// A studio whose many drives fill up with spare copies, if its network is slow. Then two of them
// are freed. All its cues come before tick 120.
pub fn studio_with_many_drives(seed: Int) -> Scenario {
  var rng = random.new(seed), text = "drive d0 in b0 holds 3000 GB keeps 2900 GB free\n"
  drives = rng.between(12, 16)
  for drive in 1..drives {
    text.add("drive d{drive} in b{drive % 4} holds {6600 / (drives - 3)} GB\n")
  }

  text.add("rule 3 copies in 2 buildings\n")
  for tick in 0..40 {
    text.add("at {tick} record r{tick} {rng.between(10, 90)} GB on d0\n")
  }

  parse("{text}at 40 free d1\nat 40 free d2")
}

// A studio that loses drives or buildings around the time that others are freed. Each loss is
// written off with this percent chance. All its cues come before tick 120.
pub fn studio_with_losses(seed: Int, most_capacity: Int, write_off_chance: Int) -> Scenario {
  var rng = random.new(seed), text = ""
  buildings =
    List.filled_by(rng.between(4, 8), drive => if drive < 2 { drive } else { rng.below(4) })
  for drive, building in buildings {
    text.add(
      "drive d{drive} in b{building} holds {rng.between(most_capacity / 3, most_capacity)} GB\n"
    )
  }

  var left = List.filled_by(buildings.size, drive => drive), to_write_off = List<Text>()
  for tick in 0..120 by 4 {
    drive = left[rng.below(left.size)]
    match if tick < 24 { 0 } else { rng.below(12) } {
      0 => {
        copies = rng.between(1, 3)
        text.add("rule {copies} copies in {rng.between(1, min(copies, 2))} buildings\n")
        text.add("at {tick} record r{tick} {rng.between(5, 30)} GB on d{drive}\n")
      }
      1 => text.add("at {tick} unplug d{drive}\n")
      2 => text.add("at {tick} plug d{drive}\n")
      3 => text.add("at {tick} free d{drive}\n")
      4 => {
        is_flood = rng.below(3) == 0
        spared = left.filter(other => if is_flood {
          buildings[other] != buildings[drive]
        } else {
          other != drive
        })

        if spared.size < 2 { continue }
        lost = if is_flood { "all in b{buildings[drive]}" } else { "d{drive}" }
        text.add("at {tick} free d{left[rng.below(left.size)]}\n")
        text.add("at {tick + rng.between(1, 3)} lose {lost}\n")
        left = spared
        if rng.below(100) < write_off_chance { to_write_off.push(lost) }
      }
      5..=6 => if to_write_off.last() is some(lost) {
        text.add("at {tick} write off {lost} on d{drive}\n")
      }
      else => {}
    }
  }

  // Whoever was told may have been lost or shelved since, so this drive is told of everything.
  for lost in to_write_off { text.add("at 119 write off {lost} on d{left[0]}\n") }
  parse(text)
}

// A studio whose drives keep being freed and wiped, often before they're empty. One of them may be
// lost and written off. All its cues come before tick 120.
pub fn studio_with_wipes(seed: Int, most_capacity: Int) -> Scenario {
  var rng = random.new(seed), text = ""
  var drives = rng.between(4, 7), freed = List<Int>()
  for drive in 0..drives {
    text.add("drive d{drive} in b{rng.below(3)} holds {rng.between(40, most_capacity)} GB")
    text.add(" keeps {rng.below(20)} GB free\n")
  }

  for tick in 0..120 by 3 {
    drive = rng.below(drives)
    match if tick < 15 { 0 } else { rng.below(12) } {
      0 => {
        copies = rng.between(1, 3)
        text.add("rule {copies} copies in {rng.between(1, min(copies, 2))} buildings\n")
        text.add("at {tick} record r{tick} {rng.between(5, 30)} GB on d{drive}\n")
        freed.retain(other => other != drive)
      }
      1 => text.add("at {tick} unplug d{drive}\n")
      2..=5 => {
        text.add("at {tick} free d{drive}\n")
        freed.push_unique(drive)
      }
      6..=9 if not freed.is_empty() => text.add("at {tick} wipe d{freed.remove(0)}\n")
      else => {}
    }

    if tick == 60 and rng.below(2) == 0 {
      drives -= 1
      text.add("at 60 lose d{drives}\nat 60 write off d{drives} on d0\n")
      freed.retain(other => other != drives)
    }
  }

  parse(text)
}

// A studio with too little room, whose cues come in bursts. So drives come and go in the very tick
// that others are freed or recorded on. Drive 0 is always there, and hears all the news. The last
// burst is at tick 900.
pub fn studio_with_bursts(seed: Int) -> Scenario {
  var rng = random.new(seed), text = "drive d0 in b0 holds 500 GB\n"
  var drives = List.filled_by(rng.between(4, 9), at => at + 1), freed = Set<Int>()
  for drive in drives {
    text.add("drive d{drive} in b{rng.between(1, 2)} holds {30 * rng.between(1, 2)} GB\n")
  }

  for drive in drives[1..] { text.add("at 0 unplug d{drive}\n") }
  for tick in 0..=900 by 100 {
    for number in 0..rng.between(2, 5) {
      drive = drives[rng.below(drives.size)]
      match rng.below(8) {
        0..=1 => {
          target = if rng.below(2) == 0 { 0 } else { drive }
          text.add("at {tick} record r{tick + number} 30 GB on d{target}\n")
          freed.swap_remove(target)
        }
        2..=3 => text.add("at {tick} unplug d{drive}\n")
        4..=5 =>
          text.add("at {tick} {if freed.swap_remove(drive) { "wipe" } else { "plug" }} d{drive}\n")
        else => {
          text.add("at {tick} free d{drive}\n")
          freed.add(drive)
        }
      }
    }
  }

  parse(text)
}

// A studio whose small drives fill up with copies, which become spares when the large one comes
// back. Then one or two drives are recorded on, into their reserves, and some others are shelved.
// All its cues come before tick 300.
pub fn studio_with_reserves(seed: Int) -> Scenario {
  var rng = random.new(seed), text = ""
  (desks, drives) = (rng.between(1, 2), rng.between(5, 8))
  for drive in 0..drives {
    (building, sizes) = if drive < desks {
      (0, "150 GB keeps {10 * rng.between(5, 12)} GB free")
    } else if drive == drives - 1 {
      (1, "500 GB")
    } else {
      (max(rng.below(5) - 2, 0), "{10 * rng.between(2, 6)} GB")
    }

    text.add("drive d{drive} in b{building} holds {sizes}\n")
  }

  text.add("at 0 unplug d{drives - 1}\n")
  for tick in 0..300 by 25 {
    if tick == 100 { text.add("at 100 plug d{drives - 1}\n") }
    copies = rng.choice([1, 2, 2, 2, 2, 3]) else panic("there's a choice")
    drive = rng.below(if tick < 100 { drives - 1 } else { desks })
    text.add("rule {copies} copies in {min(copies, 2)} buildings\n")
    text.add("at {tick} record r{tick} {10 * rng.between(1, 5)} GB on d{drive}\n")
    if rng.below(12) == 0 { text.add("at {tick + 1} unplug d{rng.below(drives - 1)}\n") }
  }

  parse(text)
}
