import ./samples { session }

const every_kind_of_line = """
  # Two drives
  drive desk in studio holds 500 GB keeps 100 GB free
  drive vault in annex holds 900 GB  # up the hill

  at 1 record ska 40 GB on desk
  rule 3 copies in 1 building
  at 1 record dub 50 GB on vault
  at 2 unplug vault
  at 3 plug vault
  at 4 crash desk
  at 5 free desk
  """

test "every kind of line is read, and a rule covers the recordings below it" {
  scenario = parse(every_kind_of_line)
  expect scenario.buildings.keys() == ["studio", "annex"]
  expect scenario.drives.values() == [
    DriveSetup { building: BuildingId(0), sizes: Sizes { capacity: 500, reserve: 100 } },
    DriveSetup { building: BuildingId(1), sizes: Sizes { capacity: 900 } },
  ]
  expect scenario.cues == [
    Cue { tick: 1, drive: 0, action: :record(session(0, 40, copies: 2, buildings: 2)) },
    Cue { tick: 1, drive: 1, action: :record(session(1, 50, copies: 3, buildings: 1)) },
    Cue { tick: 2, drive: 1, action: :unplug },
    Cue { tick: 3, drive: 1, action: :plug },
    Cue { tick: 4, drive: 0, action: :crash },
    Cue { tick: 5, drive: 0, action: :free },
  ]
}

test "a drive may keep all of its room free" {
  scenario = parse("drive desk in studio holds 5 GB keeps 5 GB free")
  expect scenario.drives["desk"].sizes == Sizes { capacity: 5, reserve: 5 }
}

test "one building is never counted as two, however its name is typed" {
  typed = each("Café", "CAFÉ", "Cafe\u{301}", "Café\u{a0}", "Ca\u{200b}fé")
  scenario = parse("""
    drive desk in Café holds 5 GB
    drive bag in Cafe holds 5 GB
    drive rack in {typed} holds 5 GB
    """)
  expect scenario.drives.map((_, setup) => Int(setup.building)) == [0, 1, 0]
  expect scenario.building_name(BuildingId(0)) == "Café"
}

test "a mistake is reported with its line" {
  (line, problem) = each(
    ("erase desk", "expected a line that starts with drive, rule or at"),
    ("write desk", "expected a line that starts with drive, rule or at"),
    ("drive bag holds 5 GB", "expected drive NAME in BUILDING holds N GB [keeps N GB free]"),
    ("drive desk in van holds 5 GB", "there's already a drive called desk"),
    ("drive bag in van holds 0 GB", "a size has to be at least 1 GB"),
    ("drive bag in van holds 5 GB keeps 6 GB free", "a drive can't keep more free than it holds"),
    ("drive b\u{1b}g in van holds 5 GB", "it has a control character"),
    (
      "rule 1 copy in 2 buildings",
      "a rule needs at least 1 building, and a copy for each building",
    ),
    (
      "rule 0 copies in 0 buildings",
      "a rule needs at least 1 building, and a copy for each building",
    ),
    ("at 6 record ska 1 GB on desk", "there's already a recording called ska"),
    ("at 6 record mento", "expected at TICK record TITLE N GB on DRIVE"),
    ("at 6 erase desk", "expected at TICK record|free|wipe|unplug|plug|crash|lose|write off ..."),
    ("at 6 wipe vault", "vault has to be freed before it's wiped"),
    ("at 6 wipe bag", "no drive above is called bag"),
    ("at 4 wipe desk", "tick 4 is earlier than tick 5 above"),
    ("at 6 lose all in", "expected at TICK lose DRIVE|all in BUILDING"),
    ("at 6 lose all in van", "no building above is called van"),
    ("at 4 lose all in annex", "tick 4 is earlier than tick 5 above"),
    ("at 6 write off vault", "expected at TICK write off DRIVE|all in BUILDING on OTHER"),
    ("at 6 write off vault on desk", "no line above has lost vault"),
    ("at 6 write off bag on desk", "no drive above is called bag"),
    ("at 6 write off all in van on desk", "no building above is called van"),
    ("at 6 free bag", "no drive above is called bag"),
    ("at 4 free desk", "tick 4 is earlier than tick 5 above"),
    ("at -1 free desk", "-1 isn't a whole number from 0 to 4294967295"),
    ("at 4294967296 free desk", "4294967296 isn't a whole number from 0 to 4294967295"),
  )
  expect parse("{every_kind_of_line}\n{line}") fails bad and bad == BadLine { number: 12, problem }
}

test "a line with two mistakes is always reported for the same one" {
  (line, problem) = each(
    ("at x erase desk", "x isn't a whole number from 0 to 4294967295"),
    ("at x erase", "expected at TICK record|free|wipe|unplug|plug|crash|lose|write off ..."),
    ("at x record ska 1 GB on desk", "there's already a recording called ska"),
    ("at 4 wipe vault", "tick 4 is earlier than tick 5 above"),
    ("at 4 free bag", "no drive above is called bag"),
    ("at 6 write off vault on bag", "no line above has lost vault"),
  )
  expect parse("{every_kind_of_line}\n{line}") fails bad and bad == BadLine { number: 12, problem }
}

test "any damage is either read or reported" (position: u16, letter: Char) {
  at = Int(position) % every_kind_of_line.size
  _ = parse("{every_kind_of_line[..at]}{letter}{every_kind_of_line[at + 1..]}") catch bad {
    expect bad.number > every_kind_of_line[..at].count("\n")
    return
  }
}

test "a file whose lines end in CR isn't read as one long comment" {
  expect parse(every_kind_of_line.replace("\n", "\r")) fails bad
    and bad == BadLine { number: 1, problem: "lines have to end in LF or CR LF" }
}

test "no line goes unread, whichever of Unicode's line breaks comes before it" {
  lines = every_kind_of_line.lines()
  at = each(1..lines.size)
  line_break = each("\n", "\r\n", "\r", "\u{b}", "\u{c}", "\u{85}", "\u{2028}", "\u{2029}")
  scenario = parse("{lines[..at].join("\n")}{line_break}{lines[at..].join("\n")}") catch bad {
    expect bad.number == at and not line_break.ends_with("\n")
    return
  }

  expect scenario == parse(every_kind_of_line)
}

test "a lost drive can't be used again" {
  line = each(
    "lose",
    "free",
    "wipe",
    "plug",
    "unplug",
    "crash",
    "record mento 1 GB on",
    "write off vault on",
  )
  loss = each("vault", "all in annex")
  expect parse("{every_kind_of_line}\nat 6 lose {loss}\nat 6 {line} vault") fails bad
    and bad == BadLine { number: 13, problem: "vault was lost above" }
}

const three_in_town = """
  drive desk in town holds 5 GB
  drive vault in hill holds 5 GB
  drive rack in town holds 5 GB
  drive all in town holds 5 GB
  """

test "all in a building are lost in the order declared, but for those that already were" {
  scenario = parse("{three_in_town}\nat 1 lose rack\nat 2 lose all in TO\u{200b}WN")
  expect scenario.cues == [
    Cue { tick: 1, drive: 2, action: :lose },
    Cue { tick: 2, drive: 0, action: :lose },
    Cue { tick: 2, drive: 3, action: :lose },
  ]
}

test "a drive may be called all" {
  expect parse("{three_in_town}\nat 1 lose all").cues == [Cue { tick: 1, drive: 3, action: :lose }]
}

test "a building that has no drive left to lose still has its tick, and takes no new drive" {
  emptied = "{three_in_town}\nat 1 lose vault"
  expect parse("{emptied}\ndrive bag in hill holds 5 GB").drives.size == 5

  flooded = "{emptied}\nat 9 lose all in hill"
  expect parse(flooded).cues.size == 1 and parse(flooded).last_tick == 9
  (line, problem) = each(
    ("at 8 free desk", "tick 8 is earlier than tick 9 above"),
    ("drive bag in Hill holds 5 GB", "all in Hill was lost above"),
  )
  expect parse("{flooded}\n{line}") fails bad and bad == BadLine { number: 7, problem }
}

test "all in a building are written off in the order declared, and may be written off again" {
  scenario = parse("""
    {three_in_town}
    at 1 lose rack
    at 2 write off rack on desk
    at 3 lose all in town
    at 4 write off all in Town on vault
    """)
  expect scenario.cues.filter(cue => cue.action is not :lose) == [
    Cue { tick: 2, drive: 0, action: :write_off(2) },
    Cue { tick: 4, drive: 1, action: :write_off(0) },
    Cue { tick: 4, drive: 1, action: :write_off(2) },
    Cue { tick: 4, drive: 1, action: :write_off(3) },
  ]
}

test "a building can't be written off while one of its drives isn't lost" {
  expect parse("{three_in_town}\nat 1 lose desk\nat 2 write off all in town on vault") fails bad
    and bad == BadLine { number: 6, problem: "no line above has lost rack" }
}

test "a freed drive can be wiped, whatever has happened to the others or to its plug" {
  between = each(
    "",
    "at 6 unplug desk\nat 6 plug desk\nat 6 crash desk",
    "at 6 record mento 1 GB on vault",
    "at 6 free vault\nat 6 wipe vault",
    "at 6 lose vault\nat 6 write off vault on desk",
    "at 6 wipe desk\nat 6 free desk",
  )
  expect parse("{every_kind_of_line}\n{between}\nat 7 wipe desk").cues.last()
    == Cue { tick: 7, drive: 0, action: :wipe }
}

test "a freed drive can't be wiped once it's been recorded on, wiped or lost" {
  (between, problem) = each(
    ("record mento 1 GB on desk", "desk has to be freed before it's wiped"),
    ("record mento 501 GB on desk", "desk has to be freed before it's wiped"),
    ("wipe desk", "desk has to be freed before it's wiped"),
    ("lose desk", "desk was lost above"),
  )
  expect parse("{every_kind_of_line}\nat 6 {between}\nat 7 wipe desk") fails bad
    and bad == BadLine { number: 13, problem }
}
