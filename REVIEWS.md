# Reviews
Bugs 1 to 5 below have since been fixed. The owner has left the other points as built.

## 2027-01-08, at 27a0e94
CALM stands for `--loss 0 --repeat 0 --delay 0 --crash 0 --unplug 0`.

### Tried
- 140,000 drawn scenarios of 3 to 12 drives, with every verb, on calm, default and slow networks. Each
  timeline was replayed on a separate model. None had an unsafe drop, an overfull drive, a wipe that
  erased a copy, a wrong exit code, a panic or endless transfers.
- Unplugging a drive just after its own drop or wipe, which shows the bugs below.
- 800 runs of up to 31 crowded drives, which all came to rest, and two drives freed at once with
  `--max-delay 1000`, which both emptied.
- 3,000 recordings on 16 drives that were roomy, too small, lossy or slow. The longest run took 14 seconds.
- An empty file, a byte order mark, bad UTF-8, emoji, `#` in names, a folder, and bad `wipe` lines.

### Bug 1: a lost copy is never replaced, if a drive was unplugged just after it dropped a spare
    drive rack in orange-street holds 60 GB
    drive bag in orange-street holds 100 GB
    drive vault in stony-hill holds 500 GB
    drive shuttle in portmore holds 500 GB
    at 0 unplug vault
    at 0 unplug shuttle
    at 0 record dub 60 GB on rack
    at 50 plug vault
    at 100 record horns 100 GB on vault
    at 102 unplug bag
    at 200 plug shuttle
    at 300 lose rack
    at 310 write off rack on vault

**Right answer,** with CALM: the shuttle fetches dub from the vault, and the run exits with 0. Both are
plugged in, and the shuttle has 400 GB free. NOTES.md says "With no faults and enough room, 200 ticks
after a write-off are enough to replace the lost copies, however many drives are on the shelf."

**What it did:** the bag drops dub at tick 101, and nothing fetches dub after the write-off, even with
`--until 100000`. It exits with 1: `dub  has 1 copy in 1 building (vault)`. Add `at 5000 lose vault`, and
dub `was lost, and is on no drive`.

That happens on 74 of seeds 1 to 100, and on none if the bag is unplugged at 103. With the default faults
and `--until 3000`, it happens on 28 for tick 103, and still on 3 for tick 110. With `at 102 free bag`
before the unplugging, the bag is called SAFE TO FREE and dub still isn't replaced, against rule 7.

### Bug 2: a move takes the last room from a recording at risk, once a freed drive is taken away
    drive rack in orange-street holds 500 GB
    drive shuttle in stony-hill holds 60 GB
    drive vault in stony-hill holds 60 GB
    drive bag in portmore holds 60 GB
    drive old in portmore holds 60 GB
    at 0 free bag
    at 0 free vault
    at 0 record horns 60 GB on old
    at 0 record dub 60 GB on shuttle
    at 50 wipe vault
    at 50 free shuttle
    at 53 unplug shuttle
    at 300 lose vault
    at 310 write off vault on rack
    at 400 free old
    at 500 wipe bag

With CALM and `--until 52`, the shuttle is SAFE TO FREE and the run exits with 0. So by rule 7 it can be
taken away for good at 53.

**Right answer,** with CALM: the bag fetches dub, which is down to one copy, and the run exits with 4,
since old can't be freed. NOTES.md says "A recording at risk comes before one that's only being moved",
and "a move never takes its room". The program does that if the shuttle is unplugged at 54.

**What it did:** the bag fetches horns, which had both its copies, and old is called SAFE TO FREE. It
exits with 1, and dub still has one copy with `--until 100000`.

### For the owner to decide
These were all seen, and README.md or NOTES.md allows each, but they could hurt a user.
- **A refused wipe can exit with 0.** With `at 50 free a` and `at 50 wipe a` on a drive that holds a copy,
  the drive empties at 51 and never goes back in service. A script can't tell from the exit code.
- **A row can say `LOST, written off` when no drive in use has heard that.** If the drive that was told is
  unplugged or lost in the same tick, nothing is replaced. The recordings are listed at risk, but nothing
  tells the engineer to say it again.
- **Room is kept without end for a recording that no drive can reach.** If its only copy is on the shelf,
  another drive stays NOT safe to free, though a plugged-in drive has room for that one's last copy.
- **Shelved drives delay a new recording's second copy.** With 60 roomy ones and no faults, the only other
  drive that was plugged in took 109 to 259 ticks, which can be more than a run's usual 200.
- **Punctuation that looks alike makes two buildings.** `king's` and `king’s` meet a rule of 2 buildings,
  and the run exits with 0. So does `stony-hill` typed with a plain and a non-breaking hyphen.
- **`#` starts a comment inside a word.** `at 0 free a#2` frees the drive `a`.

Neither page says that **a drive is there from tick 0, wherever it's declared.** One declared below
`at 500 lose ...`, as a replacement would be, fetched a copy at tick 1 and so saved the recording.

## 2027-01-08, again, at 4b87abc
The code hasn't changed, so bugs 1 and 2 are still open, and the numbers go on from there.

### Tried
- Whether room that's there gets used. 222,500 drawn scenarios had full drives, spare copies, reserves,
  mixed rules and shelved drives, and 8,500 of them had faults. Each ending was searched for a fetch,
  drop or move that was still possible, but for runs that left a pin or looked like bugs 1 and 2. That
  showed bug 4. The few other cases were a write-off that no drive in use had heard, or a move that
  waited while recordings were at risk. None had a panic or endless transfers.
- What a drive does in its first ticks after it's plugged in or wiped, which shows bug 3.
- 1,000 to 3,000 recordings on 3 to 150 drives, with full drives, thousands of pins left waiting, a
  flood, or the only copies on the shelf. The last shows bug 5, and the others took 18 seconds at most.
- The example cut short at each byte, given twice, as UTF-16, with CR LF, through a link and through a
  pipe. A report as the scenario, options at their limits, and 16 pairs of building names.

### Bug 3: a drive that's just back gives its room to a move, and a recording stays at risk
    drive rack in orange-street holds 500 GB
    drive old in stony-hill holds 60 GB
    drive bag in stony-hill holds 60 GB
    drive shelf1 in portmore holds 60 GB
    drive shelf2 in portmore holds 60 GB
    drive shelf3 in portmore holds 60 GB
    at 0 unplug shelf1
    at 0 unplug shelf2
    at 0 unplug shelf3
    at 0 unplug bag
    at 0 record horns 60 GB on old
    at 50 record dub 60 GB on rack
    at 500 plug bag
    at 500 free old

**Right answer,** with CALM: the bag fetches dub, and the run exits with 4, since old can't be freed. Dub
has had one copy for 450 ticks, and its holder is plugged in. NOTES.md says "A recording at risk comes
before one that's only being moved", and "a move never takes its room". The program does that if old is
freed at 520.

**What it did:** the bag fetches horns, which had both its copies, and old is called SAFE TO FREE. It exits
with 1, and dub still has one copy with `--until 100000`. Add `at 5000 lose rack`, and dub `was lost, and
is on no drive`.

That happens on 84 of seeds 1 to 100, and on 92 if the bag is freed at 0 and wiped at 500 instead. Without
the shelf drives it happens on 2, or on 15 with the default faults. Unlike in bug 2, no drive is unplugged
after a drop.

### Bug 4: a drive never gets its reserve back, though a spare copy could make way, and turns a session away
    drive console in town holds 100 GB keeps 30 GB free
    drive vault in hill holds 500 GB
    drive rack in town holds 30 GB
    drive bag in town holds 30 GB
    at 0 unplug console
    at 0 unplug vault
    at 0 record ska 30 GB on rack
    at 50 plug vault
    at 100 record dub 50 GB on console
    at 150 record horns 30 GB on console
    at 1000 record drums 30 GB on console

**Right answer,** with CALM: the bag or the rack drops its spare copy of ska and takes horns. The console
then has room for drums, and the run exits with 0. Every drive is plugged in from tick 100. NOTES.md says
"A spare copy stays until its room is wanted: for the reserve, ...", and that a drive that's into its
reserve "has others replace the copies that it wants rid of". The program makes just those moves if horns
is recorded at 100 and dub at 150.

**What it did:** nothing moves after tick 151, on all of seeds 1 to 100. The console stays at 80 of 100 GB,
and the run exits with 1: `drums  was turned away, and is on no drive`. Without the last line, the console
is still into its reserve with `--until 100000`.

### Bug 5: a run takes minutes while the surviving copies are on the shelf
    awk -v n=40 'BEGIN {
      for (d = 0; d < n; d++) print "drive d" d " in b" d % 4 " holds 200000 GB"
      for (d = 2; d < n; d++) print "at 0 unplug d" d
      for (s = 0; s < 3000; s++) print "at 0 record s" s " 50 GB on d0"
      for (d = 2; d < n; d++) print "at 100 plug d" d
      print "at 200 unplug d1\nat 200 lose d0\nat 200 write off d0 on d2\nat 2800 plug d1"
    }'

**Right answer:** a report in seconds. README.md says that "3,000 recordings on 16 drives over 3,000 ticks
take about 4 seconds", and nothing can be fetched from tick 200 to 2800. Without `at 200 unplug d1`, CALM
takes 1.5 seconds for `n=16`, and 3.8 for `n=40`.

**What it did:** with CALM, `n=16` took 57 seconds. `n=40` took 259, and sent 285 million messages. With
the default faults, `n=16` took 53. Each run exits with 0.

### For the owner to decide
- **When the only holder comes back, every drive that was waiting takes a copy.** In bug 5, 39 drives
  end up with all 3,000 recordings, whose rule is 2 copies. Spares don't make way for a new session, so in
  a like run of five small drives, one was then turned away from a drive that held only such a spare.
- **Second copies in the wrong building can block each other for good.** Take two 60 GB drives in each of
  two buildings, and record 60 GB in each building while the other is unplugged. Each session gets both
  its copies at home, and stays at risk with all four plugged in. README.md rules out reshuffling, but
  here the drives chose that layout themselves.
- **Turkish capitals make two buildings.** `İzmir` and `izmir` meet a rule of 2 buildings, and the run exits
  with 0, though README.md says that names that differ only in case are the same.
