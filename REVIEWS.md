# Reviews

## 2027-01-08, at 27a0e94
CALM stands for `--loss 0 --repeat 0 --delay 0 --crash 0 --unplug 0`.

### Tried
- 140,000 drawn scenarios of 3 to 12 drives, with every verb, on calm, default and slow networks. Each
  timeline was replayed on a separate model. None had an unsafe drop, an overfull drive, a wipe that
  erased a copy, a wrong exit code, a panic or endless transfers.
- Unplugging a drive just after its own drop or wipe, which shows the bugs below.
- 800 runs of up to 31 crowded drives, which all came to rest, and two drives freed at once with
  `--max-delay 1000`, which both emptied.
- 3,000 recordings on 16 drives that were roomy, too small, lossy or slow. The longest run took 14 seconds.
- An empty file, a byte order mark, bad UTF-8, emoji, `#` in names, a folder, and bad `wipe` lines.

### Bug 1: a lost copy is never replaced, if a drive was unplugged just after it dropped a spare
    drive rack in orange-street holds 60 GB
    drive bag in orange-street holds 100 GB
    drive vault in stony-hill holds 500 GB
    drive shuttle in portmore holds 500 GB
    at 0 unplug vault
    at 0 unplug shuttle
    at 0 record dub 60 GB on rack
    at 50 plug vault
    at 100 record horns 100 GB on vault
    at 102 unplug bag
    at 200 plug shuttle
    at 300 lose rack
    at 310 write off rack on vault

**Right answer,** with CALM: the shuttle fetches dub from the vault, and the run exits with 0. Both are
plugged in, and the shuttle has 400 GB free. NOTES.md says "With no faults and enough room, 200 ticks
after a write-off are enough to replace the lost copies, however many drives are on the shelf."

**What it did:** the bag drops dub at tick 101, and nothing fetches dub after the write-off, even with
`--until 100000`. It exits with 1: `dub  has 1 copy in 1 building (vault)`. Add `at 5000 lose vault`, and
dub `was lost, and is on no drive`.

That happens on 74 of seeds 1 to 100, and on none if the bag is unplugged at 103. With the default faults
and `--until 3000`, it happens on 28 for tick 103, and still on 3 for tick 110. With `at 102 free bag`
before the unplugging, the bag is called SAFE TO FREE and dub still isn't replaced, against rule 7.

### Bug 2: a move takes the last room from a recording at risk, once a freed drive is taken away
    drive rack in orange-street holds 500 GB
    drive shuttle in stony-hill holds 60 GB
    drive vault in stony-hill holds 60 GB
    drive bag in portmore holds 60 GB
    drive old in portmore holds 60 GB
    at 0 free bag
    at 0 free vault
    at 0 record horns 60 GB on old
    at 0 record dub 60 GB on shuttle
    at 50 wipe vault
    at 50 free shuttle
    at 53 unplug shuttle
    at 300 lose vault
    at 310 write off vault on rack
    at 400 free old
    at 500 wipe bag

With CALM and `--until 52`, the shuttle is SAFE TO FREE and the run exits with 0. So by rule 7 it can be
taken away for good at 53.

**Right answer,** with CALM: the bag fetches dub, which is down to one copy, and the run exits with 4,
since old can't be freed. NOTES.md says "A recording at risk comes before one that's only being moved",
and "a move never takes its room". The program does that if the shuttle is unplugged at 54.

**What it did:** the bag fetches horns, which had both its copies, and old is called SAFE TO FREE. It
exits with 1, and dub still has one copy with `--until 100000`.

### For the owner to decide
These were all seen, and README.md or NOTES.md allows each, but they could hurt a user.
- **A refused wipe can exit with 0.** With `at 50 free a` and `at 50 wipe a` on a drive that holds a copy,
  the drive empties at 51 and never goes back in service. A script can't tell from the exit code.
- **A row can say `LOST, written off` when no drive in use has heard that.** If the drive that was told is
  unplugged or lost in the same tick, nothing is replaced. The recordings are listed at risk, but nothing
  tells the engineer to say it again.
- **Room is kept without end for a recording that no drive can reach.** If its only copy is on the shelf,
  another drive stays NOT safe to free, though a plugged-in drive has room for that one's last copy.
- **Shelved drives delay a new recording's second copy.** With 60 roomy ones and no faults, the only other
  drive that was plugged in took 109 to 259 ticks, which can be more than a run's usual 200.
- **Punctuation that looks alike makes two buildings.** `king's` and `king’s` meet a rule of 2 buildings,
  and the run exits with 0. So does `stony-hill` typed with a plain and a non-breaking hyphen.
- **`#` starts a comment inside a word.** `at 0 free a#2` frees the drive `a`.

Neither page says that **a drive is there from tick 0, wherever it's declared.** One declared below
`at 500 lose ...`, as a replacement would be, fetched a copy at tick 1 and so saved the recording.
