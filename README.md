# Safe to Free This Drive

This program tells you whether a studio's drive could be emptied and taken away without leaving any
recording short of copies. You describe the drives, and what happens to them, in a *scenario*. The
program plays that out under crashes and unreliable messages, and prints a report. It touches no real
drive.

## A first run
This scenario is examples/shuttle.txt. A session called dub needs two copies in two buildings. The
engineer asks for the shuttle to be freed while the vault is still unplugged. Time is counted in *ticks*.

```scenario
drive rack    in town holds 500 GB
drive shuttle in hill holds 100 GB
drive vault   in hill holds 500 GB
rule 2 copies in 2 buildings
at 0  unplug vault
at 0  record dub 60 GB on shuttle
at 50 free shuttle
at 80 plug vault
```

These commands build the program and run it:

```sh
stet build -o tmp/safe-to-free
tmp/safe-to-free examples/shuttle.txt
```

It prints this report, and exits with 0:

```report
Timeline
    0  shuttle  recorded     dub, 60 GB
   23  rack     fetched      dub from shuttle
   50  shuttle  to be freed
  112  vault    fetched      dub from rack
  116  shuttle  dropped      dub, pinned on rack, vault

Faults
  drives    11 crashes, 13 unpluggings
  messages  816 sent, 88 lost, 36 repeated, 138 delayed, 190 missed while unplugged

Drives
  rack     town  60 of 500 GB  1 recording, unplugged
  shuttle  hill   0 of 100 GB  0 recordings, SAFE TO FREE
  vault    hill  60 of 500 GB  1 recording

Recordings at risk
  none
```

The drives trade records of who holds what, and fetch whatever is short of copies. A drive drops its
own copy only once enough others have freshly confirmed theirs and *pinned* them, which is a promise to
keep them until that drop is settled. So the shuttle kept dub until the vault was back and had a copy.

The crashes, the lost messages and the other unpluggings are random faults, and the same seed gives the
same run. `--help` lists the faults and their default rates. A run stops 200 ticks after the scenario's
last, or at the tick that `--until` gives, and the report shows the drives and the risks as they are
then. This command runs a larger studio on a worse network:

```sh
tmp/safe-to-free examples/kingston.txt --seed 7 --loss 60 --crash 10 --verbose
```

| Exit code | Meaning |
|-|-|
| 0 | No recording is at risk, and every drive that's being freed is safe to free. |
| 1 | A recording is at risk, whatever the drives' verdicts. |
| 2 | The command line or the scenario is bad. |
| 3 | The report couldn't be written. |
| 4 | No recording is at risk, but a drive that's being freed is NOT safe to free. |

Every tick is played, and in each one every drive looks at every recording. So 3,000 recordings on 16
drives over 3,000 ticks take about 4 seconds, and twice the recordings and ticks take four times that.
A run takes up to twice as long if their only copies wait on the shelf after a loss.

## Scenarios
| Line | Meaning |
|-|-|
| `drive NAME in BUILDING holds 500 GB` | Declares a drive. Add `keeps 100 GB free` to reserve room for new recordings. |
| `rule 3 copies in 2 buildings` | Covers the recordings below it. Until there is one, it's 2 copies in 2 buildings. |
| `at 10 record TITLE 80 GB on DRIVE` | Records a session at tick 10. |
| `at 20 free DRIVE` | Asks the drive to empty itself. |
| `at 25 wipe DRIVE` | Plugs a freed drive in, erases it and puts it back in service. It's refused if the drive still holds a copy. |
| `at 30 unplug DRIVE`, or `plug` or `crash` | These come on top of the random faults. |
| `at 40 lose DRIVE` | The drive is gone for good, with its copies and the pins on it. No drive is told. |
| `at 50 write off DRIVE on OTHER` | Tells OTHER that a lost drive won't be back, and plugs OTHER in. |

In those last two, `all in BUILDING` may stand for DRIVE. `lose all in` skips the drives that are
already lost, and its tick counts even if they all are. No drive may be declared in that building
afterward. Only a lost drive can be written off, and nothing else can be done with one. It may be
written off more than once.

Only a freed drive can be wiped: of the `free`, `record` and `wipe` lines above that name it, the last
has to be a `free`.

A drive is there from tick 0, wherever it's declared.

Names are single words, ticks come in order, and numbers go up to 4294967295. `#` starts a comment, even
inside a word, so `free desk#2` frees the drive `desk`. Lines end in LF or CR LF. Buildings are the same
if their names differ only in case, in invisible characters, or in how an accent is encoded. The limits
below have the exceptions.

## How a copy is dropped
1. A drive that needs room numbers a new drop, and asks the holders in its records for pins.
   The request carries those records, so whoever pins has heard that this copy is leaving.
2. Each one that really has a copy saves a pin and confirms it. If it's trying to drop the same
   recording, the drive that was declared later gives way.
3. When the confirmed copies meet the rule by themselves, the drive drops its own. If they don't in
   time, or if it crashes, the drop is off for good. Either way the drop is now *settled*.
4. A holder repeats its confirmation until it hears that the drop is settled, or that the drive that
   asked is written off. Pins never expire.

A first try waits 6 ticks. Whenever a confirmation comes too late, the drive waits twice as long for
that copy's pins from then on, so it gets its drop made on a network of any slowness.

A drive that stays silent for 32 ticks while a copy is leaving is taken to be *absent*. A drive that's
being freed, or is into its reserve, then does without that one's pin and room, if those that are
present can take the copies that are needed. The extra copies are ordinary spares once it's back. If
only the absent drive can help, the copy stays. None of this changes the four steps.

If a drive falls silent while it's giving up a copy, the others can't tell whether it still has that.
They make an extra copy if the recording would be short without it.

src/custody.stet has those steps, src/patience.stet has the wait, and src/attendance.stet guesses who is
absent. src/planner.stet chooses what to move, with src/shedding.stet for what to give up, and
src/fetching.stet and src/intake.stet for what to take. src/gossip.stet asks for news and spreads it, and
src/drive.stet joins them all into a node. src/network.stet states the rules about all the drives
together.

## When a drive is lost
The report stops counting a lost drive's copies at once, but to the other drives it's only absent. They
replace nothing, and keep their pins for its drops, until the engineer writes it off. That word spreads
from drive to drive, and each one that hears it:
- forgets the lost drive's copies and room, so that recordings that are now short get fetched
- releases its pins for the lost drive's drops, and makes no more
- counts no confirmation from the lost drive, even one that it already has

A loss that's fully made good exits with 0.

## When a drive is wiped
The timeline says `wiped`, and the drive starts over with its name, building, size and reserve. It has
no verdict, fetches copies like any other, and can be freed and wiped again. It forgets its plans and
its records of the others. It keeps the count of its drops, the write-offs that it has heard and its
own record, since the drives' rules rest on those.

`free` only asks a drive to empty itself, so a wipe can come too soon. A wipe never erases a copy. If
the drive still has one, the timeline says `wipe refused` and what it holds, and it goes on being
freed. The wipe doesn't wait, and the exit code goes by the drive's verdict as usual. To try again,
`free` the drive once more and `wipe` it later.

## Limits
A drive is *on the shelf* when it stays unplugged for a long time. A *move* replaces a copy that another
drive wants rid of.

### Reading a report
- A run with a refused wipe can exit with 0, if the drive empties later. Only the timeline shows that it
  never went back in service.
- A row says `LOST, written off` even if no drive in use has heard that, as when the one that was told is
  unplugged or lost at once. The engineer then has to say it again.
- Copies on unplugged drives count toward a recording's rule, but toward a drop only once confirmed.
- Look-alike punctuation makes two buildings, as in `king's` and `king’s`. So do `İzmir` and `izmir`.
- The verdict "safe to free" is the simulation's, which can see that none of the drive's requests for a
  pin is still on its way. Real drives would need a limit on how late a message can be.

### What the drives know
- A drive that hasn't heard a write-off can't know that a holder was lost after confirming, so its drop
  may go ahead. That's the only way that a drop can leave a recording short.
- A drive that's just back puts off a move for up to 8 ticks of asking the others for news, so that a
  recording at risk gets the room first. It can't allow for one that no plugged-in drive knows of, or
  whose news keeps getting lost. Nor can any drive allow for news from the very tick of its move, or for
  a loss that isn't written off.
- A copy that a shelved drive has dropped still counts, if every drive that heard it was leaving is lost
  or on the shelf too. A write-off doesn't have shelved copies made again.
- A real drive has to carry three things through a reformat: its count of drops, its write-offs and its
  own record.

### How room is used
- Drives don't reshuffle needed copies to make room. So a tight archive can stay at risk, or a drive
  stay unfreed, where another layout fits. The shuttle in examples/kingston.txt stays unfreed on about
  5 seeds of 100.
- Second copies in the wrong building can block each other for good. Two recordings may each fill one
  building while the other's drives are unplugged, and both then stay at risk.
- Room that's kept for a recording on the shelf can hold up a move or a reserve. So a drive can stay
  NOT safe to free, though another has room for its last copy.
- Roomy drives on the shelf delay a new recording's second copy, since a drive that's plugged in waits
  for those ahead of it in line. With dozens of them, that can take longer than a run's usual 200 ticks.
- When the only holder of a recording comes back, many waiting drives may each take a copy.
- A recording that doesn't fit is turned away, and doesn't wait, even if its drive has spare copies.
  It's listed as at risk. With the default faults, examples/kingston.txt turns a session away on about
  3 seeds of 100.

## What's proved
These hold at each step of the network, for any number of drives, whatever their records say, however
messages are lost, repeated or reordered, whenever drives restart or are lost, however long they wait,
and whichever they take to be absent:
- When a copy is dropped, the copies that are really left meet the recording's rule, both for copies
  and for buildings. There's one exception: a holder that's lost after pinning its copy for that drop
  still counts, until the dropping drive hears that it's written off.
- A recording that has met its rule is never short while no drive is lost. It still has a copy if the
  lost drives are fewer than its rule's copies, or in fewer buildings than its rule's buildings.
- A drive counts a holder toward a drop only on that holder's own confirmation of that very drop.
- A lost drive stays lost, has no copy, pin or open drop, and isn't being freed.
- A drive treats another as written off only if the engineer wrote it off, and never forgets that. It then
  holds no pin for that drive and counts none of its confirmations. A write-off releases no other pin.
- A drive gains a copy only when it's recorded there or sent to it, and sends only copies that it has.
- Unless its drive is lost, a pinned copy stays, and so does the pin until its drop is settled or the
  drive that asked for it is written off. A settled drop is never made afterward.
- A drive never holds more than its capacity, and only a new recording can use its reserve. A new
  recording that fits is always taken.
- A drive that's being freed fetches no copy. It still takes a new recording, and is then no longer being
  freed.
- Once such a drive is safe to free, it stays so until it's lost, wiped or recorded on. *Safe to free*
  means that it's empty, no other drive holds a pin for it, and none of its requests for a pin can still
  arrive. That the others then stop counting on its copies is only tested.
- A wipe leaves a drive that holds a copy just as it was. An empty one is no longer being freed, and
  has no record of the others. It keeps its building, size and reserve, and all the rules above hold
  through a wipe.

They assume that no message is forged, that a disk survives unless its drive is lost, and that a drive
saves each step whole before that step's messages leave.

These hold for a run and its report, for any scenario once it's read:
- The drives that are judged have the buildings and capacities that the scenario gave them.
- Each recording that the scenario has made by the last tick either really meets its rule or is
  judged at risk, never both. That includes one that was turned away. Each one at risk gets a row
  under its title. A copy on a lost drive never counts, written off or not.
- A drive is only written off by a line of the scenario whose tick has come. A lost drive's row ends
  with "LOST, written off" if it has been, and otherwise with "LOST, not written off".
- If a run exits with 0 or 4, all those recordings meet their rules, and if it exits with 1, one
  doesn't. With 0, every drive that's being freed is safe to free, and with 4, one isn't.
- The row of a drive that's being freed ends with its verdict. That's "SAFE TO FREE" if the drive is,
  and otherwise begins with "NOT safe to free".
- When the simulation crashes or unplugs a drive that's plugged in, the drive restarts, and the
  drops that it had begun are off.

It's only tested that `free`, `wipe` and `lose` lines reach their drives, and so that the right drives get
a verdict or count as lost. The report's proofs stop at its rows. Looking up names, laying the rows out
and printing them are only tested.

## What's only tested
Drives that never dropped a copy would pass the proofs, so it's only tested that anything gets done:
- Given room, recordings reach their rules, drives are freed, pins are released and transfers come to an
  end. That includes slow networks, and drives that are absent or have come back.
- A write-off reaches every drive, and they then leave the lost drive's copies and room out of their
  plans. Without faults, 200 ticks are enough to replace those copies, even if a drive is taken away in
  the tick after a drop.
- Without faults, a move never takes the room that a recording at risk needs, and no drive stays into
  its reserve while another could drop spares and take a copy off it. NOTES.md has the exceptions.
- A wiped drive fetches copies again, and the others can move theirs to it.
- The others hear what a freed drive gave up, so that they can be freed after it's taken away.

These jobs are only tested too:
- The drives merge location records, tell who is absent, choose what to fetch and drop, and time each
  drop's wait and rest.
- The command reads the scenario and the options, tells buildings apart, hands each drive its reserve and
  chooses the last tick. It exits with 2 or 3 when it should.
- The simulation plays each cue, draws each kind of fault, keeps to `--max-delay`, and leaves an
  unplugged drive idle. A drive is lost just when the scenario says so.
- The timeline tells what happened. It's replayed on a plain list, and compared with the drives.
- The printed text has the right counts and reasons. Its drives and recordings at risk are compared with a
  plain model, for runs that stop at many different ticks.

The tests of whole runs are in src/runs, and the plain models that judge them are in src/models.

## What's checked as it runs
Indexes, sums and four of the code's own assumptions are checked on each use: that a drop being
settled is open, that the planner has the spare copies that it counted, that the simulation gives a
lost drive nothing to do, and that only a lost drive is written off. A failure would stop the run with
exit code 101. No proof says that a run ends, or that it never stops in this way.
