# Safe to Free This Drive

A studio's sessions are spread over drives that are often unplugged. The drives trade records of who
holds what, fetch whatever is short of copies, and drop a copy only once enough others are freshly
confirmed and pinned. This program has the rules that each drive follows, and simulates them under
crashes and unreliable messages. It touches no real drive.

    stet build -o tmp/safe-to-free
    tmp/safe-to-free examples/kingston.txt
    tmp/safe-to-free examples/kingston.txt --seed 7 --loss 60 --crash 10 --verbose

These are some of the lines that the first run prints:

    Timeline
      170  shuttle  to be freed
      176  rack     fetched       mento-field-tapes from shuttle
      179  shuttle  dropped       mento-field-tapes, pinned on rack, satchel
      248  console  drop refused  dancehall-riddim: needs 2 copies in 2 buildings; pinned on satchel; vault didn't answer

    Drives
      vault    stony-hill     500 of 500 GB  5 recordings
      shuttle  stony-hill       0 of 250 GB  0 recordings, SAFE TO FREE

    Recordings at risk
      none

`--help` lists the faults and their default rates, and the same seed gives the same run. The exit
code is 0 if no recording ends up at risk, 1 if one does, 2 for bad input, and 3 if the report
couldn't be written.

## Scenarios
| Line | Meaning |
|-|-|
| `drive NAME in BUILDING holds 500 GB` | Declares a drive. Add `keeps 100 GB free` to reserve room for new recordings. |
| `rule 3 copies in 2 buildings` | Covers the recordings below it. Until there is one, it's 2 copies in 2 buildings. |
| `at 10 record TITLE 80 GB on DRIVE` | Records a session at tick 10. |
| `at 20 free DRIVE` | Asks the drive to empty itself. |
| `at 30 unplug DRIVE`, or `plug` or `crash` | These come on top of the random faults. |

Names are single words, ticks come in order, numbers go up to 4294967295, and `#` starts a comment.

## How a copy is dropped
1. A drive that needs room numbers a new drop, and asks the holders in its records for pins.
2. Each one that really has a copy saves a pin and confirms it. If it's trying to drop the same
   recording, the drive that was declared later gives way.
3. When the confirmed copies meet the rule by themselves, the drive drops its own. If they don't in
   time, or if it crashes, the drop is off for good. Either way the drop is now *settled*.
4. A holder repeats its confirmation until it hears that the drop is settled. Pins never expire.

src/custody.stet has those steps, src/planner.stet and src/fetching.stet choose what to move, and
src/drive.stet joins them into a node. src/network.stet states the rules about all the drives together.

## What's proved
These hold for any number of drives, whatever their records say, however messages are lost, repeated
or reordered, and whenever drives restart:
- When a copy is dropped, the copies that are really left meet the recording's rule, both for copies
  and for buildings.
- A drive counts a holder toward a drop only on that holder's own confirmation of that very drop.
- A pinned copy stays on its drive, and the pin stays until its drop is settled.
- A drive never holds more than its capacity.

They assume that no message is forged, that disks survive, and that a drive saves each step whole
before that step's messages leave.

Two of the report's decisions are proved too. A recording is judged at risk exactly when its real
copies fall short, and a drive is judged safe to free exactly when it's empty and no pin waits on it.

## What's only tested
- That anything gets done: given room, recordings reach their rules, drives are freed, pins are
  released and transfers come to an end. Drives that never dropped a copy would pass the proofs.
- Merging location records, and choosing what to fetch and drop.
- Reading scenarios, drawing the faults, collecting the recordings to judge, and wording the report.
