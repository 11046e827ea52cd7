# Notes

## Rules that must always hold
1. Freeing space never leaves a recording with fewer copies, or in fewer buildings, than it needs,
   even when several drives free space at once. Each copy that a drop counts on was confirmed and
   pinned by its own holder, for that very drop. Hearsay is never enough, and neither giving up on an
   absent drive nor waiting longer weakens that. The one exception is a holder that's lost after it
   confirmed, when the drive that's dropping hasn't heard it written off.
2. A pin outlives crashes and unplugging, and keeps its copy where it is. It goes only when its drop
   can no longer happen, or with its drive when that's lost.
3. A recording that has once met its rule still has a copy, whatever drops are under way, if the
   lost drives are fewer than its rule's copies, or in fewer buildings than its rule's buildings.
4. A drive never holds more than fits on it.
5. A wiped drive keeps its name, building, size and reserve.
6. Only the engineer's word writes a drive off, never silence. A drive that has heard it never again
   counts the lost drive's copies, room or confirmations, and holds no pin for that drive's drops. It
   releases no other pin.
7. The list of recordings at risk tells what's really on the drives, whatever they believe. It misses
   no recording in the scenario, and never counts a copy on a lost drive, written off or not.
8. A drive that's called safe to free can be taken away for good. It has no copy, no pin will
   ever wait on it, and the drives that kept its recordings have heard that it gave them up.
9. The exit code agrees with the report. It's 0 only if no recording is at risk and every drive being
   freed is safe to free.
10. Transfers come to an end, also after an absent drive comes back, or one is lost, written off or
    wiped.
11. With no faults and enough room, lost copies are replaced within 200 ticks of the write-off,
    whenever other drives were unplugged, and however many are on the shelf. The exceptions are these:
    - A write-off doesn't have shelved copies made again. So a copy that a shelved drive has dropped
      still counts, if every drive that heard it was leaving is lost or on the shelf too.
    - Nothing is replaced while no drive in use has heard the write-off.
    - A recording whose surviving copies are all on the shelf waits until one of them is back.
12. With no faults, a move never takes the room that a recording at risk needs, if a plugged-in drive
    has that recording. The exceptions are what the drive that makes the move can't know:
    - a shelved drive's drop that no drive in use has heard of, as in rule 11
    - a copy that a drive got just before it was unplugged, and had no time to announce
    - news from the very tick of the move
    - a loss that no drive in use has heard written off
13. With no faults, a drive doesn't stay into its reserve while another could drop spares and take a
    copy off it. The exceptions are these:
    - Room that the other drive keeps for a recording at risk stays kept, even if that recording is on
      the shelf.
    - A move or a drop that needs a shelved drive's room or pin waits for that drive, and so does a
      copy that's pinned for such a drive's drop.

## Other rules
### Room
- A spare copy stays until its room is wanted: for the reserve, for a recording that's short, or to
  free the drive. One that only makes way for another isn't replaced.
- A drive that's being freed has the others replace all its copies, and so does one that keeps all its
  room free. Any other drive that's into its reserve offers only copies that the others could take, in
  their free room or that of their spares, less what they keep for recordings at risk.
- A drive would rather move a copy than drop one that another drive also wants rid of, unless the
  move needs an absent drive.
- A drive gives its room to recordings in this order:
  1. One that's at risk may displace a spare, or a copy that was made for a move. Its room is kept even
     while its holders are unplugged or other drives are ahead in line.
  2. One that would be short without a copy that a silent drive was giving up displaces only spares.
  3. One that's only being moved gets what's left, and displaces only spares.

### Fetching
- Drives that could fetch a recording form a line, and each waits 6 ticks for each one ahead of it
  that isn't absent. A restart doesn't begin that wait again.
- A drive keeps room for a copy that it's fetching through 32 requests. After that it goes on
  asking, but another copy may take the room.
- A drive doesn't ask for a recording whose holders are all absent. It keeps its place in line, calls
  the absent drives each tick, and asks on the turn after a holder is heard from.
- Before a drive fetches a copy that's leaving another, it asks all the others for news, and waits
  for a holder's answer. For 8 ticks after a restart or a wipe it does so before any fetch, and a
  move then waits for all the answers, or for 8 ticks of asking. A drive that has restarted before
  each of its last 32 turns doesn't wait.
- A copy that's on its way from a lost drive is taken only if the other drive is still asking for it.

### Drops and pins
- A drive doesn't try a drop that its records say must fail, or that needs an absent drive's pin.
  The report lists what a drive that's being freed still holds.
- A drop's wait for its pins doubles at most once for each try that ran out of time, and never for
  silence alone. It outlasts a restart, and is 6 ticks again once the copy is dropped.
- After a refusal a drop rests for 8 ticks, doubling up to 32. A restart ends the rest.
- A pin on an absent drive keeps the drive that asked for it NOT safe to free. Neither a pin that was
  on a lost drive, nor a request for one that's on its way there, holds up a verdict.
- An empty drive is wiped even if it's NOT safe to free yet. It goes on releasing the pins that wait
  on it.

### News and absence
- A drive tells the others which copies it has dropped as soon as it has no drop open, or else on its
  next turn.
- A drive that hears of a write-off tells all the others on its next turn, and every 8 ticks after
  that.
- A wiped drive learns who holds what as one off the shelf does, by asking one drive each tick. If it
  has heard a write-off, it asks them all at once.
- While any copy is leaving, a drive calls each one that has been silent for 8 ticks. Once it has
  heard a write-off, it also does so while it's in line to fetch a recording, and so does any drive
  that has asked for a copy 32 times. Any message from an absent drive makes it present again, and a
  restart doesn't begin the count again.
- An absence alone starts no transfer. An absent drive's copy is made up for only when that lets a
  drive that's present drop its own, or when the absent drive was giving that copy up. With no faults,
  200 ticks after the last cue are enough to do without an absent drive.

### The simulation
- `record`, `free` and `wipe` plug their drive in, even if they're refused. A drive that the scenario
  unplugs doesn't come back by itself, and one that crashes restarts at once.
- A transfer is one message, which arrives whole or not at all, whatever the recording's size.
- A repeated message that's late both times counts twice as delayed.
