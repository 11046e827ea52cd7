# Notes

## Open questions
- Rules 16 and 17 can't hold if no plugged-in drive ever heard that a shelved drive was giving up a
  copy, because all those that did are lost or on the shelf too. The copy then still counts, as any
  on the shelf does. Should a write-off have every shelved copy made again, to cover that?

## Rules that must always hold
1. Freeing space never leaves a recording with fewer copies, or in fewer buildings, than it needs,
   even when several drives free space at once. The one exception is a holder that's lost after it
   confirmed, when the drive that's dropping hasn't heard it written off.
2. A drive never drops a copy on hearsay. Each copy that it counts on was confirmed by its own
   holder, for this very drop.
3. A pinned copy stays where it is, unless its drive is lost.
4. A pin outlives crashes and unplugging, and goes only when its drop can no longer happen, or with
   its drive when that's lost.
5. A drive never holds more than fits on it.
6. The list of recordings at risk tells what's really on the drives, whatever they believe. It
   misses no recording in the scenario, and the exit code agrees with it.
7. A drive that's called safe to free can be taken away for good. It has no copy, no pin will
   ever wait on it, and the drives that kept its recordings have heard that it gave them up.
8. A run exits with 0 only if no recording is at risk and every drive being freed is safe to free.
9. Giving up on an absent drive, or waiting longer, never weakens a drop. It still needs enough
   copies freshly confirmed and pinned.
10. Transfers come to an end, also after an absent drive comes back, or one is lost, written off or
    wiped.
11. A recording that has once met its rule still has a copy, whatever drops are under way, if the
    lost drives are fewer than its rule's copies, or in fewer buildings than its rule's buildings.
12. Only the engineer's word writes a drive off, never silence, and it releases no pin but those for
    that drive's own drops.
13. A drive that has heard a write-off never again counts that drive's copies, room or confirmations,
    and holds no pin for it.
14. The report never counts a copy on a lost drive, written off or not.
15. A wiped drive keeps its name, building, size and reserve.
16. With no faults and enough room, lost copies are replaced within 200 ticks of the write-off,
    whenever other drives were unplugged, and however many are on the shelf.
17. With no faults, a move never takes the room that a recording at risk needs, if a plugged-in drive
    has that recording.
18. With no faults, a drive doesn't stay into its reserve while another could drop spares and take a
    copy off it.

## Other rules
- A recording's rule is fixed when it's made, and a drive stays in its building.
- A spare copy stays until its room is wanted: for the reserve, for a recording that's short, or to
  free the drive.
- A new recording may use a drive's reserve, and a fetched copy may not, even if it's at risk.
- A drive that's into its reserve, or being freed, has others replace the copies that it wants rid
  of. A spare copy that only makes way for another isn't replaced.
- A drive that's into its reserve offers only copies that the others could take, in their free room or
  that of their spares. It doesn't count on room that they keep for a recording at risk.
- A drive would rather move a copy than drop one that another drive also wants rid of, unless the
  move needs an absent drive.
- While any copy is leaving, a drive calls each one that has been silent for 8 ticks. Once it has
  heard a write-off, it also does so while it's in line to fetch a recording, and so does any drive
  that has asked for a copy 32 times. Any message from an absent drive makes it present again, and a
  restart doesn't begin the count again.
- An absence alone starts no transfer. An absent drive's copy is made up for only when that lets a
  drive that's present drop its own, or when the absent drive was giving that copy up.
- If a drive falls silent while it's giving up a copy, a recording that would be short without that
  copy gets room before a move, and after a recording that's known to be at risk. It displaces only
  spare copies.
- With no faults, 200 ticks after the last cue are enough to do without an absent drive.
- A pin on an absent drive keeps the drive that asked for it NOT safe to free. A copy that's pinned
  for an absent drive's drop stays until that drive is back or written off.
- Neither a pin that was on a lost drive, nor a request for one that's on its way there, holds up a
  verdict.
- A drive that hears of a write-off tells all the others on its next turn, and every 8 ticks after
  that. If it's lost or taken away before any of them hears, the engineer has to say it again.
- A copy that's on its way from a lost drive is taken only if the other drive is still asking for it.
- A `lose all in` that finds every drive already lost still has to come in order, and its tick still
  counts as the scenario's last.
- Drives that could fetch a recording form a line, and each waits 6 ticks for each one ahead of it
  that isn't absent. A restart doesn't begin that wait again.
- A drive keeps room for a copy that it's fetching through 32 requests. After that it goes on
  asking, but another copy may take the room.
- A drive doesn't ask for a recording whose holders are all absent. It keeps its place in line, calls
  the absent drives each tick, and asks on the turn after a holder is heard from.
- A recording at risk comes before one that's only being moved. It may displace a copy that was made
  for a move, and a move never takes its room, even while its holders are unplugged or other drives
  are ahead in line. That can keep a drive from being freed.
- Before a drive fetches a copy that's leaving another, it asks all the others for news, and waits
  for a holder's answer. For 8 ticks after a restart or a wipe it does so before any fetch, and a
  move then waits for all the answers, or for 8 ticks of asking. A drive that has restarted before
  each of its last 32 turns doesn't wait.
- A drop's wait for its pins doubles at most once for each try that ran out of time, and never for
  silence alone. It outlasts a restart, and is 6 ticks again once the copy is dropped.
- After a refusal a drop rests for 8 ticks, doubling up to 32. A restart ends the rest.
- A drive doesn't try a drop that its records say must fail, or that needs an absent drive's pin.
  The report lists what a drive that's being freed still holds.
- A drive tells the others which copies it has dropped as soon as it has no drop open, or else on its
  next turn.
- Unplugging a drive calls off the drops that it had begun, as a crash does.
- A freed drive stays empty until it's wiped, or something is recorded on it.
- An empty drive is wiped even if it's NOT safe to free yet. It goes on releasing the pins that wait
  on it.
- A wiped drive learns who holds what as one off the shelf does, by asking one drive each tick. If it
  has heard a write-off, it asks them all at once.
- Whether a `wipe` line is bad goes by the lines above, and not by what came of them. So it takes a
  new `free` after a wipe that was refused, or a recording that was turned away.
- `record`, `free` and `wipe` plug their drive in, even if they're refused, and `write off` plugs in
  the one that's told. A drive that the scenario unplugs doesn't come back by itself, and one that
  crashes restarts at once.
- A repeated message that's late both times counts twice as delayed.
- A transfer is one message, which arrives whole or not at all, whatever the recording's size.
- The drives and the recordings at risk are reported as of the last tick.
