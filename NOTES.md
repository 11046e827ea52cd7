# Notes

## Open questions
- **Can a drive be destroyed?** The spec names crashes and unplugging, so here a drive's disk always
  survives. One that never comes back looks the same as one that's unplugged: its copies still
  count, and pins that are held for its drops stay. Writing a drive off would take a person's word.
- **Do copies on unplugged drives count?** They count toward a recording's rule, since they exist.
  They can't be confirmed while the drive is away, so they don't let another drive start to drop.
- **How would a real drive know that it's safe to free?** The verdict waits until none of the drive's
  requests for a pin is on its way, since a late one makes a pin that only that drive can release. The
  simulation can see that. Real drives would need a limit on how late a message can be.
- **Should a drive give up waiting for an unplugged one?** One that wants rid of a copy waits for an
  absent holder's pin, or for an absent drive's room, even if others could take a copy. Giving up
  would free it sooner, at the cost of extra copies.
- **Should drives reshuffle?** None moves a needed copy to make room for a fetch, and one that's into
  its reserve chooses what to move by free room alone. So a tight archive can stay at risk, or a drive
  stay unfreed, where another layout fits. The example's shuttle does in about 3% of seeds.
- **Should a recording that doesn't fit wait?** It's turned away and listed as at risk, even if its
  drive has spare copies. It could instead be tried again once they're dropped.
- **Should a drop wait longer on a slow network?** It waits 6 ticks, so with `--delay 100 --max-delay
  20` most drops are refused. A wait that grew would get them made, but hold pins for longer.

## Rules that must always hold
1. Freeing space never leaves a recording with fewer copies, or in fewer buildings, than it needs,
   even when several drives free space at once.
2. A drive never drops a copy on hearsay. Each copy that it counts on was confirmed by its own
   holder, for this very drop.
3. A pinned copy stays where it is.
4. A pin outlives crashes and unplugging, and goes only when its drop can no longer happen.
5. A drive never holds more than fits on it.
6. The list of recordings at risk tells what's really on the drives, whatever they believe. It
   misses no recording in the scenario, and the exit code agrees with it.
7. A drive that's called safe to free can be taken away for good. It has no copy, no pin will
   ever wait on it, and the drives that kept its recordings have heard that it gave them up.
8. A run exits with 0 only if no recording is at risk and every drive being freed is safe to free.

## Other rules
- A recording's rule is fixed when it's made, and a drive stays in its building.
- A spare copy stays until its room is wanted: for the reserve, for a recording that's short, or to
  free the drive.
- A new recording may use a drive's reserve, and a fetched copy may not, even if it's at risk.
- A drive that's into its reserve, or being freed, has others replace the copies that it wants rid
  of.
- A drive would rather move a copy than drop one that another drive also wants rid of.
- Drives that could fetch a recording form a line, and each waits 6 ticks for each one ahead of it.
  A restart doesn't begin that wait again.
- A drive keeps room for a copy that it's fetching through 32 requests. After that it goes on
  asking, but another copy may take the room.
- A recording at risk comes before one that's only being moved. It may displace a copy that was made
  for a move, and a move never takes its room, even while its holders are unplugged.
- A drop waits 6 ticks for its pins. After a refusal it rests for 8 ticks, doubling up to 32. A
  restart ends the rest.
- A drive that's being freed doesn't try a drop that its records say must fail. The report lists
  what it still holds.
- Unplugging a drive calls off the drops that it had begun, as a crash does.
- A freed drive stays empty until something is recorded on it.
- `record` and `free` plug their drive in. A drive that the scenario unplugs doesn't come back by
  itself, and one that crashes restarts at once.
- A repeated message that's late both times counts twice as delayed.
- A transfer is one message, which arrives whole or not at all, whatever the recording's size.
- The drives and the recordings at risk are reported as of the last tick.
