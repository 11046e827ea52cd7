# Notes

## Open questions
- **Can a drive be destroyed?** The spec names crashes and unplugging, so here a drive's disk always
  survives. One that never comes back looks the same as one that's unplugged: its copies still
  count, and pins that are held for its drops stay. Writing a drive off would take a person's word.
- **Do copies on unplugged drives count?** They count toward a recording's rule, since they exist.
  They can't be confirmed while the drive is away, so they don't let another drive start to drop.

## Rules that must always hold
1. Freeing space never leaves a recording with fewer copies, or in fewer buildings, than it needs,
   even when several drives free space at once.
2. A drive never drops a copy on hearsay. Each copy that it counts on was confirmed by its own
   holder, for this very drop.
3. A pinned copy stays where it is.
4. A pin outlives crashes and unplugging, and goes only when its drop can no longer happen.
5. A drive never holds more than fits on it.
6. The list of recordings at risk tells what's really on the drives, whatever they believe.
