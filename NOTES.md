# Notes

## Open questions
None.

## Rules that must always hold
These hold with every option on, and for forced values as well as set ones. README.md explains their
words, and what a following output's safe value is.

1. Two outputs never claim the same bit, and a bit that isn't mapped to an output keeps its value.
2. Unpacking and packing give what copying one bit at a time would give.
3. Signals that move by the same distance share one masked shift, if they're in the same 64-bit
   word.
4. A drive is sent only safe values while it's marked, from a trip until its reset, and while it
   shows a fault that hasn't yet tripped it. So is a drive with a following output, until the first
   block.
5. A drive's mark, trip or force affects no other drive.
6. A value that's too large for its field is never sent, whole or cut short. It's reported, and the
   safe value is sent. For a forced output, it's the force that decides whether the safe value is
   sent.
7. No value that was set or forced for a tripped drive before its reset is sent after it.
8. Setting an output never changes or ends its force, and forcing or releasing it never changes the
   value that the controller set.
9. No choice or order of calls skips a list's following or tripping unnoticed.
10. An `Input` or `Output` never reads or sets a signal of a different wiring list.
11. A cycle, with any forcing and releasing, never allocates memory unless it asks for the list of
    outputs that are too large. It never panics, unless a call is misused in a way that README.md
    lists.
12. A program in another project can be released, whichever of the package's calls it makes.

## Other rules
- A marked or tripped drive's inputs are unpacked as they arrive.
- A fault input that's nonzero in the first block trips its drive, even if that's its safe value.
- A reset doesn't restart the count of misses, so a drive that's reset while blocks are still lost
  trips again at the next `pack`.
- A value or a force that's too large is reported on every cycle until it's replaced, released or
  dropped by a reset, even if its drive is marked. One that's replaced before the next `pack` isn't
  reported, since it had no effect.
- Reports are listed by drive, and then by position in the frame. If an output's set value and its
  force are both too large, each is counted and reported, the set one first.
- An `Input` or `Output` works with any mapper of an identical wiring list. Any change to the list,
  even to another group or to the order of a frame's signals, makes it a different one.
