# Notes

## Open questions
None.

## Rules that must always hold
1. Two outputs never claim the same bit.
2. A bit that isn't mapped to an output keeps its value.
3. A drive that's marked as faulty gets only safe values, and no other drive is affected.
4. An output that's too large for its field is never sent, whole or cut short. It's reported, and
   its safe value is sent.
5. Unpacking and packing give what copying one bit at a time would give.
6. Signals that move by the same distance share one masked shift, if they're in the same 64-bit word.
7. A cycle never allocates memory, unless it asks for the list of outputs that are too large.
8. A cycle never panics, unless a call is misused in one of the ways that README.md lists.
9. An `Input` or `Output` never reads or sets a signal of a different wiring list.
10. A tripped drive is sent only safe values until it's reset, and its trip affects no other drive.
11. No value that was set for a tripped drive before its reset is sent after it.
12. No choice or order of calls skips a list's following or tripping unnoticed.
13. Setting an output never changes or ends its force, and forcing or releasing it never changes the
    value that the controller set.
14. A force affects no other drive.
15. A program in another project can be released, whichever of the package's calls it makes.
16. No drive with a following output is sent a set or forced value before the first block.
17. A drive is never sent a set or forced value while it shows a fault that hasn't yet tripped it.

They all hold with every option on. The safe value of an output that follows an input is that drive's
input in the last block unpacked, or the output's listed safe value until there is one.

They hold for forced values too, and forcing and releasing count as calls of a cycle. Under rule 4,
it's a forced output's force that decides whether its safe value is sent.

## Other rules
- A signal's lowest bit comes first. There are no big-endian signals.
- Clearing a drive's mark resumes the values that were last set, even from before it was marked.
- A marked or tripped drive's inputs are unpacked as they arrive.
- A fault input trips its drive when it's nonzero and differs from the block before, or is nonzero
  in the first block, whatever its safe value is.
- A miss is a `pack` with no `unpack` since the previous one, or since compiling. Each miss in a row
  beyond those that a group tolerates trips all its drives. A call that fails counts as neither.
- Where a group asks for it, a `pack` that finds an output too large trips its drive, even if it's
  marked. A trip keeps its first cause until a reset, and lost blocks come before too large in one
  `pack`.
- A reset drops all of a tripped drive's values, and their reports with them. It leaves the mark and
  the count of misses alone, and does nothing to a drive that isn't tripped.
- A list that follows or trips has to use the mapper's own `unpack` and `pack`. Those of its
  `inputs` and `outputs` panic.
- `compile` refuses a followed or fault input that the group doesn't have, a followed input with a
  value that the output can't hold, and a negative number of misses. It also refuses an input that
  follows something, since that would protect nothing.
- "Too large" means outside the field's range at either end, so a negative value is too large for an
  unsigned field.
- An output that's too large is reported on every cycle until it's set again, even if its drive is
  faulty. One that's set again before the next `pack` isn't reported, since it had no effect.
- A force that's too large is kept, and is reported and trips like a value that was set, until it's
  replaced or released. The safe value is sent, and not the controller's.
- A set value that's too large is reported, and can trip its drive, even under a force.
- A marked or tripped drive can be forced, and its forces are counted, but they aren't sent. Clearing
  a mark resumes them. Resetting a tripped drive releases them, even those made during the trip.
- Reports are listed by drive, and then by position in the frame. If an output's set value and its
  force are both too large, each is counted and reported, the set one first.
- A block may be longer than the wiring needs. The extra bytes are ignored, and never changed.
- Group names are distinct, and so are the names in one frame. An input and an output may share one.
- An `Input` or `Output` works with any mapper of an identical wiring list. Any change to the list,
  even to another group or to the order of a frame's signals, makes it a different one.
- A machine can't have over 2^48 drives, or a frame or a block over 2^48 bits.
- A wiring list is trusted not to be built so that its hash matches another's.
