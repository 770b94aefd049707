# Notes

## Open questions
- **Which way are bits numbered?** SPEC.md doesn't say. Bit 0 is the lowest bit of the first byte,
  and a signal's lowest bit comes first, as on EtherCAT and CANopen. There are no big-endian signals.
- **What does a drive get once its fault is cleared?** It gets the values that were last set, even
  if that was before the fault. Resetting them would silently lose a setting that's made only once,
  such as a drive's mode. So a controller should set fresh commands before it clears a fault.
- **Should a faulty drive's inputs be replaced too?** SPEC.md only speaks of its outputs. Its inputs
  are unpacked as they arrive, so that the controller can read its error code.
- **Should `compile` refuse a group that has a frame, but no drives and no signals?** It's accepted,
  and takes up no bits. If it was meant to skip another device's bits, the next group's outputs are
  written over them. But a list may also use a count of 0 for a device that isn't fitted.
- **Is there a real limit on the number of drives?** The only one is 2^48, so a count of a trillion
  ends the program for lack of memory. A lower limit would make that a `WiringError`.
- **Can a wiring list come from someone who isn't trusted?** It's assumed not. Rule 9 rests on a
  64-bit hash, and it takes a second to compute a second list that has the same one.

## Rules that must always hold
1. Two outputs never claim the same bit.
2. A bit that isn't mapped to an output keeps its value.
3. A drive that's marked as faulty gets only safe values, and no other drive is affected.
4. An output that's too large for its field is never sent, whole or cut short. It's reported, and
   its safe value is sent.
5. Unpacking and packing give what copying one bit at a time would give.
6. Signals that move by the same distance share one masked shift, if they're in the same 64-bit word.
7. A cycle never allocates memory, unless it asks for the list of outputs that are too large.
8. A cycle never panics, unless a call is misused in one of the ways that README.md lists.
9. An `Input` or `Output` never reads or sets a signal of a different wiring list.

## Other rules
- "Too large" means outside the field's range at either end, so a negative value is too large for an
  unsigned field.
- An output that's too large is reported on every cycle until it's set again, even if its drive is
  faulty. One that's set again before the next `pack` isn't reported, since it had no effect.
- Reports are listed by drive, and then by position in the frame.
- A block may be longer than the wiring needs. The extra bytes are ignored, and never changed.
- Group names are distinct, and so are the names in one frame. An input and an output may share one.
- An `Input` or `Output` works with any mapper of an identical wiring list. Any change to the list,
  even to another group or to the order of a frame's signals, makes it a different one.
- A machine can't have over 2^48 drives, or a frame or a block over 2^48 bits.
