# Reviews

## 2027-01-07, at 99ebfcd
One bug was found, which stops a user from shipping. No wrong value was read or sent.

### Bug: README.md's examples can't be released
- **Input.** Run `stet new app tool`, and empty its src/ and test/. In it, run
  `stet add PATH plant/signalmap`, save README.md's first example as src/main.stet, and run
  `stet release`. The toolchain was 20270105-b000e3838.
- **Right answer.** It writes out/main. SPEC.md asks for a package that other programs import, and a
  release is how they ship. The same steps work with the package as it was at 6a0ba4f.
- **What happened.** After about a minute it fails, and builds nothing:
  ```
  deps/plant.signalmap/src/columns.stet:72: not proved: the step on proofs/following.stet:65 isn't proved. The search reached its limit at proofs/following.stet:65.
  release: FAILED: the claim at deps/plant.signalmap/src/columns.stet:72 isn't proved.
  ```

It's the same with `--fresh` or `--thorough`, for the caller's `stet prove`, for README.md's second
example, and for a caller that makes every call of a cycle. It already failed at 4e6923b, before
forcing. The first example is released if its `pack` and `too_large()` are taken out. The caller's
`stet build`, `stet run` and `stet prove deps` all pass, and the gate doesn't try a caller's release.

### For the owner to decide
README.md or NOTES.md allows each of these, but each could hurt. All were seen. In the first five,
one axis of README.md's second example is sent (control, target). From 2 on, it starts at position
100, and is being sent (15, 110).

1. **An axis can be told to jump before the first block.** Set only the control to 15, and pack with
   no unpack. It's sent (15, 0) twice, and then trips and is sent (6, 0), wherever it stands.
2. **A fault that arrives during a trip is never given as a cause, and the reset clears it.** Trip
   the drive by lost blocks, and unpack error 9. The cause stays `:lost_blocks`. Reset it and set the
   control, and it's sent (15, 100) with error 9 still on. A change from error 9 to 7 does the same.
3. **Clearing a mark can make an axis jump.** Mark the drive, and let it drift to 5, so that it's sent
   (6, 5). Clear the mark, and it's sent (15, 110) at once. An old force resumes in the same way.
4. **A reset ends a force that was keeping an axis off.** Force the control to 0, trip the drive and
   reset it. The controller's next cycle sends (15, 110), though nobody released the force. NOTES.md's
   first open question weighs only a force that moves something.
5. **The controller can trip a drive through an output that's forced.** Force the target to 50, and
   set it to 200. The drive trips, and is sent (6, 100). This is NOTES.md's second open question.
6. **A list that leaves out a drive reads the wrong one, with no warning,** since a block may be too
   long. With one 8-bit axis listed and two fitted, the valve after them reads 20 from [10, 20, 30].
7. **A huge count of drives ends the program.** `compile` with 2^48 drives stops for lack of memory,
   with no `WiringError`.

### What was tried
- A caller in another project, against a separate model written from README.md and NOTES.md. It ran
  30,000 random machines with up to 150 steps each, built plainly and with `--no-avx512`, `--min` and
  `--dev`, and 1,000 more as Wasm. They had every width, inputs that overlap, empty groups, short and
  long blocks, values out to ±2^127, marks, trips, resets and forces. Every answer agreed, including
  the order of reports. An ARM build compiles, but wasn't run.
- Each kind of misuse that README.md lists, all of which panic. Also copied mappers, halves swapped
  between identical lists, empty names, and sizes at the ends of an Int.
- 50,000 and 200,000 inputs on one byte, outputs that follow one input, and groups that all trip.
  Time grew about in step, and each took under a second.
- README.md's examples, the demo and both benchmarks, whose times are about what it says or better.

## 2027-01-07, again, at 839e6b8
No new bug was found. The code hasn't changed since the review above, so this one looked elsewhere.

### The bug above is still open, and reaches further
With the same toolchain, these fail with the same message about proofs/following.stet:65:
- `stet release` of README.md's first example, when the package comes from `stet publish` and not
  from a folder. Running `stet prove deps` first doesn't help.
- `stet release --lib c` of a caller that exports a cycle to C.

Nothing warns the package's author, since `stet release` and `stet publish` both pass in this folder.
So does the release of a program that packs, if it's in a subfolder of the package.

### For the owner to decide
README.md or NOTES.md allows each of these, but each could hurt. All were seen. In the first two, one
axis of README.md's second example reports position 100, and is being sent (15, 110).

1. **While blocks are lost, a moving axis is sent back to an old position.** With no unpack, set its
   target to 115, 120 and 125, packing each time. It's sent (15, 115), (15, 120) and then (6, 100).
   If the group follows but doesn't trip, a target of 120 and then 200 sends (15, 120) and then
   (15, 100), so it's told to go back while it's still enabled.
2. **The position in a faulty drive's block is trusted.** Unpack error 9 with position 0, as a drive
   that has lost its encoder might send. It's sent (6, 0), and not its last good position.
3. **A mark can go to the wrong drive, with no warning.** Put a group that skips bits before two axes,
   set them by `set_all`, and mark drives 0 and 1. Drive 0 is the skipped bits, so the second axis
   goes on being sent its commands. `set` would panic on drive 0, but `set_faulty` takes it.
4. **A misspelled option turns a protection off.** Read a list of `Group`s by `json.decode`, with
   `tolerated_mises` for `tolerated_misses`. The group is read with that option off. README.md
   doesn't mention reading a list from a file, or `json.decode_strict`.
5. **A report doesn't say what was sent.** In a group that doesn't trip, force a target to 50 and set
   it to 200. It's sent 50, as README.md says, but `TooLarge`'s own description says that the safe
   value is being sent. No field of a report tells a force from a value that was set.
6. **Some cycles are much slower than README.md's tables suggest.** These are from an AMD EPYC.
   - The production line's grouped cycle takes 0.65 µs, but 5.8 µs in the code for x86 without AVX2.
   - `too_large()` takes 36 µs when all 856 of its outputs are too large, on top of a `pack` of 1.8 µs.
   - Packing 1,024 drives with 1-bit frames takes 2.9 µs, or 6.0 µs with only AVX2. Copying one bit at
     a time takes 2.3 µs.

### What was tried
- Builds that the review above didn't run: a release (made inside the package), JavaScript, and the
  code for x86 without AVX2 (by hiding the processor's features in a copy of the binary). Those and a
  plain build each agreed with a new model in Python, on 10,000 random lists with up to 60 steps each.
- About a quarter of those lists had one mistake, of every kind but `too_big`. The words of each
  `WiringError`, `ShortBlock` and report were compared too, as were the values in `aligned()`.
- All 676 ways to fill part or all of a word with signals that are already aligned. Each takes one
  shift in each direction.
- Frames that start beyond 4 GiB of a block, checked bit by bit, and lists at and just over 2^48 bits.
- Ways around following and tripping. A caller can't reach the internal calls, and `outputs.pack` still
  panics when it's passed as a function.
- A mapper that's compiled as a constant, a list that goes through JSON and back, a caller's own test,
  and callers that name up to 600 signals in one function. All work.
- A release for ARM, a build for RISC-V, and a caller's plain builds for C and Python all compile, but
  weren't run. Windows and Mac builds weren't tried, since their runtimes weren't installed.
