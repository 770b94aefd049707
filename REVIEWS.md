# Reviews

## 2027-01-07, at 99ebfcd
One bug was found, which stops a user from shipping. No wrong value was read or sent.

### Bug: README.md's examples can't be released
- **Input.** Run `stet new app tool`, and empty its src/ and test/. In it, run
  `stet add PATH plant/signalmap`, save README.md's first example as src/main.stet, and run
  `stet release`. The toolchain was 20270105-b000e3838.
- **Right answer.** It writes out/main. SPEC.md asks for a package that other programs import, and a
  release is how they ship. The same steps work with the package as it was at 6a0ba4f.
- **What happened.** After about a minute it fails, and builds nothing:
  ```
  deps/plant.signalmap/src/columns.stet:72: not proved: the step on proofs/following.stet:65 isn't proved. The search reached its limit at proofs/following.stet:65.
  release: FAILED: the claim at deps/plant.signalmap/src/columns.stet:72 isn't proved.
  ```

It's the same with `--fresh` or `--thorough`, for the caller's `stet prove`, for README.md's second
example, and for a caller that makes every call of a cycle. It already failed at 4e6923b, before
forcing. The first example is released if its `pack` and `too_large()` are taken out. The caller's
`stet build`, `stet run` and `stet prove deps` all pass, and the gate doesn't try a caller's release.

### For the owner to decide
README.md or NOTES.md allows each of these, but each could hurt. All were seen. In the first five,
one axis of README.md's second example is sent (control, target). From 2 on, it starts at position
100, and is being sent (15, 110).

1. **An axis can be told to jump before the first block.** Set only the control to 15, and pack with
   no unpack. It's sent (15, 0) twice, and then trips and is sent (6, 0), wherever it stands.
2. **A fault that arrives during a trip is never given as a cause, and the reset clears it.** Trip
   the drive by lost blocks, and unpack error 9. The cause stays `:lost_blocks`. Reset it and set the
   control, and it's sent (15, 100) with error 9 still on. A change from error 9 to 7 does the same.
3. **Clearing a mark can make an axis jump.** Mark the drive, and let it drift to 5, so that it's sent
   (6, 5). Clear the mark, and it's sent (15, 110) at once. An old force resumes in the same way.
4. **A reset ends a force that was keeping an axis off.** Force the control to 0, trip the drive and
   reset it. The controller's next cycle sends (15, 110), though nobody released the force. NOTES.md's
   first open question weighs only a force that moves something.
5. **The controller can trip a drive through an output that's forced.** Force the target to 50, and
   set it to 200. The drive trips, and is sent (6, 100). This is NOTES.md's second open question.
6. **A list that leaves out a drive reads the wrong one, with no warning,** since a block may be too
   long. With one 8-bit axis listed and two fitted, the valve after them reads 20 from [10, 20, 30].
7. **A huge count of drives ends the program.** `compile` with 2^48 drives stops for lack of memory,
   with no `WiringError`.

### What was tried
- A caller in another project, against a separate model written from README.md and NOTES.md. It ran
  30,000 random machines with up to 150 steps each, built plainly and with `--no-avx512`, `--min` and
  `--dev`, and 1,000 more as Wasm. They had every width, inputs that overlap, empty groups, short and
  long blocks, values out to ±2^127, marks, trips, resets and forces. Every answer agreed, including
  the order of reports. An ARM build compiles, but wasn't run.
- Each kind of misuse that README.md lists, all of which panic. Also copied mappers, halves swapped
  between identical lists, empty names, and sizes at the ends of an Int.
- 50,000 and 200,000 inputs on one byte, outputs that follow one input, and groups that all trip.
  Time grew about in step, and each took under a second.
- README.md's examples, the demo and both benchmarks, whose times are about what it says or better.
