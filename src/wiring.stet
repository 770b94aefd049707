// The wiring list that an engineer writes, and the checks that it has to pass.

import fnv
import ./bits { bit_at }

// The most bits that a block can have, and the most drives. No list can be longer than this.
pub const max_size = 1 << 48

pub type Sign = unsigned | signed

// The position counts bits from the start of the drive's frame. A signed value is in two's
// complement.
pub data Signal {
  name: Text,
  position: Int,
  width: Int,
  sign: Sign,
  safe: i128,
  // An output may name an input of its group, which is its safe value once a block is unpacked.
  follows: Text? = none,
}

// What one drive sends or receives in a cycle. Its size needn't be a whole number of bytes.
pub data Frame { bits: Int = 0, signals: List<Signal> = [] }

// A run of identical drives. Their frames follow those of the group before, with no padding.
pub data Group {
  name: Text,
  drives: Int,
  inputs: Frame = Frame {},
  outputs: Frame = Frame {},
  // The name of an input that trips its drive when it changes to anything but zero.
  fault_input: Text? = none,
  // A miss is a pack with no unpack since the last. Each one in a row beyond these trips the group.
  tolerated_misses: Int? = none,
  trips_on_too_large: Bool = false,
}

pub type Direction = input | output

// A mistake in one frame. Each text is the name of a signal.
pub type Mistake =
  | negative_size
  | bad_width(Text)
  | outside_frame(Text)
  | bad_safe_value(Text)
  | repeated_name(Text)
  | overlap(Text, Text)

// The first text is the name of a group, and any others are names of its signals.
pub type WiringError =
  | repeated_group(Text)
  | negative_drives(Text)
  | too_big(Text)
  | bad_frame(Text, Direction, Mistake)
  | negative_misses(Text)
  | unknown_fault_input(Text, Text)
  | input_follows(Text, Text)
  // These two name an output, and then the input that it follows.
  | unknown_followed_input(Text, Text, Text)
  | followed_input_too_large(Text, Text, Text)

Mistake is Shown {
  fn text(self) -> Text {
    match self {
      :negative_size => "the size is negative"
      :bad_width(name) => "{name} isn't from 1 to 64 bits wide"
      :outside_frame(name) => "{name} isn't inside the frame"
      :bad_safe_value(name) => "the safe value of {name} doesn't fit its field"
      :repeated_name(name) => "two signals are named {name}"
      :overlap(first, second) => "{first} and {second} claim the same bit"
    }
  }
}

WiringError is Shown {
  fn text(self) -> Text {
    match self {
      :repeated_group(group) => "two groups are named {group}"
      :negative_drives(group) => "{group} has a negative number of drives"
      :too_big(group) => "{group} takes the machine past 2^48 drives, or a block past 2^48 bits"
      :bad_frame(group, direction, mistake) => "in the {direction.name} frame of {group}, {mistake}"
      :negative_misses(group) => "{group} tolerates a negative number of misses"
      :unknown_fault_input(group, input) => "{group} trips on {input}, but has no such input"
      :input_follows(group, input) => "in {group}, {input} is an input, so it can't follow one"
      :unknown_followed_input(group, output, input) =>
        "{output} follows {input}, but {group} has no such input"
      :followed_input_too_large(group, output, input) =>
        "in {group}, {output} follows {input}, but can't hold all of its values"
    }
  }
}

pub fn Group.frame(self, direction: Direction) -> read Frame {
  // The rules below use this too, so it has a claim of its own.
  claim result == if direction is :input { @inputs } else { @outputs }

  match direction {
    :input => @inputs
    :output => @outputs
  }
}

// Whether the group asks for any following or tripping. A list with such a group `needs_mapper`.
pub fn Group.is_protected(self) -> Bool {
  @fault_input is not none
    or @tolerated_misses is not none
    or @trips_on_too_large
    or @has_following_output()
}

pub fn Group.has_following_output(self) -> Bool {
  @outputs.signals.any(output => output.follows is not none)
}

// Whether a value is in the range of the signal's field.
pub inline fn Signal.fits(self, value: i128) -> Bool {
  require 1 <= @width <= 64
  claim result == can_hold(self, value)

  @lowest() <= value <= @highest()
}

pub fn Signal.lowest(self) -> i128 {
  require 1 <= @width <= 64

  if @sign is :signed { -(i128(1) << (@width - 1)) } else { 0 }
}

pub fn Signal.highest(self) -> i128 {
  require 1 <= @width <= 64

  (i128(1) << if @sign is :signed { @width - 1 } else { @width }) - 1
}

// A hash of the whole list, by which a mapper recognizes the signals that it has given out.
pub fn fingerprint(groups: [Group]) -> u64 {
  var hash = fnv.hash_64("")  // FNV's own start. From 0, any leading zeros would leave no trace.
  for group in groups {
    mix(edit hash, group.name, [group.drives])
    mix(edit hash, "", [group.tolerated_misses else -1, Int(group.trips_on_too_large)])
    mix(edit hash, group.fault_input else "", [Int(group.fault_input is none)])
    for direction in Direction.all {
      frame = group.frame(direction)
      mix(edit hash, "", [frame.bits, frame.signals.size])
      for Signal { name, position, width, sign, safe, follows } in frame.signals {
        mix(edit hash, name, [position, width, Int(sign), Int.wrap(safe)])
        mix(edit hash, follows else "", [Int(follows is none)])
      }
    }
  }

  hash
}

fn mix(edit hash: u64, name: Str, numbers: [Int]) {
  hash = fnv.hash_64(name, fnv.hash_64(u64(name.size).le_bytes(), hash))
  for number in numbers { hash = fnv.hash_64(u64.wrap(number).le_bytes(), hash) }
}

// Fails with the first mistake that it finds.
pub fn check(groups: [Group]) fails WiringError {
  claim succeeds == is_valid(groups)

  var names = Set<Str>(), drives = i128(0), input_bits = i128(0), output_bits = i128(0)
  for at, group in groups {
    invariant every name: Text {
      names.has(name) == any i in 0..at { groups[i].name == name }
    }

    invariant drives == first_drive(groups, at)
    invariant input_bits == first_bit(groups, at, :input)
    invariant output_bits == first_bit(groups, at, :output)
    invariant every i in 0..at { is_valid_at(groups, i) }

    if names.has(group.name) { fail :repeated_group(group.name) }
    names.add(group.name)
    check_group(group)

    drives += group.drives
    input_bits += i128(group.drives) * group.inputs.bits
    output_bits += i128(group.drives) * group.outputs.bits
    if max(drives, max(input_bits, output_bits)) > max_size { fail :too_big(group.name) }
  }
}

fn check_group(group: Group) fails WiringError {
  claim succeeds == is_valid_group(group)

  if group.drives < 0 { fail :negative_drives(group.name) }
  if max(group.inputs.bits, group.outputs.bits) > max_size { fail :too_big(group.name) }
  check_frame(group.inputs) catch mistake { fail :bad_frame(group.name, :input, mistake) }
  check_frame(group.outputs) catch mistake { fail :bad_frame(group.name, :output, mistake) }

  // Inputs may overlap, so that a status word can be read both whole and as flags.
  if find_overlap(group.outputs.signals) is some((first, second)) {
    fail :bad_frame(group.name, :output, :overlap(first.name, second.name))
  }

  if group.tolerated_misses is some(misses) and misses < 0 { fail :negative_misses(group.name) }
  if group.fault_input is some(name) and not group.inputs.signals.any(it => it.name == name) {
    fail :unknown_fault_input(group.name, name)
  }

  check_following(group)
}

fn check_following(group: Group) fails WiringError {
  proved require is_sound(group.inputs), is_sound(group.outputs)
  proved require has_distinct_names(group.inputs.signals)
  claim succeeds == follows_soundly(group)

  inputs = group.inputs.signals
  var index_of = Map<Str, Size>()
  for index, input in inputs {
    invariant every i in 0..index { index_of.get(inputs[i].name) == i }
    invariant every name, i in index_of { i < index and inputs[i].name == name }

    if input.follows is not none { fail :input_follows(group.name, input.name) }
    index_of[input.name] = index
  }

  for output in group.outputs.signals {
    name = output.follows else continue
    index = index_of.get(name) else fail :unknown_followed_input(group.name, output.name, name)
    if not (output.fits(inputs[index].lowest()) and output.fits(inputs[index].highest())) {
      fail :followed_input_too_large(group.name, output.name, name)
    }
  }
}

fn check_frame(frame: Frame) fails Mistake {
  claim succeeds == (is_sound(frame) and has_distinct_names(frame.signals))

  if frame.bits < 0 { fail :negative_size }
  var names = Set<Str>()
  for at, signal in frame.signals {
    invariant every name: Text {
      names.has(name) == any i in 0..at { frame.signals[i].name == name }
    }

    if not (1 <= signal.width <= 64) { fail :bad_width(signal.name) }
    if not (0 <= signal.position <= frame.bits - signal.width) { fail :outside_frame(signal.name) }
    if not signal.fits(signal.safe) { fail :bad_safe_value(signal.name) }

    if names.has(signal.name) { fail :repeated_name(signal.name) }
    names.add(signal.name)
  }
}

// Returns two signals that claim the same bit, if there are any.
fn find_overlap(signals: [Signal]) -> (Signal, Signal)? {
  proved require every signal in signals {
    0 <= signal.position <= max_size and 1 <= signal.width <= 64
  }

  claim (result is none) == share_no_bit(signals)

  sorted = signals.sorted_by(signal => signal.position)
  for i in 1..sorted.size {
    if sorted[i - 1].position + sorted[i - 1].width > sorted[i].position {
      return (sorted[i - 1], sorted[i])
    }
  }

  none
}

// Whether a wiring list follows all the rules.
pub spec fn is_valid(groups: [Group]) -> Bool {
  every at in 0..groups.size { is_valid_at(groups, at) }
}

// The group is valid, has a name of its own, and doesn't take the machine past its limits.
pub spec fn is_valid_at(groups: [Group], at: Int) -> Bool {
  0 <= at < groups.size
    and is_valid_group(groups[at])
    and (every i in 0..at { groups[i].name != groups[at].name })
    and first_drive(groups, at + 1) <= max_size
    and first_bit(groups, at + 1, :input) <= max_size
    and first_bit(groups, at + 1, :output) <= max_size
}

pub spec fn is_valid_group(group: Group) -> Bool {
  group.drives >= 0
    and group.inputs.bits <= max_size
    and group.outputs.bits <= max_size
    and is_sound(group.inputs)
    and has_distinct_names(group.inputs.signals)
    and is_sound(group.outputs)
    and has_distinct_names(group.outputs.signals)
    and share_no_bit(group.outputs.signals)
    and not (group.tolerated_misses is some(misses) and misses < 0)
    and follows_soundly(group)
    and (if group.fault_input is some(name) {
      any input in group.inputs.signals { input.name == name }
    } else {
      true
    })
}

// Whether only outputs follow, and each can hold every value of the input that it names.
pub spec fn follows_soundly(group: Group) -> Bool {
  (every input in group.inputs.signals { input.follows is none })
    and every output in group.outputs.signals {
      output.follows is none or any input in group.inputs.signals { can_follow(output, input) }
    }
}

pub spec fn can_follow(output: Signal, input: Signal) -> Bool {
  output.follows == input.name and every value in -(1 << 64)..1 << 64 {
    if can_hold(input, value) { can_hold(output, value) }
  }
}

// Whether any group follows or trips.
pub spec fn has_options(groups: [Group]) -> Bool {
  any group in groups {
    group.fault_input is not none
      or group.tolerated_misses is not none
      or group.trips_on_too_large
      or any output in group.outputs.signals { output.follows is not none }
  }
}

// The number of a group's first drive. Past the last group, it's the number of drives.
pub spec fn first_drive(groups: [Group], at: Int) -> Int {
  if 0 < at <= groups.size { first_drive(groups, at - 1) + groups[at - 1].drives } else { 0 }
}

// The bit of the block at which a group's frames start. Past the last group, it's where they end.
pub spec fn first_bit(groups: [Group], at: Int, direction: Direction) -> Int {
  if not 0 < at <= groups.size { return 0 }
  before = groups[at - 1]
  first_bit(groups, at - 1, direction) + before.drives * before.frame(direction).bits
}

pub spec fn has_distinct_names(signals: [Signal]) -> Bool {
  every j in 0..signals.size {
    every i in 0..j { signals[i].name != signals[j].name }
  }
}

pub spec fn share_no_bit(signals: [Signal]) -> Bool {
  every i in 0..signals.size {
    every j in 0..signals.size { i == j or are_apart(signals[i], signals[j]) }
  }
}

spec fn are_apart(a: Signal, b: Signal) -> Bool {
  a.position + a.width <= b.position or b.position + b.width <= a.position
}

// Whether each signal is inside the frame, and can hold its own safe value.
pub spec fn is_sound(frame: Frame) -> Bool {
  frame.bits >= 0 and every signal in frame.signals {
    1 <= signal.width <= 64
      and 0 <= signal.position
      and signal.position + signal.width <= frame.bits
      and can_hold(signal, signal.safe)
  }
}

pub spec fn can_hold(signal: Signal, value: Int) -> Bool {
  if not (1 <= signal.width <= 64) { return false }
  values = 1 << signal.width
  if signal.sign is :signed { -values <= 2 * value < values } else { 0 <= value < values }
}

pub spec fn is_in_group(groups: [Group], group: Int, drive: Int) -> Bool {
  first_drive(groups, group) <= drive < first_drive(groups, group + 1)
}

// How many bytes it takes to hold all the frames.
pub spec fn block_size(groups: [Group], direction: Direction) -> Int {
  (first_bit(groups, groups.size, direction) + 7) / 8
}

pub spec fn has_name(groups: [Group], direction: Direction, group_name: Str, name: Str) -> Bool {
  any group in groups {
    group.name == group_name
      and any signal in group.frame(direction).signals { signal.name == name }
  }
}

// Whether this is the signal that the wiring list has by these names.
pub spec fn is_named(
  groups: [Group],
  direction: Direction,
  group: Int,
  signal: Signal,
  group_name: Str,
  name: Str,
) -> Bool {
  0 <= group < groups.size
    and groups[group].name == group_name
    and groups[group].frame(direction).signals.has(signal)
    and signal.name == name
}

// The bit of the block at which a signal starts, for one of its group's drives.
pub spec fn start_of(
  groups: [Group],
  direction: Direction,
  group: Int,
  signal: Signal,
  drive: Int,
) -> Int {
  require 0 <= group < groups.size

  frames_before = drive - first_drive(groups, group)
  first_bit(groups, group, direction)
    + frames_before * groups[group].frame(direction).bits
    + signal.position
}

// Whether the value fits the signal, and each of its bits is in the block, lowest first from
// `start`.
pub spec fn has_value(block: [u8], start: Int, signal: Signal, value: Int) -> Bool {
  can_hold(signal, value)
    and every k in 0..signal.width { bit_at(block, start + k) == has_bit(u64.wrap(value), k) }
}

pub proof fn groups_are_in_order(groups: [Group], direction: Direction, first: Int, second: Int) {
  require is_valid(groups), 0 <= first <= second <= groups.size
  decreases second
  claim first_drive(groups, first) <= first_drive(groups, second)
  claim first_bit(groups, first, direction) <= first_bit(groups, second, direction)

  if first < second { groups_are_in_order(groups, direction, first, second - 1) }
}

// Whether the signal is in the group's frame, and the drive is in the group.
pub spec fn is_wired(
  groups: [Group],
  direction: Direction,
  group: Int,
  signal: Signal,
  drive: Int,
) -> Bool {
  0 <= group < groups.size
    and groups[group].frame(direction).signals.has(signal)
    and is_in_group(groups, group, drive)
}

// Whether one drive's output claims a bit of the block.
pub spec fn claims_bit(groups: [Group], group: Int, signal: Signal, drive: Int, bit: Int) -> Bool {
  is_wired(groups, :output, group, signal, drive)
    and 0 <= bit - start_of(groups, :output, group, signal, drive) < signal.width
}

// Whether any output claims a bit of the block.
pub spec fn is_mapped(groups: [Group], bit: Int) -> Bool {
  any group in 0..groups.size {
    any signal in groups[group].outputs.signals {
      any drive in first_drive(groups, group)..first_drive(groups, group + 1) {
        claims_bit(groups, group, signal, drive, bit)
      }
    }
  }
}

pub spec fn keeps_unmapped_bits(groups: [Group], before: [u8], after: [u8]) -> Bool {
  every bit in 0..8 * after.size {
    is_mapped(groups, bit) or bit_at(after, bit) == bit_at(before, bit)
  }
}

// In a valid list, two outputs never claim the same bit of the block, whichever drives have them.
pub proof fn no_bit_is_claimed_twice(
  groups: [Group],
  bit: Int,
  group: Int,
  signal: Signal,
  drive: Int,
  other_group: Int,
  other_signal: Signal,
  other_drive: Int,
) {
  require is_valid(groups)
  require claims_bit(groups, group, signal, drive, bit),
    claims_bit(groups, other_group, other_signal, other_drive, bit)
  claim group == other_group and signal == other_signal and drive == other_drive

  prove is_valid_at(groups, group) and is_valid_at(groups, other_group)
  prove first_bit(groups, group, :output) <= bit < first_bit(groups, group + 1, :output)

  if group < other_group { groups_are_in_order(groups, :output, group + 1, other_group) }
  if other_group < group { groups_are_in_order(groups, :output, other_group + 1, group) }
}
