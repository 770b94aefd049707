import random
import ./columns { Shift }
import ./wiring { Frame }
import /tests/helpers/machines { any_machine, signal }

// Plans one drive, whose signals each have a position and a width.
fn plan_of(fields: [(Int, Int)]) -> Plan {
  signals = fields.map(((position, width)) => signal("at {position}", position, width))
  Plan([Group { name: "axes", drives: 1, inputs: Frame { bits: 256, signals } }], :input)
}

test "signals that move by the same distance share a shift" {
  expect plan_of([(0, 16), (16, 16), (32, 32)]).shift_count() == 1

  // These keep their spacing, though none starts on a byte or fills its slot.
  plan = plan_of([(3, 12), (19, 1), (35, 9)])
  expect plan.columns.size == 1
  expect plan.columns[0].shifts == [Shift { mask: 0x1ff_0001_0fff, distance: 61 }]
}

test "a shift can take a signal around the end of the word" {
  plan = plan_of([(0, 16), (16, 32), (48, 16)])
  expect plan.shift_count() == 1
  expect plan.mappings.map(it => (it.signal.position, it.slot.offset))
    == [(16, 0), (0, 48), (48, 32)]
}

test "neighboring flags move by different distances" {
  plan = plan_of([(0, 1), (1, 1), (2, 1)])
  expect plan.columns[0].shifts.map(shift => shift.distance) == [0, 7, 14]
}

test "a new word starts when the slots are full, or a signal is too far away" {
  expect plan_of([(0, 17), (17, 17), (34, 1)]).columns.size == 2
  expect plan_of([(0, 8), (56, 8)]).columns.size == 1
  expect plan_of([(0, 8), (57, 8)]).columns.size == 2
}

test "a window starts on a byte unless its signal wouldn't fit" {
  expect plan_of([(15, 57)]).columns[0].windows.first_bit == 8
  expect plan_of([(15, 58)]).columns[0].windows.first_bit == 15
}

test "each signal has an aligned slot of its own, and no distance is repeated" (seed: u32) {
  var rng = random.new(seed)
  groups = any_machine(edit rng)
  wiring.check(groups)
  direction = each(Direction.all)
  plan = Plan(groups, direction)
  expect plan.mappings.size == groups.sum(group => group.frame(direction).signals.size)

  var used = List.filled(plan.word_count * 8, false)
  for Mapping { signal: field, slot, .. } in plan.mappings {
    expect slot.offset % slot.bits == 0 and slot.bits >= field.width
    for word in slot.start..slot.start + slot.drives.count {
      for byte in slot.offset / 8..(slot.offset + slot.bits) / 8 {
        expect not replace(edit used[word * 8 + byte], true)
      }
    }
  }

  for column in plan.columns {
    expect Set.of(column.shifts.map(shift => shift.distance)).size == column.shifts.size
  }
}
