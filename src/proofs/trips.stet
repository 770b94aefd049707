part of trips

// Whether this is the watch for one of the groups.
spec fn Watch.is_for(self, groups: [Group], g: Int) -> Bool {
  0 <= g < groups.size
    and @drives.first == first_drive(groups, g)
    and @drives.first + @drives.count == first_drive(groups, g + 1)
    and @drives.first + @drives.count <= first_drive(groups, groups.size)
    and @tolerated_misses == groups[g].tolerated_misses
    and @trips_on_too_large == groups[g].trips_on_too_large
    and if @fault is some(fault) {
      fault.last.size == @drives.count and fault.input.drive_count() == @drives.count
    } else {
      true
    }
}

// Whether it has the group's fault input, if there is one, and has seen no block.
spec fn Watch.is_new(self, group: Group, g: Int, inputs: Inputs) -> Bool {
  name = group.fault_input else return @fault is none
  @fault is some(fault)
    and inputs.is_named(fault.input, g, name)
    and every code in fault.last { code == 0 }
}

// The same as `has_noted_faults`, while the other groups may still be waiting for their turn.
spec fn Watch.has_noted(self, before: Trips, inputs: Inputs, g: Int, latches: Latches) -> Bool {
  Latches { causes, waiting, .. } = latches
  identical(@fault?.input, before.fault_input(g))
    and causes.size == before.causes().size
    and every drive, cause in causes {
      if @drives.first <= drive < @drives.first + @drives.count {
        cause == first_cause(before.causes()[drive], before.is_new_fault(inputs, g, drive), :fault)
          and waiting.get(drive) == before.will_have_fault_waiting(inputs, g, drive)
          and if @fault is some(Fault { input, last }) {
            inputs.value(input, drive)
              == widened(input.signal(), last.get(drive - @drives.first) else 0)
          } else {
            true
          }
      }
    }
}

proof fn watches_are_in_order(trips: Trips) {
  claim every j in 0..trips.groups.size + 1 {
    every i in 0..j + 1 { first_drive(trips.groups, i) <= first_drive(trips.groups, j) }
  }
}

spec fn is_new_code(codes: [Int], last: [Int], i: Int) -> Bool {
  0 <= i < min(codes.size, last.size) and codes[i] != 0 and codes[i] != last[i]
}

// The same as `will_have_fault_waiting`, for a drive whose index among the codes is `i`.
spec fn Latches.will_wait(self, drive: Int, codes: [Int], last: [Int], i: Int) -> Bool {
  if 0 <= i < min(codes.size, last.size) and codes[i] != last[i] {
    codes[i] != 0 and @causes.get(drive) is some(some(_))
  } else {
    @waiting.get(drive) == true
  }
}
