// Why a reset finds all of a drive's outputs side by side.

part of outputs

proof fn writers_are_in_order(outputs: Outputs) {
  claim every j, later in outputs.writers {
    every i in 0..j {
      Drives { first, count } = outputs.writers[i].drives
      first <= later.drives.first and first + count <= later.drives.first + later.drives.count
    }
  } by {
    plan.mappings_are_listed(outputs.plan)
    (a, b) = (outputs.plan.mappings[i].group, outputs.plan.mappings[j].group)
    wiring.groups_are_in_order(outputs.groups(), :output, a, b)
    wiring.groups_are_in_order(outputs.groups(), :output, a + 1, b + 1)
  }
}
