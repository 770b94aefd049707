// Moves signals between drives' tightly packed frames and a controller's aligned values.

pub module

// A guard that failed would stop a controller in the middle of a cycle, so each has to be proved.
must only panic explicitly

import ./src/columns
import ./src/inputs
import ./src/mapper
import ./src/outputs
import ./src/plan
import ./src/trips
import ./src/wiring

pub type Sign = wiring.Sign
pub type Signal = wiring.Signal
pub type Frame = wiring.Frame
pub type Group = wiring.Group
pub type Direction = wiring.Direction
pub type Mistake = wiring.Mistake
pub type WiringError = wiring.WiringError

pub type Mapper = mapper.Mapper
pub type Inputs = inputs.Inputs
pub type Input = inputs.Input
pub type Outputs = outputs.Outputs
pub type Output = outputs.Output
pub type TooLarge = outputs.TooLarge
pub type TripCause = trips.TripCause
pub type Drives = columns.Drives
pub type Slot = columns.Slot
pub type SlotBits = columns.SlotBits
pub type Offset = columns.Offset
pub type UnknownSignal = plan.UnknownSignal
pub type ShortBlock = plan.ShortBlock

// Checks a wiring list and builds its plans. The groups are in the order of their frames.
pub fn compile(groups: [Group]) -> Mapper fails WiringError {
  claim never panics
  claim terminates
  claim succeeds == wiring.is_valid(groups)
  claim if succeeds {
    result.inputs.groups() == groups and result.outputs.groups() == groups
  }

  claim if succeeds {
    result.inputs.is_fresh() and result.outputs.is_fresh() and result.is_whole()
  }

  wiring.check(groups)
  planned = inputs.plan_inputs(groups)
  Mapper { outputs: outputs.plan_outputs(groups, planned), inputs: planned }
}
