// Moves signals between drives' tightly packed frames and a controller's aligned values.

pub module

import ./src/wiring

pub type Sign = wiring.Sign
pub type Signal = wiring.Signal
pub type Frame = wiring.Frame
pub type Group = wiring.Group
pub type Direction = wiring.Direction
pub type Mistake = wiring.Mistake
pub type WiringError = wiring.WiringError
