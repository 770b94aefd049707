// Unpacks and packs with both directions in hand, as following and tripping need.

import ./inputs { Inputs }
import ./outputs { Outputs }
import ./plan { ShortBlock }

pub data Mapper { inputs: Inputs, outputs: Outputs }

// Updates every input from a block, and trips the drives that have a new fault in it. It serves any
// wiring list. If the block is too short, nothing changes.
pub fn Mapper.unpack(edit self, block: [u8]) fails ShortBlock {
  claim never allocates

  @check_halves()
  @inputs.read(block)
  @outputs.note_unpack(@inputs)
}

// Trips the drives that are due to, and then does what `Outputs.pack` does, for any wiring list. If
// the block is too short, nothing changes.
pub fn Mapper.pack(edit self, edit block: [u8]) -> Int fails ShortBlock {
  claim never allocates

  @check_halves()
  @outputs.trip_and_pack(edit block)
}

// The fields are public, so a program could put a mapper together from two others.
fn Mapper.check_halves(self) {
  if @inputs.fingerprint() != @outputs.fingerprint() {
    panic("the mapper's inputs and outputs are from different wiring lists")
  }
}
