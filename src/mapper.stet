// Unpacks and packs with both directions in hand, as following and tripping need.

import ./inputs { Inputs }
import ./outputs { Outputs }
import ./plan { ShortBlock }
import ./wiring

pub data Mapper { inputs: Inputs, outputs: Outputs }

// Whether the two halves belong together, as they do from `compile` on.
pub spec fn Mapper.is_whole(self) -> Bool {
  @inputs.fingerprint() == @outputs.fingerprint() and @outputs.reads(@inputs)
}

// Updates every input from a block, and trips the drives that have a new fault in it. It serves any
// wiring list. If the block is too short, nothing changes.
pub fn Mapper.unpack(edit self, block: [u8]) fails ShortBlock {
  claim never allocates
  claim terminates
  claim fails == (block.size < old @inputs.block_size())
  claim if fails { identical(self, old self) } else { @inputs.are_from(block) }
  claim @outputs.has_same_values(old @outputs) and @outputs.has_same_marks(old @outputs)
  claim @outputs.keeps_trips(old @outputs) and @outputs.has_same_forces(old @outputs)
  claim if not @outputs.needs_mapper() { identical(@outputs, old @outputs) }
  claim if (old self).is_whole() { @is_whole() }
  claim if succeeds {
    every group: Int { not @outputs.awaits_block(group) }
  }

  claim if succeeds and (old self).is_whole() { @outputs.follows(@inputs) }
  claim if succeeds and (old self).is_whole() and @outputs.needs_mapper() {
    @outputs.has_noted_unpack(old @outputs, @inputs)
  }

  @check_halves()
  @inputs.read(block)
  @outputs.note_unpack(@inputs)
}

// Trips the drives that are due to, and then does what `Outputs.pack` does, for any wiring list. If
// the block is too short, nothing changes.
pub fn Mapper.pack(edit self, edit block: [u8]) -> Int fails ShortBlock {
  claim never allocates
  claim terminates
  claim fails == ((old block).size < old @outputs.block_size())
  claim if fails { block == old block }
  claim if succeeds {
    @outputs.are_in(block) and result == @outputs.too_large_count()
  }

  claim wiring.keeps_unmapped_bits(@outputs.groups(), old block, block)
  claim if (old self).is_whole() { @is_whole() }
  claim if fails or not @outputs.needs_mapper() {
    identical(self, old self)
  } else {
    identical(@inputs, old @inputs) and @outputs.has_noted_pack(old @outputs)
  }

  @check_halves()
  @outputs.trip_and_pack(edit block)
}

// The fields are public, so a program could put a mapper together from two others.
fn Mapper.check_halves(self) {
  if @inputs.fingerprint() != @outputs.fingerprint() {
    panic("the mapper's inputs and outputs are from different wiring lists")
  }
}
