// Remembers what's been found at each position of an array, in two bits. Nothing is remembered
// about the positions that there's no room for.

pub const per_block = 64

pub type Block { specks: u64 = 0, artwork: u64 = 0 }

pub fn Block.new() -> Block { Block {} }

// Whether a position is remembered as a speck, or else as artwork.
pub spec fn has(blocks: [Block], at: Int, as_speck: Bool) -> Bool {
  opaque

  0 <= at < blocks.size * per_block
    and has_bit(
      if as_speck { blocks[at / per_block].specks } else { blocks[at / per_block].artwork },
      at % per_block,
    )
}

pub inline fn is_speck(blocks: [Block], at: Size) -> Bool {
  claim result == has(blocks, at, true)

  blocks.get(at / per_block) is some(block) and block.specks & bit_for(at) != 0
}

pub inline fn is_artwork(blocks: [Block], at: Size) -> Bool {
  claim result == has(blocks, at, false)

  blocks.get(at / per_block) is some(block) and block.artwork & bit_for(at) != 0
}

pub inline fn remember(edit blocks: [Block], at: Size, as_speck: Bool) {
  claim every other: Size {
    every kind: Bool {
      has(blocks, other, kind)
        == (has(old blocks, other, kind)
          or (other == at and kind == as_speck and at / per_block < blocks.size))
    }
  }

  edit block = blocks.get(at / per_block) else return
  if as_speck { block.specks |= bit_for(at) } else { block.artwork |= bit_for(at) }
}

pub fn forget(edit blocks: [Block]) {
  claim every at: Size { not has(blocks, at, true) and not has(blocks, at, false) }

  blocks.fill(Block {})
}

inline fn bit_for(at: Size) -> u64 { u64(1) << (at % per_block) }
