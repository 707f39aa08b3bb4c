// Remembers what's been found at each position of an array, in two bits. Nothing is remembered
// about the positions that there's no room for.

pub const per_block = 64

pub type Block { specks: u64 = 0, artwork: u64 = 0 }

pub fn Block.new() -> Block { Block {} }

pub inline fn is_speck(blocks: [Block], at: Size) -> Bool {
  blocks.get(at / per_block) is some(block) and block.specks & bit_for(at) != 0
}

pub inline fn is_artwork(blocks: [Block], at: Size) -> Bool {
  blocks.get(at / per_block) is some(block) and block.artwork & bit_for(at) != 0
}

pub inline fn remember(edit blocks: [Block], at: Size, as_speck: Bool) {
  edit block = blocks.get(at / per_block) else return
  if as_speck { block.specks |= bit_for(at) } else { block.artwork |= bit_for(at) }
}

pub fn forget(edit blocks: [Block]) { blocks.fill(Block {}) }

inline fn bit_for(at: Size) -> u64 { u64(1) << (at % per_block) }
