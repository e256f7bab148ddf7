// The opcode space, which hands out prefixes as a buddy allocator hands out memory.
import ./patterns { Block, Pattern, Width, all_words, word_bits }

pub type Space {
  pub readonly reserved: List<Pattern>,
  pub readonly assigned: List<Block>,
  pub readonly free: List<Block>,
}
  // A reserved word is in no block. Any other is in exactly one, which is assigned or free.
  claim every word: u16 {
    holders(@assigned, word) + holders(@free, word)
      == if is_reserved(@reserved, word) { 0 } else { 1 }
  }

pub spec fn holders(blocks: [Block], word: u16) -> Int { blocks.count(block => block.has(word)) }

pub spec fn is_reserved(reserved: [Pattern], word: u16) -> Bool {
  any pattern in reserved { pattern.has(word) }
}

// How many patterns lie in the blocks of at least this order.
pub spec fn supply(blocks: [Block], least_order: Int) -> Int {
  blocks.sum(block => if block.order >= least_order { 1 << block.order } else { 0 })
}

// Taking a block of `order` costs each size up to that just its patterns. A larger size loses one
// whole block if there was nothing smaller to split, and otherwise loses nothing.
pub spec fn is_taken_from(before: [Block], after: [Block], order: Width) -> Bool {
  every least in 0..=word_bits {
    supply(before, least) - supply(after, least)
      == if least <= order {
        1 << order
      } else if supply(before, least) == supply(before, order) {
        1 << least
      } else {
        0
      }
  }
}

// The free blocks are as large as can be: any block with no reserved word lies within one of them.
pub spec fn holds_every_clear_block(free: [Block], reserved: [Pattern]) -> Bool {
  every clear: Block {
    if every pattern in reserved { pattern.misses(clear) } { containers(free, clear) >= 1 }
  }
}

// How many of the blocks have all of `inner`.
pub spec fn containers(blocks: [Block], inner: Block) -> Int {
  blocks.count(block => block.contains(inner))
}

pub fn Space.new(reserved: [Pattern]) -> Space {
  claim result.reserved == reserved and result.assigned.is_empty()
  claim holds_every_clear_block(result.free, reserved)

  var free: List<Block> = [all_words]
  for pattern in reserved { free = without(free, pattern) }

  Space { reserved, assigned: [], free }
}

// The same free blocks, with the other words divided anew between reserved and assigned.
pub fn Space.redivided(take self, reserved: [Pattern], assigned: [Block]) -> Space {
  proved require every word: u16 {
    holders(assigned, word) + holders(@free, word)
      == if is_reserved(reserved, word) { 0 } else { 1 }
  }

  Space { reserved, assigned, free: @free }
}

// Cuts a pattern's words out of the blocks, and keeps what's left in pieces as large as can be.
fn without(blocks: [Block], pattern: Pattern) -> List<Block> {
  claim every word: u16 {
    holders(result, word) == if pattern.has(word) { 0 } else { holders(blocks, word) }
  }

  claim every clear: Block {
    if pattern.misses(clear) { containers(result, clear) >= containers(blocks, clear) }
  }

  var pending = copy blocks, kept = List<Block>()
  while pending.pop() is some(block) {
    invariant every clear: Block {
      if pattern.misses(clear) {
        containers(kept, clear) + containers(pending, clear) >= containers(blocks, clear)
      }
    }

    invariant every word: u16 {
      holders(kept, word)
        == if pattern.has(word) { 0 } else { holders(blocks, word) - holders(pending, word) }
    }

    if pattern.misses(block) {
      kept.push(block)
    } else if not pattern.covers(block) {
      (low, high) = block.halves()
      pending.push(low)
      pending.push(high)
    }
  }

  kept
}

// Assigns a prefix that leaves `order` bits for operands. It comes from the smallest free block
// that's large enough, so a list that can fit at all fits in whatever order it's assigned.
pub fn Space.assign(edit self, order: Width) -> Block? {
  claim @reserved == old @reserved
  claim (result is none) == (old @free).all(block => block.order < order)
  claim if result is some(block) {
    block.order == order and @assigned == old @assigned + [block]
  }

  claim if result is not none { is_taken_from(old @free, @free, order) }

  at = try @free.find_min_by(block => (block.order < order, block.order, block.prefix))
  if @free[at].order < order { return none }

  spec taken = @free[at].order
  prove every least in order..=taken { supply(@free, least) == supply(@free, order) }
  prove every least in taken + 1..=word_bits { supply(@free, least) < supply(@free, order) } by {
    // The block that's taken counts at `order`, and not at any size above its own.
    supply_drops(@free, at, order, least)
  }

  var block = @free.swap_remove(at)
  while block.order > order {
    invariant order <= block.order <= taken
    invariant every least in 0..=word_bits {
      supply(old @free, least) - supply(@free, least)
        == if least <= taken { 1 << max(least, block.order) } else { 0 }
    }

    invariant every word: u16 {
      holders(@free, word) + Int(block.has(word)) == holders(old @free, word)
    }

    (low, high) = block.halves()
    @free.push(high)
    block = low
  }

  @assigned.push(block)
  block
}

pub proof fn supply_drops(blocks: [Block], at: Int, low: Int, high: Int) {
  require 0 <= at < blocks.size, low <= blocks[at].order < high
  claim supply(blocks, high) < supply(blocks, low)
}

pub proof fn supply_is_whole_blocks(blocks: [Block], order: Width) {
  claim supply(blocks, order) >= 0 and supply(blocks, order) % (1 << order) == 0

  if blocks.last() is some(last) { supply_is_whole_blocks(blocks[..blocks.size - 1], order) }
}
