// The opcode space, which hands out prefixes as a buddy allocator hands out memory.
import ./patterns { Block, Pattern, Width, all_words }

pub type Space {
  pub readonly reserved: List<Pattern>,
  pub readonly assigned: List<Block>,
  pub readonly free: List<Block>,
}
  // A reserved word is in no block. Any other is in exactly one, which is assigned or free.
  claim every word: u16 {
    holders(@assigned, word) + holders(@free, word)
      == if is_reserved(@reserved, word) { 0 } else { 1 }
  }

pub spec fn holders(blocks: [Block], word: u16) -> Int { blocks.count(block => block.has(word)) }

pub spec fn is_reserved(reserved: [Pattern], word: u16) -> Bool {
  any pattern in reserved { pattern.has(word) }
}

pub fn Space.new(reserved: [Pattern]) -> Space {
  claim result.reserved == reserved and result.assigned.is_empty()

  var free: List<Block> = [all_words]
  for pattern in reserved { free = without(free, pattern) }

  Space { reserved, assigned: [], free }
}

// Cuts a pattern's words out of the blocks, and keeps what's left in pieces as large as can be.
fn without(blocks: [Block], pattern: Pattern) -> List<Block> {
  claim every word: u16 {
    holders(result, word) == if pattern.has(word) { 0 } else { holders(blocks, word) }
  }

  var pending = copy blocks, kept = List<Block>()
  while pending.pop() is some(block) {
    invariant every word: u16 {
      holders(kept, word)
        == if pattern.has(word) { 0 } else { holders(blocks, word) - holders(pending, word) }
    }

    if pattern.misses(block) {
      kept.push(block)
    } else if not pattern.covers(block) {
      (low, high) = block.halves()
      pending.push(low)
      pending.push(high)
    }
  }

  kept
}

// Assigns a prefix that leaves `order` bits for operands. It comes from the smallest free block
// that's large enough, so a list that can fit at all fits in whatever order it's assigned.
pub fn Space.assign(edit self, order: Width) -> Block? {
  claim @reserved == old @reserved
  claim (result is none) == (old @free).all(block => block.order < order)
  claim if result is some(block) {
    block.order == order and @assigned == old @assigned + [block]
  }

  at = try @free.find_min_by(block => (block.order < order, block.order, block.prefix))
  if @free[at].order < order { return none }

  var block = @free.swap_remove(at)
  while block.order > order {
    invariant every word: u16 {
      holders(@free, word) + Int(block.has(word)) == holders(old @free, word)
    }

    (low, high) = block.halves()
    @free.push(high)
    block = low
  }

  @assigned.push(block)
  block
}
