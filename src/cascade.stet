// Follows a chain of lines that set each other off, as extension words do when each one pushes
// another label out of reach.
//
// Reading every line in each round takes quadratic time if the chain is long. So the triggers are
// the leaves of a tree, and a branch is only looked at once enough lines have fired for it to
// matter.

// A line fires once `count` of the lines from `start` up to `end` have.
pub data Trigger { start: Size, end: Size, count: Int }

// `before[at]` is how many of the lines before `at` fired, and it has one more item for them all.
// In each of the `rounds`, the lines fired that the earlier rounds had set off.
pub data Cascade { before: List<Int>, rounds: Int }

// Each line fired at most once, and only if its trigger was met.
pub spec fn is_justified(triggers: [Trigger?], before: [Int]) -> Bool {
  before.size == triggers.size + 1 and before[0] == 0 and every at, each in triggers {
    before[at + 1] == before[at]
      or (before[at + 1] == before[at] + 1
        and each is some(Trigger { start, end, count })
        and start <= end < before.size
        and before[end] - before[start] >= count)
  }
}

// `triggers` has an item for each line.
pub fn follow(triggers: [Trigger?]) -> Cascade {
  claim is_justified(triggers, result.before)

  var fired = Fired(triggers.size), tree = Tree(triggers), rounds = 0
  loop {
    var due = List<Size>()
    if not tree.lines.is_empty() { _ = tree.collect(1, fired, edit due) }
    if due.is_empty() { break }

    rounds += 1
    for at in due {
      invariant is_justified(triggers, fired.counts())

      // The tree only says where to look, so that it needs no proof.
      if triggers[at] is some(Trigger { start, end, count })
          and start <= end
          and fired.between(start, end) >= count
          and fired.between(at, at + 1) == 0 {
        fired.add(at)
      }
    }
  }

  Cascade { before: List.filled_by(triggers.size + 1, at => fired.before(at)), rounds }
}

const block_size = 128

// The count of fired lines before a position is in two parts, so that a line changes few of them.
type Fired { before_block: List<Int>, within_block: List<Int> }
  claim @within_block.size <= @before_block.size * block_size

fn Fired.new(line_count: Size) -> Fired {
  Fired {
    before_block: List.filled(line_count / block_size + 1, 0),
    within_block: List.filled(line_count + 1, 0),
  }
}

spec fn Fired.counts(self) -> [Int] {
  range_list(0, @within_block.size)
    .map(at => (@before_block.get(at / block_size) else 0) + @within_block[at])
}

inline fn Fired.before(self, at: Size) -> Int { @before_block[at / block_size] + @within_block[at] }
inline fn Fired.between(self, start: Size, end: Size) -> Int { @before(end) - @before(start) }

fn Fired.add(edit self, line: Size) {
  claim @counts().size == (old self).counts().size
    and every at, count in (old self).counts() { @counts()[at] == count + Int(at > line) }

  next_block = line / block_size + 1
  for at in line + 1..min(next_block * block_size, @within_block.size) { @within_block[at] += 1 }
  for block in next_block..@before_block.size { @before_block[block] += 1 }
}

// A node's trigger spans those below it, and is met no later than any of them. The root is node 1,
// node n is above 2n and 2n + 1, and the second half are the triggers of `lines`.
data Tree { nodes: List<Trigger>, lines: List<Size> }

fn Tree.new(triggers: [Trigger?]) -> Tree {
  var leaves = List<(Size, Trigger)>()
  for at, each in triggers {
    if each is some(trigger) and trigger.count <= trigger.end - trigger.start {
      leaves.push((at, trigger))
    }
  }

  // A branch is seldom looked at in vain if its triggers have much the same span.
  leaves.sort_by(((_, leaf)) => ((leaf.end - leaf.start).bit_width(), leaf.start, leaf.end))
  var nodes = List.filled(leaves.size, Trigger { start: 0, end: 0, count: 0 })
  for (_, leaf) in leaves { nodes.push(leaf) }
  for node in reverse 1..leaves.size {
    (left, right) = (nodes[2 * node], nodes[2 * node + 1])
    nodes[node] = Trigger {
      start: min(left.start, right.start),
      end: max(left.end, right.end),
      count: 0,
    }
  }

  Tree { nodes, lines: leaves.map(((at, _)) => at) }
}

// Adds the lines below this node whose triggers are newly met. Returns how many more lines in its
// span have to fire before another could be.
fn Tree.collect(edit self, node: Size, fired: Fired, edit due: List<Size>) -> Int {
  count = fired.between(@nodes[node].start, @nodes[node].end)
  if count < @nodes[node].count { return @nodes[node].count - count }

  to_go = if node < @lines.size {
    min(@collect(2 * node, fired, edit due), @collect(2 * node + 1, fired, edit due))
  } else {
    due.push(@lines[node - @lines.size])
    fired.within_block.size  // That's more than there are lines.
  }

  @nodes[node].count = count + to_go
  to_go
}
