import random

// The plain version reads every trigger in each round.
fn follow_plainly(triggers: [Trigger?]) -> Cascade {
  var fired = List.filled(triggers.size, 0), rounds = 0
  loop {
    var before: List<Int> = [0]
    for at, count in fired { before.push(before[at] + count) }

    next = triggers.map(each => {
      Int(each is some(Trigger { start, end, count }) and before[end] - before[start] >= count)
    })

    if next == fired { return Cascade { before, rounds } }
    fired = next
    rounds += 1
  }
}

test "each line waits for its own count, in its own span" {
  triggers: List<Trigger?> = [
    Trigger { start: 1, end: 4, count: 2 },
    Trigger { start: 3, end: 4, count: 1 },
    Trigger { start: 1, end: 3, count: 2 },
    Trigger { start: 0, end: 0, count: 0 },
    none,
  ]
  expect follow(triggers) == Cascade { before: [0, 1, 2, 2, 3, 3], rounds: 3 }
  expect follow([]) == Cascade { before: [0], rounds: 0 }
}

test "it fires the lines that the plain version does, in as many rounds" {
  var rng = random.new(26), long_chains = 0
  for _ in 0..500 {
    size = rng.below(1 + rng.below(600))
    reach = 1 + rng.below(2 * size + 1)

    // Each line waits for about as many as are ahead of it in its span.
    ranks = List.filled_by(size, _ => rng.below(size))
    triggers: List<Trigger?> = List.filled_by(size, at => {
      (start, end) = (max(at - rng.below(reach), 0), min(at + rng.below(reach), size))
      count = ranks[start..end].count(rank => rank < ranks[at]) - rng.below(2)
      if rng.below(50) == 0 { none } else { some(Trigger { start, end, count }) }
    })

    expected = follow_plainly(triggers)
    expect follow(triggers) == expected
    long_chains += Int(expected.rounds > 15)
  }

  expect long_chains > 100
}
