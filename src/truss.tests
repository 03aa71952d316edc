import random

const line_count = 4

// The total change, or none if a rod is beyond its limits.
fn cost(rods: [Rod], shifts: [Int]) -> Int? {
  var total = 0
  for rod in rods {
    change = rod.error + shifts[rod.to] - shifts[rod.from]
    if not (rod.low <= change <= rod.high) { return none }
    total += change.abs() * rod.stiffness
  }

  total
}

// The slow way. No line has to be further from the first than three rods could put it.
fn least_cost(rods: [Rod]) -> Int? {
  var costs = List<Int>()
  for a in -15..=15 {
    for b in -15..=15 {
      for c in -15..=15 {
        if cost(rods, [0, a, b, c]) is some(total) { costs.push(total) }
      }
    }
  }

  costs.min()
}

test "the shifts make the least change, and a jam is a loop that can't be closed" (seed: u32) {
  var rng = random.new(seed)
  rods = List.filled_by(rng.below(9), _ => Rod {
    from: rng.below(line_count),
    to: rng.below(line_count),
    error: if rng.chance(0.5) { 0 } else { rng.between(-3, 3) },
    low: -rng.below(3),
    high: rng.below(3),
    stiffness: rng.between(1, 3),
  })

  shifts = share(line_count, rods) catch Jam(jam) {
    expect least_cost(jam.rods.map(((index, _)) => rods[index])) is none
    for line in 0..line_count {
      ends = jam.rods.map(((index, way)) => {
        way * (Int(rods[index].to == line) - Int(rods[index].from == line))
      })

      expect ends.sum() == 0
    }

    return
  }

  expect cost(rods, shifts) is not none and cost(rods, shifts) == least_cost(rods)
}
