// Shows that making a choice, or undoing one, leads from one combination to another.
part of combinations

spec fn unchosen<T>(values: [T], levels: [Size], own: [T]) -> [T] {
  range_list(0, values.size)
    .map(at => if is_named(at, levels) and at < own.size { own[at] } else { values[at] })
}

proof fn choosing_keeps_combination<T>(
  values: [T],
  own: [T],
  done: [Variation<T>],
  next: Variation<T>,
  choice: T,
) {
  require every level in next.levels { level < own.size and not is_varied(level, done) }
  require is_combination(values, own, done),
    any listed in next.choices { identical(listed, choice) }
  claim is_combination(chosen(values, next.levels, choice), own, done + [next])

  after = chosen(values, next.levels, choice)
  prove every variation in done {
    every other in variation.choices {
      if has_at(values, variation.levels, other) { has_at(after, variation.levels, other) }
    }
  }
}

proof fn unchoosing_keeps_combination<T>(
  values: [T],
  own: [T],
  done: [Variation<T>],
  next: Variation<T>,
) {
  require every level in next.levels { level < own.size and not is_varied(level, done) }
  require is_combination(values, own, done + [next])
  claim is_combination(unchosen(values, next.levels, own), own, done)
  claim any choice in next.choices { has_at(values, next.levels, choice) }

  before = unchosen(values, next.levels, own)
  prove every variation in done {
    every other in variation.choices {
      if has_at(values, variation.levels, other) { has_at(before, variation.levels, other) }
    }
  }
}

pub proof fn product_splits(front: [Int], back: [Int]) {
  claim product(front + back) == product(front) * product(back)

  if back.size > 0 { product_splits(front, back[..back.size - 1]) }
}

pub proof fn product_never_falls(factors: [Int], count: Int) {
  require 0 <= count <= factors.size, every factor in factors { factor >= 1 }
  claim 1 <= product(factors[..count]) <= product(factors)

  if factors.size > 0 {
    product_never_falls(factors[..factors.size - 1], min(count, factors.size - 1))
  }
}
