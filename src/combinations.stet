// Lists the ways to combine some choices for one setting, of which each level has its own value.
part proofs/combinations

// The levels that are listed all take the same one of these choices.
pub data Variation<T> { levels: List<Size>, choices: List<T> }

pub spec fn is_varied<T>(level: Int, variations: [Variation<T>]) -> Bool {
  any variation in variations { is_named(level, variation.levels) }
}

// Says whether the variations name only levels that there are, and no two name the same one.
pub spec fn are_separate<T>(variations: [Variation<T>], level_count: Int) -> Bool {
  every at, variation in variations {
    every level in variation.levels {
      level < level_count and not is_varied(level, variations[..at])
    }
  }
}

// Says whether each variation's levels share one of its choices, and all others keep their own
// value.
pub spec fn is_combination<T>(values: [T], own: [T], variations: [Variation<T>]) -> Bool {
  values.size == own.size
    and (every level, value in values {
      is_varied(level, variations) or identical(value, own[level])
    })
    and every variation in variations {
      any choice in variation.choices { has_at(values, variation.levels, choice) }
    }
}

spec fn has_at<T>(values: [T], levels: [Size], choice: T) -> Bool {
  every level in levels { level < values.size and identical(values[level], choice) }
}

pub spec fn product(factors: [Int]) -> Int {
  last = factors.last() else return 1
  product(factors[..factors.size - 1]) * last
}

pub spec fn choice_counts<T>(variations: [Variation<T>]) -> [Int] {
  variations.map(variation => variation.choices.size)
}

// An earlier variation changes more slowly than a later one.
pub fn combinations<T: Copy + Equal>(own: [T], variations: [Variation<T>]) -> List<List<T>> {
  proved require are_separate(variations, own.size)
  claim every values in result { is_combination(values, own, variations) }
  claim every values: List<T> {
    if is_combination(values, own, variations) { result.has(values) }
  }

  claim result.size == product(choice_counts(variations))

  var found: List<List<T>> = [copy own]
  for at, variation in variations { found = multiplied(found, own, variations[..at], variation) }

  found
}

// Multiplies the combinations of the variations that are done by the choices of the next.
fn multiplied<T: Copy + Equal>(
  found: [List<T>],
  own: [T],
  done: [Variation<T>],
  next: Variation<T>,
) -> List<List<T>> {
  proved require every level in next.levels { level < own.size and not is_varied(level, done) }
  proved require every values in found { is_combination(values, own, done) }
  proved require every values: List<T> {
    if is_combination(values, own, done) { found.has(values) }
  }

  claim every values in result { is_combination(values, own, done + [next]) }
  claim every values: List<T> {
    if is_combination(values, own, done + [next]) { result.has(values) }
  }

  claim result.size == found.size * next.choices.size

  more = with_each_choice(found, next)

  // Everything that's listed is a combination.
  prove every earlier in found, choice in next.choices {
    is_combination(chosen(earlier, next.levels, choice), own, done + [next])
  } by {
    choosing_keeps_combination(earlier, own, done, next, choice)
  }

  // And none is missed: undoing a combination's last choice gives one that was found before.
  prove every values: List<T> {
    if is_combination(values, own, done + [next]) { more.has(values) }
  } by {
    earlier = unchosen(values, next.levels, own)
    unchoosing_keeps_combination(values, own, done, next)
    prove every choice in next.choices {
      if has_at(values, next.levels, choice) { more.has(values) }
    } by {
      prove chosen(earlier, next.levels, choice) == values
    }
  }

  more
}

fn with_each_choice<T: Copy + Equal>(found: [List<T>], variation: Variation<T>) -> List<List<T>> {
  claim every values in result {
    any earlier in found, choice in variation.choices {
      values == chosen(earlier, variation.levels, choice)
    }
  }

  claim every earlier in found, choice in variation.choices {
    result.has(chosen(earlier, variation.levels, choice))
  }

  claim result.size == found.size * variation.choices.size

  var more = List<List<T>>()
  for earlier in found {
    for choice in variation.choices { more.push(with_choice(earlier, variation.levels, choice)) }
  }

  more
}

fn with_choice<T: Copy + Equal>(values: [T], levels: [Size], choice: T) -> List<T> {
  claim result == chosen(values, levels, choice)

  List.filled_by(values.size, at => if levels.has(at) { choice } else { values[at] })
}

spec fn is_named(level: Int, levels: [Size]) -> Bool {
  any named in levels { named == level }
}

spec fn chosen<T>(values: [T], levels: [Size], choice: T) -> [T] {
  range_list(0, values.size).map(at => if is_named(at, levels) { choice } else { values[at] })
}
