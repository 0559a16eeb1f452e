// Lemmas about the order of fractions, and their sums and products.
part of fraction

// If a/b <= c/d and c/d <= e/f, then a/b <= e/f.
pub proof fn at_most_is_transitive(a: Int, b: Int, c: Int, d: Int, e: Int, f: Int) {
  require b > 0, d > 0, f > 0, a * d <= c * b, c * f <= e * d
  claim a * f <= e * b
}

// The three are in order if each is with the next, and they're all the same if the ends are.
pub proof fn in_order(a: Fraction, b: Fraction, c: Fraction) {
  claim if is_no_more(a, b) and is_no_more(b, c) {
    is_no_more(a, c) and if is_no_more(c, a) { is_no_more(b, a) and is_no_more(c, b) }
  }
}

pub proof fn products_in_order(a: Int, b: Int, c: Int, d: Int) {
  require 0 <= a <= b, 0 <= c <= d
  claim a * c <= b * d
}

pub spec fn is_product(product: Fraction, share: Fraction, factor: Fraction) -> Bool {
  is_share(
    factor.top.value() * share.top.value(),
    factor.bottom.value() * share.bottom.value(),
    product,
  )
}

pub proof fn scaling_keeps_order(
  low_product: Fraction,
  low: Fraction,
  high_product: Fraction,
  high: Fraction,
  factor: Fraction,
) {
  require is_product(low_product, low, factor),
    is_product(high_product, high, factor),
    is_no_more(low, high)
  claim is_no_more(low_product, high_product)

  (top, bottom) = (factor.top.value(), factor.bottom.value())
  at_most_is_transitive(
    low_product.top.value(),
    low_product.bottom.value(),
    top * low.top.value(),
    bottom * low.bottom.value(),
    top * high.top.value(),
    bottom * high.bottom.value(),
  )
  at_most_is_transitive(
    low_product.top.value(),
    low_product.bottom.value(),
    top * high.top.value(),
    bottom * high.bottom.value(),
    high_product.top.value(),
    high_product.bottom.value(),
  )
}

proof fn halves_add_up(parts: [Fraction], middle: Size) {
  require middle <= parts.size
  claim sum_bottom(parts) == sum_bottom(parts[..middle]) * sum_bottom(parts[middle..])
  claim sum_top(parts)
    == sum_top(parts[..middle]) * sum_bottom(parts[middle..])
      + sum_top(parts[middle..]) * sum_bottom(parts[..middle])

  if middle < parts.size { halves_add_up(parts[..parts.size - 1], middle) }
}

pub proof fn sums_in_order(lows: [Fraction], highs: [Fraction]) {
  require lows.size == highs.size, every at, low in lows { is_no_more(low, highs[at]) }
  claim sum_top(lows) * sum_bottom(highs) <= sum_top(highs) * sum_bottom(lows)

  last = lows.size - 1
  if last >= 0 {
    (low, high) = (lows[last], highs[last])
    sums_in_order(lows[..last], highs[..last])
    mul_monotonic(
      sum_top(lows[..last]) * sum_bottom(highs[..last]),
      sum_top(highs[..last]) * sum_bottom(lows[..last]),
      low.bottom.value() * high.bottom.value(),
    )
    mul_monotonic(
      low.top.value() * high.bottom.value(),
      high.top.value() * low.bottom.value(),
      sum_bottom(lows[..last]) * sum_bottom(highs[..last]),
    )
  }
}
