// How the sums of some of a company's shares compare.
part of fraction

pub proof fn more_parts_keep_a_majority<T: Exact>(
  items: [T],
  share: fn(T) -> Fraction,
  few: fn(T) -> Bool,
  many: fn(T) -> Bool,
) {
  require every item in items { not few(item) or many(item) }
  claim if exceeds_half(items.filter(few).map(share)) {
    exceeds_half(items.filter(many).map(share))
  }

  more_parts_add_up_to_more(items, share, few, many)
}

spec fn is_at_most(a: [Fraction], b: [Fraction]) -> Bool {
  sum_top(a) * sum_bottom(b) <= sum_top(b) * sum_bottom(a)
}

proof fn more_parts_add_up_to_more<T: Exact>(
  items: [T],
  share: fn(T) -> Fraction,
  few: fn(T) -> Bool,
  many: fn(T) -> Bool,
) {
  require every item in items { not few(item) or many(item) }
  claim is_at_most(items.filter(few).map(share), items.filter(many).map(share))

  if items.last() is some(last) {
    earlier = items[..items.size - 1]
    more_parts_add_up_to_more(earlier, share, few, many)
    (a, b) = (earlier.filter(few).map(share), earlier.filter(many).map(share))
    prove items.filter(few).map(share) == if few(last) { a + [share(last)] } else { a }
    one_more_part(a, b, share(last))
  }
}

proof fn one_more_part(a: [Fraction], b: [Fraction], part: Fraction) {
  require is_at_most(a, b)
  claim is_at_most(a, b + [part]) and is_at_most(a + [part], b + [part])

  summing(a, part)
  summing(b, part)
}

proof fn summing(parts: [Fraction], part: Fraction) {
  claim sum_top(parts + [part])
    == sum_top(parts) * part.bottom.value() + part.top.value() * sum_bottom(parts)
  claim sum_bottom(parts + [part]) == sum_bottom(parts) * part.bottom.value()
}

// Two majorities of one whole have something in common.
pub proof fn majorities_overlap<T: Exact>(
  items: [T],
  share: fn(T) -> Fraction,
  one: fn(T) -> Bool,
  other: fn(T) -> Bool,
) {
  require not exceeds_whole(items.map(share))
  require every item in items { not (one(item) and other(item)) }
  claim not (exceeds_half(items.filter(one).map(share))
    and exceeds_half(items.filter(other).map(share)))

  separate_parts_fit(items, share, one, other)
}

spec fn fit_in(a: [Fraction], b: [Fraction], all: [Fraction]) -> Bool {
  (sum_top(a) * sum_bottom(b) + sum_top(b) * sum_bottom(a)) * sum_bottom(all)
    <= sum_top(all) * (sum_bottom(a) * sum_bottom(b))
}

proof fn separate_parts_fit<T: Exact>(
  items: [T],
  share: fn(T) -> Fraction,
  one: fn(T) -> Bool,
  other: fn(T) -> Bool,
) {
  require every item in items { not (one(item) and other(item)) }
  claim fit_in(items.filter(one).map(share), items.filter(other).map(share), items.map(share))

  if items.last() is some(last) {
    earlier = items[..items.size - 1]
    separate_parts_fit(earlier, share, one, other)
    (a, b) = (earlier.filter(one).map(share), earlier.filter(other).map(share))
    prove items.filter(one).map(share) == if one(last) { a + [share(last)] } else { a }
    prove items.filter(other).map(share) == if other(last) { b + [share(last)] } else { b }
    prove items.map(share) == earlier.map(share) + [share(last)]
    one_more_fits(a, b, earlier.map(share), share(last))
    one_more_fits(b, a, earlier.map(share), share(last))
  }
}

proof fn one_more_fits(a: [Fraction], b: [Fraction], all: [Fraction], part: Fraction) {
  require fit_in(a, b, all)
  claim fit_in(a, b, all + [part]) and fit_in(a + [part], b, all + [part])

  summing(a, part)
  summing(all, part)
}
