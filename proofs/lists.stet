part of slotting

// General lemmas on lists, which know nothing of racks.

// A stricter test passes no more items, and fewer if some item passes only the looser one.
proof fn count_at_most<T: Exact>(xs: [T], strict: fn(T) -> Bool, loose: fn(T) -> Bool) {
  require every x in xs { loose(x) or not strict(x) }
  claim xs.count(strict) <= xs.count(loose)
  claim if any x in xs { loose(x) and not strict(x) } { xs.count(strict) < xs.count(loose) }
}

proof fn count_either<T: Exact>(
  xs: [T],
  first: fn(T) -> Bool,
  second: fn(T) -> Bool,
  either: fn(T) -> Bool,
) {
  require every x in xs {
    either(x) == (first(x) or second(x)) and not (first(x) and second(x))
  }

  claim xs.count(either) == xs.count(first) + xs.count(second)
}

proof fn filter_leaves_the_rest<T: Exact>(xs: [T], kept: fn(T) -> Bool, left: fn(T) -> Bool) {
  require every x in xs { kept(x) != left(x) }
  claim xs.filter(kept).size + xs.count(left) == xs.size
}

// A list without repeats, whose items all pass a test, is no longer than the count of those that
// do.
proof fn count_at_least<T: Exact>(xs: [T], some_of: [T], passes: fn(T) -> Bool) {
  require some_of.all_distinct(x => x), every x in some_of { xs.has(x) and passes(x) }
  claim some_of.size <= xs.count(passes)

  pigeonhole(some_of, x => x, xs.filter(passes))
}

// If a list has no repeats, and the items that pass a test are all in another, they can't outnumber
// it.
proof fn count_fits_in<T: Exact>(xs: [T], passes: fn(T) -> Bool, others: [T]) {
  require xs.all_distinct(x => x), every x in xs { not passes(x) or others.has(x) }
  claim xs.count(passes) <= others.size

  pigeonhole(xs.filter(passes), x => x, others)
}

// If two lists have no repeats, and the same items pass a test of each, the counts are the same.
proof fn counts_agree<T: Exact>(xs: [T], first: fn(T) -> Bool, ys: [T], second: fn(T) -> Bool) {
  require xs.all_distinct(x => x), every x in xs { not first(x) or (ys.has(x) and second(x)) }
  require ys.all_distinct(y => y), every y in ys { not second(y) or (xs.has(y) and first(y)) }
  claim xs.count(first) == ys.count(second)

  count_fits_in(xs, first, ys.filter(second))
  count_fits_in(ys, second, xs.filter(first))
}

// If each item passes as many of the first two tests as of the other three, so does the list.
proof fn counts_balance<T: Exact>(
  xs: [T],
  a: fn(T) -> Bool,
  b: fn(T) -> Bool,
  c: fn(T) -> Bool,
  d: fn(T) -> Bool,
  e: fn(T) -> Bool,
) {
  require every x in xs { Int(a(x)) + Int(b(x)) == Int(c(x)) + Int(d(x)) + Int(e(x)) }
  claim xs.count(a) + xs.count(b) == xs.count(c) + xs.count(d) + xs.count(e)
}

// In a list without repeats, the items at different positions are different.
proof fn distinct_picks_differ<T: Exact>(xs: [T], positions: [Int], picks: [T]) {
  require xs.all_distinct(x => x), positions.all_distinct(at => at), picks.size == positions.size
  require every at, position in positions { 0 <= position < xs.size and picks[at] == xs[position] }
  claim picks.all_distinct(x => x)
}

// If two lists pass their tests at the same positions, the counts are the same.
proof fn counts_line_up<T: Exact, U: Exact>(
  xs: [T],
  first: fn(T) -> Bool,
  ys: [U],
  second: fn(U) -> Bool,
) {
  require xs.size == ys.size, every at, x in xs { first(x) == second(ys[at]) }
  decreases xs.size
  claim xs.count(first) == ys.count(second)

  if not xs.is_empty() {
    counts_line_up(xs[..xs.size - 1], first, ys[..ys.size - 1], second)
  }
}

proof fn sums_line_up<T: Exact, U: Exact>(
  xs: [T],
  first: fn(T) -> Int,
  ys: [U],
  second: fn(U) -> Int,
) {
  require xs.size == ys.size, every at, x in xs { first(x) == second(ys[at]) }
  decreases xs.size
  claim xs.sum(first) == ys.sum(second)

  if not xs.is_empty() {
    sums_line_up(xs[..xs.size - 1], first, ys[..ys.size - 1], second)
  }
}

// Lists that pass their tests at the same positions first do so at the same one.
proof fn firsts_line_up<T: Exact, U: Exact>(
  xs: [T],
  first: fn(T) -> Bool,
  ys: [U],
  second: fn(U) -> Bool,
) {
  require xs.size == ys.size, every at, x in xs { first(x) == second(ys[at]) }
  claim xs.find_where(first) == ys.find_where(second)
}

// If the items that pass a test each add the same amount, the sum grows by that times their count.
proof fn sum_with_charge<T: Exact>(
  xs: [T],
  is_charged: fn(T) -> Bool,
  charge: Int,
  before: fn(T) -> Int,
  after: fn(T) -> Int,
) {
  require every x in xs {
    after(x) == before(x) + if is_charged(x) { charge } else { 0 }
  }

  claim xs.sum(after) == xs.sum(before) + charge * xs.count(is_charged)
}
