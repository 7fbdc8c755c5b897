// Facts about lists that std has no lemma for.

pub proof fn filter_twice<T: Exact>(
  xs: [T],
  first: fn(T) -> Bool,
  second: fn(T) -> Bool,
  both: fn(T) -> Bool,
) {
  require every x in xs { both(x) == (first(x) and second(x)) }
  claim identical(xs.filter(first).filter(second), xs.filter(both))

  if xs.size > 0 { filter_twice(xs[..xs.size - 1], first, second, both) }
}
