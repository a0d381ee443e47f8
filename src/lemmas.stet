// Facts about lists that several proofs use.

pub proof fn filter_twice<T: Exact>(items: [T], first: fn(T) -> Bool, second: fn(T) -> Bool) {
  require every item in items { first(item) or not second(item) }
  claim identical(items.filter(first).filter(second), items.filter(second))
}

pub proof fn filter_after_map<T: Exact, U: Exact>(
  items: [T],
  convert: fn(T) -> U,
  before: fn(T) -> Bool,
  after: fn(U) -> Bool,
) {
  require every item in items { before(item) == after(convert(item)) }
  claim identical(items.map(convert).filter(after), items.filter(before).map(convert))
}
