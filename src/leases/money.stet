// Exact money, in any one currency.

pub type Money = Decimal(2)

// A price that comes from outside. The limit lets a rent be multiplied by the months between any
// two dates without overflow.
pub type Amount = Money where 0 <= it <= 10_000_000_000, "must be from 0 to 10,000,000,000"

pub type Percent = Decimal(2) where 0 <= it <= 100, "must be from 0 to 100"

pub data TooLarge {}

TooLarge is Shown {
  fn text(self) -> Text { "the amounts are too large to add up" }
}

pub fn total<T>(items: [T], amount_of: pure fn(T) -> Money) -> Money fails TooLarge {
  claim if succeeds { result == items.sum(amount_of) }
  claim if items.all(item => amount_of(item) >= 0) {
    fails == (items.sum(item => amount_of(item).units) > Int.max_value())
  }

  var sum: Money = 0
  for item in items { sum = sum.checked_add(amount_of(item)) else fail TooLarge {} }
  sum
}
