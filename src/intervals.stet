// Numbers that are only known to lie between two limits. They're wide enough to hold an area.

pub data Interval { low: i128, high: i128 }

pub fn exactly(number: i128) -> Interval { Interval { low: number, high: number } }

pub spec fn Interval.has(self, number: Int) -> Bool { @low <= number <= @high }

// What's unknown covers anything, and is covered by nothing else.
pub spec fn covers(outer: Interval?, inner: Interval?) -> Bool {
  wide = outer else return true
  inner is some(narrow) and wide.low <= narrow.low and narrow.high <= wide.high
}

// The narrowest that covers both.
pub fn hull(first: Interval?, second: Interval?) -> Interval? {
  claim covers(result, first) and covers(result, second)
  claim every other: Interval? {
    if covers(other, first) and covers(other, second) { covers(other, result) }
  }

  (a, b) = (try first, try second)
  Interval { low: min(a.low, b.low), high: max(a.high, b.high) }
}

pub fn Interval.plus(self, other: Interval) -> Interval {
  claim every a: Int, b: Int {
    if @has(a) and other.has(b) { result.has(a + b) }
  }

  Interval { low: @low + other.low, high: @high + other.high }
}

pub fn Interval.times(self, factor: i128) -> Interval {
  claim every a: Int {
    if @has(a) { result.has(a * factor) }
  }

  (a, b) = (@low * factor, @high * factor)
  Interval { low: min(a, b), high: max(a, b) }
}

pub fn Interval.times_any(self, factor: Interval) -> Interval {
  (a, b) = (@times(factor.low), @times(factor.high))
  Interval { low: min(a.low, b.low), high: max(a.high, b.high) }
}

// What's left when `other` is taken away, which is never below 0.
pub fn Interval.less(self, other: Interval) -> Interval {
  claim result.low >= 0 and result.high >= 0
  claim every a: Int, b: Int {
    if @has(a) and other.has(b) { result.has(max(a - b, 0)) }
  }

  Interval { low: max(@low - other.high, 0), high: max(@high - other.low, 0) }
}

// Returns none if any of the parts is unknown.
pub fn total(parts: [Interval?]) -> Interval? {
  claim (result is none) == any part in parts { part is none }

  var sum = exactly(0)
  for part in parts { sum = sum.plus(try part) }
  sum
}
