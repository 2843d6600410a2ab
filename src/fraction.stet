// Exact lengths and times. They're rounded to samples only at the end, so that triplets and changes
// of tempo can't make a part drift.
import big { Nat }

// Never negative, and not kept in lowest terms.
pub type Fraction { top: Nat, bottom: Nat } where not bottom.is_zero()

pub fn Fraction.whole(number: Size) -> Fraction {
  Fraction { top: Nat.from_u64(u64(number)), bottom: Nat.from_u64(1) }
}

// Reads "3" or "3/8".
pub fn parse_positive(text: Str) -> Fraction? {
  (above, below) = text.cut('/')
  top = try above.to_u64()
  bottom = try (below else "1").to_u64()
  if top == 0 or bottom == 0 { return none }
  Fraction { top: Nat.from_u64(top), bottom: Nat.from_u64(bottom) }
}

// Reads "2", "0.25" or ".25", and keeps every digit.
pub fn parse_decimal(text: Str) -> Fraction? {
  (whole, after_point) = text.cut('.')
  places = after_point else ""
  top = try Nat.parse_decimal("{whole}{places}")
  Fraction { top, bottom: Nat.from_u64(10).pow(places.size) }
}

// Uses the least common denominator, so that a long sum stays small.
pub fn Fraction.plus(self, other: Fraction) -> Fraction {
  common = @bottom.gcd(other.bottom)
  scale = quotient(other.bottom, common)
  Fraction {
    top: @top.mul(scale).add(other.top.mul(quotient(@bottom, common))),
    bottom: @bottom.mul(scale),
  }
}

pub fn Fraction.times(self, other: Fraction) -> Fraction {
  Fraction { top: @top.mul(other.top), bottom: @bottom.mul(other.bottom) }
}

pub fn Fraction.over(self, other: Fraction) -> Fraction {
  if other.is_zero() { panic("division by zero") }
  @times(Fraction { top: other.bottom, bottom: other.top })
}

pub fn Fraction.is_zero(self) -> Bool { @top.is_zero() }

pub fn Fraction.is_below(self, other: Fraction) -> Bool {
  @top.mul(other.bottom).compare(other.top.mul(@bottom)) < 0
}

// Returns the nearest whole number, with a half going up, or none if that's too large.
pub fn Fraction.rounded(self) -> Size? {
  Size.of(try quotient(@top.shl(1).add(@bottom), @bottom.shl(1)).to_u64())
}

// The least whole number that isn't below `count` times this fraction.
pub spec fn Fraction.ceiling_of(self, count: Int) -> Int {
  (@top.value() * count).ceil_div(@bottom.value())
}

// Returns none if the answer is too large.
pub fn Fraction.times_rounded_up(self, count: Size) -> Size? {
  claim result == Size.of(@ceiling_of(count))

  Size.of(try quotient_rounded_up(@top.mul(Nat.from_u64(u64(count))), @bottom).to_u64())
}

pub Fraction is Shown {
  fn text(self) -> Text {
    common = @top.gcd(@bottom)
    "{quotient(@top, common)}/{quotient(@bottom, common)}".trim_suffix("/1")
  }
}

fn quotient(dividend: Nat, divisor: Nat) -> Nat {
  (dividend.div_rem(divisor) else panic("a denominator is never zero")).quotient
}

fn quotient_rounded_up(dividend: Nat, divisor: Nat) -> Nat {
  require not divisor.is_zero()
  claim result.value() == dividend.value().ceil_div(divisor.value())

  division = dividend.div_rem(divisor) else never
  division.quotient.add(Nat.from_u64(if division.remainder.is_zero() { 0 } else { 1 }))
}
