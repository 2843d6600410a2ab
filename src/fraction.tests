type Term = Int where 1 <= it <= 10_000

fn of(top: Int, bottom: Int) -> Fraction {
  parse_positive("{top}/{bottom}") else panic("both terms are positive")
}

test "matches arithmetic on whole numbers" (a: Term, b: Term, c: Term, d: Term) {
  expect "{of(a, b).plus(of(c, d))}" == "{of(a * d + c * b, b * d)}"
  expect "{of(a, b).times(of(c, d))}" == "{of(a * c, b * d)}"
  expect "{of(a, b).over(of(c, d))}" == "{of(a * d, b * c)}"
  expect of(a, b).is_below(of(c, d)) == (a * d < c * b)
  expect of(a, b).rounded() == a / b + (if a % b * 2 >= b { 1 } else { 0 })
}

test "is shown in lowest terms" { expect "{of(6, 4)} {of(8, 4)} {of(1, 11)}" == "3/2 2 1/11" }

test "refuses anything but a positive fraction" {
  expect parse_positive(each("", "0", "1/0", "-1", "1/", "/2", "1/2/3", "1.5")) is none
}

fn decimal(text: Str) -> Text? { parse_decimal(text).map(number => "{number}") }

test decimal {
  "0"     => "0"
  "2."    => "2"
  ".25"   => "1/4"
  "01.50" => "3/2"
  ""      => none
  "."     => none
  "1.2.3" => none
  "1.-2"  => none
  "1e3"   => none
}
