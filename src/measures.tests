const tens = Measures { bar_lines: [10, 20, 30, 40, 50] }

test "a stretch that ends on a bar line doesn't touch the next measure" {
  expect tens.describe([(10, 20)]) == "measure 2"
  expect tens.describe([(9, 21)]) == "measures 1-3"
}

test "neighbors are joined, and gaps are kept" {
  expect tens.describe([]) == "no measures"
  expect tens.describe([(55, 900), (0, 25), (12, 13), (30, 31)]) == "measures 1-4, 6"
}

type Start = Int where 0 <= it < 60
type Length = Int where 1 <= it < 25

test "names just the measures that have a sample of some stretch" (drawn: List<(Start, Length)>) {
  var stretches = List<(Size, Size)>(), touched = Set<Int>()
  for (start, length) in drawn {
    stretches.push((start, start + length))
    for sample in start..start + length { touched.add(min(sample / 10 + 1, 6)) }
  }

  var named = List<Int>()
  for word in tens.describe(stretches).replace(",", "").words() {
    (from, to) = word.cut('-')
    first = from.to_int() else continue
    for number in first..=(to?.to_int() else first) { named.push(number) }
  }

  expect named == touched.keys().sorted()
}
