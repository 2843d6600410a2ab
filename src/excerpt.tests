fn parts_named(names: Str) -> Text {
  labels: List<Text> = ["erhu", "erhu.2", "erhu.2.b", "erhus", "pipa.erhu"]
  parts = find_parts(labels, names.words().map(name => "{name}"))
  parts.keys().map(part => labels[part]).join(" ")
}

test parts_named {
  ""                => "erhu erhu.2 erhu.2.b erhus pipa.erhu"
  "erhu"            => "erhu erhu.2 erhu.2.b"
  "erhu:"           => "erhu"
  "erhu.2"          => "erhu.2"
  "erhu.2:"         => "erhu.2"
  "pipa erhu: pipa" => "erhu pipa.erhu"
}

fn range_in(text: Str) -> Text? { Range.read(text).map(range => "{range}") }

test range_in {
  "5-8"   => "5-8"
  "5"     => "5-5"
  "5-5"   => "5-5"
  "5-"    => "5-"
  "09-10" => "9-10"
}

test "anything else isn't a range" {
  expect Range.read(each("", "-", "-5", "5--", "1-2-3", "1,2")) is none
  expect Range.read(each("+5", "5-+8", " 5", "1.5", "1_0")) is none
  expect Range.read(each("0", "0-", "0-3", "1-0", "8-5")) is none
}
