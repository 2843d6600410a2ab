fn parts_named(names: Str) -> Text {
  labels: List<Text> = ["erhu", "erhu.2", "erhu.2.b", "erhus", "pipa.erhu"]
  parts = find_parts(labels, names.words().map(name => "{name}"))
  parts.keys().map(part => labels[part]).join(" ")
}

test parts_named {
  ""                => "erhu erhu.2 erhu.2.b erhus pipa.erhu"
  "erhu"            => "erhu erhu.2 erhu.2.b"
  "erhu:"           => "erhu"
  "erhu.2"          => "erhu.2"
  "erhu.2:"         => "erhu.2"
  "pipa erhu: pipa" => "erhu pipa.erhu"
}
