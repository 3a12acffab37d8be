test legible {
  "acme"             => "acme"
  `Müller & "Söhne"` => `Müller & "Söhne"`
  "acme "            => `"acme "`
  "acme  99"         => `"acme  99"`
  `"a\b"`            => `"\"a\\b\""`
  "a\n\u{e0041}"     => `"a\u000a\udb40\udc41"`
}

test "a table loses no cell, and its padding doesn't grow with its longest one" (
  sizes: List<(u8, u8)>,
  alignments: List<Align>,
) {
  rows: List<List<Text>> =
    sizes.map(((left, right)) => ["a".repeat(1 + Int(left) * 4), "b".repeat(1 + Int(right) * 4)])
  laid_out = columns(rows, alignments)
  expect laid_out.lines().map(line => line.words().map(word => Text(word))) == rows
  expect laid_out.count(" ") <= rows.size * 2 * 60
}

test "columns line up on the screen, apart from a cell that's too wide" {
  long = "x".repeat(51)
  expect columns([["1", "東京", "a"], ["10", "b", "c"], ["2", long, "d"]], [:right])
    == " 1  東京  a\n10  b     c\n 2  {long}  d\n"
}
