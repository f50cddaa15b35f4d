// Most of these are still good edits, but other ones, if they lose their last few bytes.
table Sample | text: Str {
  price      | "cabinet add 1 1 T600 1249.00 --quantity 20"
  removal    | "project remove 12"
  accented   | "project add Zoë --note 'Mill Lane'"
  windows    | "design remove 10 10\r"
  comment    | "# then the new design"
  spaces     | "  "
  blank      | ""
}

test "wherever a batch is cut, it gives just the edits of its whole lines, or is refused" (
  samples: [Sample; 5],
) {
  input = samples.map(sample => "{sample.text}\n").join("")
  whole = parse(input)
  var start = 0
  for done, sample in samples {
    expect parse(input.bytes[..start]) == whole.filter(request => request.line <= done)
    for kept in 1..=sample.text.size {
      expect parse(input.bytes[..start + kept]) fails Problem.unreadable(line, _)
        and line == done + 1
    }

    start += sample.text.size + 1
  }
}
