// Each word is a need, whose letters are the people who would do.
fn chosen_for(words: Str, tie_break: fn(u8, [Size]) -> Int) -> Text {
  needs = words.words().map(word => copy word.bytes)
  choose(needs, at => at, tie_break).map(one => one.0).sorted().utf8_lossy()
}

test "a tie-break only decides between people who would meet as many needs" {
  expect chosen_for("cab", (_, _) => 0) == "c"
  expect chosen_for("cab", (person, _) => person) == "a"
  expect chosen_for("ax bx", (person, _) => person) == "x"
}

test "a tie-break is given just the needs that are still open" {
  expect chosen_for("ab bc a cb", (person, open) => {
    expect open == if person == 'a' { [0, 2][..] } else { [1, 3][..] }
    0
  }) == "ab"
}
