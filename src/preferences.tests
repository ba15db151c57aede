// Each word is a need, whose letters are the people who would do. Capitals are preferred.
fn chosen_for(words: Str) -> Text {
  needs = words.words().map(word => copy word.bytes)
  preferred = Set.of(words.bytes.filter(person => person is 'A'..='Z'))
  choose(needs, preferred).map(one => one.0).sorted().utf8_lossy()
}

test "a preferred person is picked ahead of an earlier one, or one who would meet more" {
  expect chosen_for("abP") == "P"
  expect chosen_for("xP xQ") == "PQ"
}

test "between preferred people, the usual rules decide" {
  expect chosen_for("aQP") == "Q"
  expect chosen_for("PX QX") == "X"
}

test "a preferred person who'd be spare on any list is left off" {
  expect chosen_for("aP a") == "a"
  expect chosen_for("PQ aQ") == "Q"
}

test "a colleague who'd leave a preferred person spare is passed over" {
  expect chosen_for("aP ab") == "Pb"
  expect chosen_for("aP ab ac") == "Pbc"
  expect chosen_for("aP bP a bc") == "Pac"
}

test "a colleague keeps their place if the preferred person is needed anyway" {
  expect chosen_for("P aP ab ac") == "Pa"
  expect chosen_for("aP bP ac") == "Pa"
}

test "if there's room for only one of two, the earlier need decides" {
  expect chosen_for("aP bQ ab") == "Pb"
  expect chosen_for("bQ aP ab") == "Qa"
}
