import random

// Each word is a need, whose letters are the people who would do. Capitals are preferred.
fn needs_in(words: Str) -> List<List<u8>> { words.words().map(word => copy word.bytes) }
fn capitals_in(words: Str) -> Set<u8> { Set.of(words.bytes.filter(person => person is 'A'..='Z')) }

fn chosen_for(words: Str) -> Text {
  choose(needs_in(words), capitals_in(words), at => at, (_, _) => 0)
    .map(one => one.0)
    .sorted()
    .utf8_lossy()
}

test "a preferred person is picked ahead of an earlier one, or one who would meet more" {
  expect chosen_for("abP") == "P"
  expect chosen_for("xP xQ") == "PQ"
}

test "between preferred people, the usual rules decide" {
  expect chosen_for("aQP") == "Q"
  expect chosen_for("PX QX") == "X"
}

test "a preferred person who'd be spare on any list is left off" {
  expect chosen_for("aP a") == "a"
  expect chosen_for("PQ aQ") == "Q"
}

test "a colleague who'd leave a preferred person spare is passed over" {
  expect chosen_for("aP ab") == "Pb"
  expect chosen_for("aP ab ac") == "Pbc"
  expect chosen_for("aP bP a bc") == "Pac"
}

test "a colleague keeps their place if the preferred person is needed anyway" {
  expect chosen_for("P aP ab ac") == "Pa"
  expect chosen_for("aP bP ac") == "Pa"
}

test "if there's room for only one of two, the earlier need decides" {
  expect chosen_for("aP bQ ab") == "Pb"
  expect chosen_for("bQ aP ab") == "Qa"
}

test "an earlier wish is granted another way, if that makes room for a later one" {
  expect chosen_for("aP bcP dQ da") == "PQa"
}

test "with no effort to spend on a search, the wishes that fit are still granted" {
  words = "aP bcP dQ da eR"
  expect pass_over(needs_in(words), capitals_in(words), Set.of("PQRd".bytes), 0)
    == Set.of("ae".bytes)
  expect pass_over(needs_in(words), capitals_in(words), Set.of("PQRd".bytes), 100)
    == Set.of("bcde".bytes)
}

test "a wish that can never be granted leaves the effort for others" {
  words = "eR fS gT hU iV z zW zX zY zZ aP bcP dQ da"
  expect pass_over(needs_in(words), capitals_in(words), Set.of("PQRSTUVWXYZdz".bytes), 160)
    == Set.of("bcdefghi".bytes)
}

// Every list that meets all of the needs, and has nobody to spare.
fn model_lists(needs: [List<u8>]) -> List<List<u8>> {
  var lists: List<List<u8>> = [[]]
  for person in Set.of(needs.flat_map(need => need)).keys().sorted() {
    lists += lists.map(list => list + [person])
  }

  lists.filter(list => {
    meeting = needs.map(need => need.filter(person => list.has(person)))
    meeting.all(people => people.size > 0)
      and list.all(person => meeting.any(people => people is [only] and only == person))
  })
}

// For each need, whether the list has a preferred person who meets it.
fn model_score(needs: [List<u8>], list: [u8]) -> List<Bool> {
  needs.map(need => need.any(person => person is 'A'..='Z' and list.has(person)))
}

// These come from a seed, since it takes many small needs that overlap to make wishes clash.
test "no list with nobody to spare suits the preferences better" (seed: u64) {
  var rng = random.new(seed), people = copy "PQRabcde".bytes, words = ""
  for _ in 0..4 + rng.below(6) {
    rng.shuffle(edit people)
    words.add("{people[..[1, 2, 2, 2, 2, 2, 3, 3][rng.below(8)]].utf8_lossy()} ")
  }

  needs = needs_in(words)
  lists = model_lists(needs)
  chosen = chosen_for(words).into_bytes()
  expect lists.has(chosen)
  expect lists.all(list => model_score(needs, list) <= model_score(needs, chosen))
}
