import ./samples

fn mergers_for(sections: Str, to: Str = "", lists: Str = "") -> Text {
  atlas = samples.lettered_atlas(sections)
  picked = pick(atlas, atlas.tree.starting_with(""), addresses(to), addresses(lists))
  samples.letters_of(picked.keys())
}

fn addresses(letters: Str) -> Set<Text> { Set.of(letters.char_list().map(person => "{person}@x")) }

test "someone who merges more is picked, and nobody for a file that To can merge" {
  expect mergers_for("1ab 2b 3c") == "bc"
  expect mergers_for("1ab 2cd 3e", to: "be") == "c"
}

test "between equals, the earlier section's is picked, and then the earlier line's" {
  expect mergers_for("1ba") == "b"
  expect mergers_for("1c 1ab") == "c"
  expect mergers_for("2ab 1ba") == "a"
  expect mergers_for("2abc 1ba") == "a"
  expect mergers_for("3ab 1bc 2ca") == "ab"
}

test "a line only counts for a file that still needs a merger" {
  expect mergers_for("9b 1ab") == "a"
  expect mergers_for("1ab 2cb 3a") == "ac"
}

test "a merger who's named by two claims on a file counts once" {
  expect mergers_for("1ab 1b") == "a"
}

test "a merger whose address is a mailing list's makes any other spare" {
  expect mergers_for("1ab", lists: "b") == "b"
}

test "a claim is passed over if its maintainers are skipped, have no address or aren't there" {
  narrow = each("M: ann@x", "M: Cy", "M: Cy <cy@>", "R: di@x", "L: dev@x")
  sections = "ALL\nM: lee@x\nF: **\nWIDE\nM: bo@x\nF: a/\nNARROW\n{narrow}\nF: a/b"
  atlas = samples.atlas_of(sections, "a/b", skipped: "ann@x")
  expect of_file(atlas, samples.files(atlas, "a/b")[0]).map(one => one.key) == ["bo@x"]
}
