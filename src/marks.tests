import ./samples

test "the order of marking, and marking twice, make no difference" {
  atlas = samples.example()
  once = Marks(atlas.tree, samples.files(atlas, "docs net"))
  expect Marks(atlas.tree, samples.files(atlas, "net/socket.c net docs")) == once
  expect once.count_among(samples.files(atlas, "README docs")) == 3
}

test "a partly marked folder is filled, and then emptied, leaving other marks alone" {
  atlas = samples.example()
  docs = samples.files(atlas, "docs")
  filled = Marks(atlas.tree, samples.files(atlas, "README docs/intro.md")).toggled(atlas.tree, docs)
  expect filled.files == samples.files(atlas, "README docs")
  expect filled.toggled(atlas.tree, docs).files == samples.files(atlas, "README")
}
