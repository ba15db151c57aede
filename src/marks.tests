import ./samples

test "the order of marking, and marking twice, make no difference" {
  atlas = samples.example()
  once = Marks(atlas, samples.files(atlas, "docs net"))
  expect Marks(atlas, samples.files(atlas, "net/socket.c net docs")) == once
  expect once.count_among(samples.files(atlas, "README docs")) == 3
}
