import random
import ./samples { Who }

test "the order of marking, and marking twice, make no difference" {
  atlas = samples.example()
  once = Marks(atlas, samples.files(atlas, "docs net"))
  expect Marks(atlas, samples.files(atlas, "net/socket.c net docs")) == once
  expect once.count_among(samples.files(atlas, "README docs")) == 3
}

test "a partly marked folder is filled, and then emptied, leaving other marks alone" {
  atlas = samples.example()
  docs = samples.files(atlas, "docs")
  filled = Marks(atlas, samples.files(atlas, "README docs/intro.md")).toggled(atlas, docs)
  expect filled.files == samples.files(atlas, "README docs")
  expect filled.toggled(atlas, docs).files == samples.files(atlas, "README")
}

// Each claim is a file's own path, so the sections that claim one file tie.
data TiedSection { lines: List<(Bool, Who)>, files: List<Size> }

const tied_paths: List<Text> = ["a", "b", "c", "d", "e"]

// These come from a seed, since it takes many small sections that overlap to make people tie.
fn tied_sections(edit rng: random.Rng) -> List<TiedSection> {
  List.filled_by(2 + rng.below(6), _ => TiedSection {
    lines: List.filled_by(1 + rng.below(4), _ => (rng.below(2) == 0, Who.all[rng.below(5)])),
    files: List.filled_by(1 + rng.below(2), _ => rng.below(tied_paths.size)),
  })
}

// Returns the names on the list, and the headers, with every file marked.
fn asked(
  sections: [TiedSection],
  paths: [Text],
  preferred: [Who] = [],
) -> (List<Text>, List<Line>) {
  var text = ""
  for section in sections {
    text.add("TITLE\n")
    for (maintains, who) in section.lines {
      text.add("{if maintains { "M" } else { "R" }}: {who.name}@x\n")
    }

    for file in section.files { text.add("F: {paths[file]}\n") }
  }

  atlas = samples.atlas_of(
    text,
    paths.join("\n"),
    preferred: preferred.map(who => "{who.name}@x").join(" "),
  )
  marks = Marks(atlas, atlas.tree.starting_with(""), :mail)
  (marks.list.recipients.map(one => atlas.roster.people[one.person].name).sorted(), marks.lines)
}

test "of those who could each review every file, the first in the maintainers file is picked" (
  seed: u64,
  preferred: samples.FewPeople,
) {
  var rng = random.new(seed)
  sections = tied_sections(edit rng)
  in_order =
    sections.flat_map(section => section.lines.sorted_by(line => not line.0).map(line => line.1))
  able = in_order.filter(who => sections.flat_map(section => section.files).all(file => {
    sections.any(section => section.files.has(file) and section.lines.any(line => line.1 == who))
  }))

  if able is [first, ..] { expect asked(sections, tied_paths).0 == ["{first.name}@x"] }
  if able.first_where(who => preferred.has(who)) is some(first) {
    expect asked(sections, tied_paths, preferred).0 == ["{first.name}@x"]
  }
}

test "renaming the files changes neither the list nor the headers" (seed: u64) {
  var rng = random.new(seed), renamed = copy tied_paths
  for _ in 0..20 {
    sections = tied_sections(edit rng)
    rng.shuffle(edit renamed)
    expect asked(sections, renamed) == asked(sections, tied_paths)
  }
}
