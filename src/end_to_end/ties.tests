// Between equals, the maintainers file's order decides, and the files' paths don't.
import random
import ../main { Outcome, run }
import ../samples { Who }

// Bo is named first for the folder's file, but Ann maintains the earlier section.
fn sections_with(folder: Str) -> Text {
  "NET\nM: ann@x\nR: bo@x\nF: net/\n\nDOCS\nR: bo@x\nR: ann@x\nF: {folder}/"
}

test "a tie goes to the earlier section's maintainer, whatever the folders are called" {
  folder = each("doc", "web")
  (options, first) =
    each(("", "ann@x"), ("--mail", "To: ann@x"), ("--prefer bo@x --prefer ann@x", "ann@x"))
  outcome = run("--print {options}", ".", sections_with(folder), "{folder}/a\nnet/a")
  expect outcome.people() == [first]
}

test "a preference comes before a tie, and an unmarked file has no say in one" {
  (options, changed) = each(("--print --prefer bo@x", "."), ("--print", "doc/a"))
  outcome = run(options, changed, sections_with("doc"), "doc/a\nnet/a")
  expect outcome.people() == ["bo@x"] and outcome.errors == []
}

test "of three who'd each cover two files, the earliest is picked first" {
  (first, second, third) = each(("a", "b", "c"), ("b", "a", "c"), ("c", "b", "a"))
  sections = """
    A
    M: ann@x
    M: bo@x
    F: {first}
    B
    M: bo@x
    M: cy@x
    F: {second}
    C
    M: cy@x
    M: ann@x
    F: {third}
    """
  expect run("--print", "a\nb\nc", sections).people() == ["ann@x", "bo@x"]
}

// Each claim is a file's own path, so the sections that claim one file tie.
data TiedSection { lines: List<(Bool, Who)>, files: List<Size> }

const tied_paths: List<Text> = ["a", "b", "c", "d", "e"]

// These come from a seed, since it takes many small sections that overlap to make people tie.
fn tied_sections(edit rng: random.Rng) -> List<TiedSection> {
  List.filled_by(2 + rng.below(6), _ => TiedSection {
    lines: List.filled_by(1 + rng.below(4), _ => (rng.below(2) == 0, Who.all[rng.below(5)])),
    files: List.filled_by(1 + rng.below(2), _ => rng.below(tied_paths.size)),
  })
}

// Every file is marked.
fn run_on_tied(options: Str, sections: [TiedSection], paths: [Text]) -> Outcome {
  var text = ""
  for section in sections {
    text.add("TITLE\n")
    for (maintains, who) in section.lines {
      text.add("{if maintains { "M" } else { "R" }}: {who.name}@x\n")
    }

    for file in section.files { text.add("F: {paths[file]}\n") }
  }

  run("--print {options}", ".", text, paths.join("\n"))
}

fn listed(sections: [TiedSection], paths: [Text], preferred: [Who] = []) -> List<Text> {
  options = preferred.map(who => "--prefer {who.name}@x").join(" ")
  run_on_tied(options, sections, paths).people().sorted()
}

test "of those who could each review every file, the first in the maintainers file is picked" (
  seed: u64,
  preferred: samples.FewPeople,
) {
  var rng = random.new(seed)
  sections = tied_sections(edit rng)
  in_order =
    sections.flat_map(section => section.lines.sorted_by(line => not line.0).map(line => line.1))
  able = in_order.filter(who => sections.flat_map(section => section.files).all(file => {
    sections.any(section => section.files.has(file) and section.lines.any(line => line.1 == who))
  }))

  if able is [first, ..] { expect listed(sections, tied_paths) == ["{first.name}@x"] }
  if able.first_where(who => preferred.has(who)) is some(first) {
    expect listed(sections, tied_paths, preferred) == ["{first.name}@x"]
  }
}

test "renaming the files changes neither the list nor the headers" (seed: u64) {
  var rng = random.new(seed), renamed = copy tied_paths
  for _ in 0..20 {
    sections = tied_sections(edit rng)
    rng.shuffle(edit renamed)
    expect listed(sections, renamed) == listed(sections, tied_paths)
    expect run_on_tied("--mail", sections, renamed).printed()
      == run_on_tied("--mail", sections, tied_paths).printed()
  }
}
