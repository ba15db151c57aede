// Projects for tests: the one in example/, and small generated ones with a model of who owns what.
import ./atlas { Atlas }
import ./maintainers
import ./tree { FileId, Tree }

pub const example_maintainers: Str = embed "../example/MAINTAINERS"
pub const example_paths: Str = embed "../example/paths.txt"
pub const example_changes: Str = embed "../example/changed.txt"

pub const legend = "* Nobody else on this list reviews this file.\n"

// What's printed for the example's changes, without and with --mail.
pub const example_list = """
  Dana Ruiz <dana@example.org>
    reviews KESTREL ETHERNET (F: drivers/net/kestrel/)
    * drivers/net/kestrel/ring.c
    reviews WIRELESS (F: net/wireless/)
    * net/wireless/scan.c

  Ann Lindqvist <ann@example.org>
    maintains NETWORKING (F: net/)
    * net/ipv4/tcp.c
    * net/socket.c

  Unowned
    FLOPPY DRIVER (F: drivers/block/floppy.[ch]) names nobody
      drivers/block/floppy.c

  {legend}
  """

pub const example_headers = """
  To: Dana Ruiz <dana@example.org>,
      Ann Lindqvist <ann@example.org>
  Cc: Chen Wei <chen@example.org>,
      Bo Okafor <bo@example.org>,
      block@lists.example.org,
      net@lists.example.org,
      wireless@lists.example.org

  """

// Chen maintains this file of the example, Dana reviews it, and Ann's claim on it is outranked.
pub const ring = "drivers/net/kestrel/ring.c"

pub const dana_for_ring = """
  Dana Ruiz <dana@example.org>
    reviews KESTREL ETHERNET (F: drivers/net/kestrel/)
    * {ring}

  {legend}
  """

pub fn atlas_of(sections: Str, paths: Str, skipped: Str = "", preferred: Str = "") -> Atlas {
  var roster = maintainers.parse(sections) catch _ { panic("the sections are malformed") }
  for address in skipped.words() { roster.skip(address) }
  for address in preferred.words() { roster.prefer(address) }
  Atlas.new(roster, Tree.new(tree.parse_paths(paths)))
}

pub fn example() -> Atlas { atlas_of(example_maintainers, example_paths) }

// The files are 1 to 6. Each word is a section, with the file that it claims and then a letter for
// each maintainer, as in `1ab`. The address of `a` is `a@x`.
pub fn lettered_atlas(words: Str) -> Atlas {
  var text = ""
  for word in words.words() {
    text.add("SECTION\nF: {word[..1]}\n")
    for letter in word[1..].chars { text.add("M: {letter}@x\n") }
  }

  atlas_of(text, "1\n2\n3\n4\n5\n6")
}

pub fn letters_of(addresses: [Text]) -> Text { addresses.sorted().join("").replace("@x", "") }

// Looks up paths that are separated by spaces.
pub fn files(atlas: Atlas, paths: Str) -> List<FileId> {
  paths.words().list().flat_map(path => atlas.tree.files_at(path))
}

pub const small_paths = ["a/b/x.c", "a/b/y.h", "a/z.c", "ab/w.c", "top"]

// How each pattern ranks and what it matches were worked out by hand.
pub table Glob | text: Str    | rank: Int | paths: Str {
  everything   | "**"         | 0         | "a/b/x.c a/b/y.h a/z.c ab/w.c top"
  any_folder   | "*/"         | 1         | "a/b/x.c a/b/y.h a/z.c ab/w.c"
  below_any_a  | "a*/**/*"    | 2         | "a/b/x.c a/b/y.h a/z.c ab/w.c"
  below_a      | "a/"         | 3         | "a/b/x.c a/b/y.h a/z.c"
  bare_a       | "a"          | 3         | "a/b/x.c a/b/y.h a/z.c"
  in_a         | "a/*"        | 4         | "a/z.c"
  sources      | "*/*.c"      | 5         | "a/z.c ab/w.c"
  deep_sources | "a/**/*.c"   | 6         | "a/b/x.c a/z.c"
  a_sources    | "a/*.c"      | 7         | "a/z.c"
  below_b      | "a/b/"       | 8         | "a/b/x.c a/b/y.h"
  dotted       | "a/b/*.*"    | 9         | "a/b/x.c a/b/y.h"
  code         | "a/b/*.[ch]" | 10        | "a/b/x.c a/b/y.h"
  headers      | "a/b/*.h"    | 11        | "a/b/y.h"
  any_y        | "a/b/y.*"    | 11        | "a/b/y.h"
  x            | "a/b/x.c"    | 12        | "a/b/x.c"
  w            | "ab/w.c"     | 12        | "ab/w.c"
  top          | "top"        | 12        | "top"
}

pub fn Glob.matches(self, path: Str) -> Bool { @paths.words().has(path) }

pub type Who = ann | bo | cy | di | ed
pub type FewPeople = List<Who> where it.size <= 3
pub type FewGlobs = List<Glob> where it.size <= 2

pub data SmallSection {
  maintainers: FewPeople,
  reviewers: FewPeople,
  includes: FewGlobs,
  excludes: FewGlobs,
}

pub fn SmallSection.people(self) -> List<Who> { @maintainers + @reviewers }

// Every other title begins as an exclusion does.
pub fn small_title(at: Int) -> Text {
  if at % 2 == 0 { "{at}" } else { "X:Y BUS {at}" }
}

pub fn SmallSection.written(self, title: Str, write_person: fn(Who) -> Text) -> Text {
  var text = "{title}\nS: Maintained\n"
  for person in @reviewers { text.add("R: {write_person(person)}\n") }
  for person in @maintainers { text.add("M: {write_person(person)}\n") }
  for glob in @excludes { text.add("X: {glob.text}\n") }
  for glob in @includes { text.add("F: {glob.text}\n") }
  text
}

pub fn small_atlas(sections: [SmallSection], skipped: [Who] = [], preferred: [Who] = []) -> Atlas {
  var text = ""
  for at, section in sections {
    text.add(section.written(small_title(at), person => person.name))
  }

  atlas_of(text, small_paths.join("\n"), names_of(skipped), names_of(preferred))
}

fn names_of(people: [Who]) -> Text { people.map(person => person.name).join(" ") }

// The sections as they'd be if these people's lines weren't there.
pub fn without(sections: [SmallSection], skipped: [Who]) -> List<SmallSection> {
  sections.map(section => SmallSection {
    ..section,
    maintainers: section.maintainers.filter(person => not skipped.has(person)),
    reviewers: section.reviewers.filter(person => not skipped.has(person)),
  })
}

// Returns each claim's section and pattern, with the most specific first.
pub fn model_claims(sections: [SmallSection], path: Str) -> List<(Int, Glob)> {
  var claims = List<(Int, Glob)>()
  for at, section in sections {
    if section.excludes.any(glob => glob.matches(path)) { continue }
    for glob in section.includes {
      if glob.matches(path) { claims.push((at, glob)) }
    }
  }

  claims.sorted_by(((_, glob)) => -glob.rank)
}

pub fn model_leading(sections: [SmallSection], path: Str) -> List<(Int, Glob)> {
  staffed = model_claims(sections, path).filter(((at, _)) => not sections[at].people().is_empty())
  staffed.filter(((_, glob)) => glob.rank == staffed[0].1.rank)
}

pub fn model_reviewers(sections: [SmallSection], path: Str) -> Set<Text> {
  var names = Set<Text>()
  for (at, _) in model_leading(sections, path) {
    for person in sections[at].people() { names.add(person.name) }
  }

  names
}
