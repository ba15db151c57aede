// Projects for tests: the one in example/, and small generated ones with a model of who owns what.
import ./atlas { Atlas }
import ./maintainers
import ./tree { FileId, Tree }

pub const example_maintainers: Str = embed "../example/MAINTAINERS"
pub const example_paths: Str = embed "../example/paths.txt"

pub fn atlas_of(sections: Str, paths: Str) -> Atlas {
  roster = maintainers.parse(sections) catch _ { panic("the sections are malformed") }
  Atlas.new(roster, Tree.new(tree.parse_paths(paths)))
}

pub fn example() -> Atlas { atlas_of(example_maintainers, example_paths) }

// Looks up paths that are separated by spaces.
pub fn files(atlas: Atlas, paths: Str) -> List<FileId> {
  paths.words().list().flat_map(path => atlas.tree.files_at(path))
}

pub const small_paths = ["a/b/x.c", "a/b/y.h", "a/z.c", "ab/w.c", "top"]

// How each pattern ranks and what it matches were worked out by hand.
pub table Glob | text: Str | rank: Int | paths: Str {
  everything   | "**"      | 0         | "a/b/x.c a/b/y.h a/z.c ab/w.c top"
  any_folder   | "*/"      | 1         | "a/b/x.c a/b/y.h a/z.c ab/w.c"
  below_a      | "a/"      | 2         | "a/b/x.c a/b/y.h a/z.c"
  bare_a       | "a"       | 2         | "a/b/x.c a/b/y.h a/z.c"
  in_a         | "a/*"     | 3         | "a/z.c"
  sources      | "*/*.c"   | 4         | "a/z.c ab/w.c"
  below_b      | "a/b/"    | 5         | "a/b/x.c a/b/y.h"
  headers      | "a/b/*.h" | 6         | "a/b/y.h"
  x            | "a/b/x.c" | 7         | "a/b/x.c"
  w            | "ab/w.c"  | 7         | "ab/w.c"
  top          | "top"     | 7         | "top"
}

pub type Who = ann | bo | cy | di | ed
pub type FewPeople = List<Who> where it.size <= 3
pub type FewGlobs = List<Glob> where it.size <= 2
pub data SmallSection { people: FewPeople, includes: FewGlobs, exclude: Glob? }

// Each section's title is its position.
pub fn small_atlas(sections: [SmallSection]) -> Atlas {
  var text = ""
  for at, section in sections {
    text.add("{at}\nS: Maintained\n")
    for person in section.people { text.add("M: {person.name}\n") }
    if section.exclude is some(glob) { text.add("X: {glob.text}\n") }
    for glob in section.includes { text.add("F: {glob.text}\n") }
  }

  atlas_of(text, small_paths.join("\n"))
}

// Returns each claim's section and pattern, with the most specific first.
pub fn model_claims(sections: [SmallSection], path: Str) -> List<(Int, Glob)> {
  var claims = List<(Int, Glob)>()
  for at, section in sections {
    if section.exclude is some(glob) and glob.paths.words().has(path) { continue }
    for glob in section.includes {
      if glob.paths.words().has(path) { claims.push((at, glob)) }
    }
  }

  claims.sorted_by(((_, glob)) => -glob.rank)
}

pub fn model_reviewers(sections: [SmallSection], path: Str) -> Set<Text> {
  staffed = model_claims(sections, path).filter(((at, _)) => not sections[at].people.is_empty())
  var names = Set<Text>()
  for (at, glob) in staffed {
    if glob.rank < staffed[0].1.rank { break }
    for person in sections[at].people { names.add(person.name) }
  }

  names
}
