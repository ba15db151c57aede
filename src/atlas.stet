// Who looks after each file in the tree. It's worked out ahead, so that browsing only looks it up.
part proofs/atlas

import ./ownership { Claim, Exclusion, Ownership }
import ./pattern { Pattern }
import ./roster { PersonId, Roster, SectionId }
import ./tree { FileId, Tree }

pub type Atlas {
  pub readonly roster: Roster,
  pub readonly tree: Tree,
  pub readonly owners: SideTable<FileId, Ownership>,
  // The files that each section claims and doesn't exclude, in order, whoever outranks it.
  pub readonly files_of: SideTable<SectionId, List<FileId>>,
  pub readonly sections_of: SideTable<PersonId, List<SectionId>>,
}
  // What's held for each file is just what the patterns say about its path.
  claim @owners.size == @tree.paths.size
  claim every file: FileId, path in @tree.paths { describes(@roster, path, @owners[file]) }

spec fn describes(roster: Roster, path: Str, owners: Ownership) -> Bool {
  (every one: Claim { owners.claims.has(one) == stands(roster, one, path) })
    and (every one: Exclusion { owners.exclusions.has(one) == cancels(roster, one, path) })
    and owners.follows_from_claims(roster)
}

// A claim stands if its pattern matches, and no exclusion of its own section does.
pub spec fn stands(roster: Roster, one: Claim, path: Str) -> Bool {
  section = roster.sections.get(Int(one.section)) else return false
  matches_at(section.includes, one.pattern, path) and not any_matches(section.excludes, path)
}

pub spec fn cancels(roster: Roster, one: Exclusion, path: Str) -> Bool {
  section = roster.sections.get(Int(one.section)) else return false
  matches_at(section.excludes, one.pattern, path) and any_matches(section.includes, path)
}

pub spec fn has_no_owner(roster: Roster, path: Str) -> Bool {
  every id: SectionId, section in roster.sections {
    ownership.available_in(roster, id).size == 0
      or not any_matches(section.includes, path)
      or any_matches(section.excludes, path)
  }
}

pub spec fn is_unclaimed(roster: Roster, path: Str) -> Bool {
  every _: SectionId, section in roster.sections { not any_matches(section.includes, path) }
}

spec fn matches_at(patterns: [Pattern], at: Int, path: Str) -> Bool {
  0 <= at < patterns.size and patterns[at].matches(path)
}

spec fn any_matches(patterns: [Pattern], path: Str) -> Bool {
  any at in 0..patterns.size { matches_at(patterns, at, path) }
}

pub fn Atlas.new(take roster: Roster, take tree: Tree) -> Atlas {
  claim identical(result.roster, old roster) and identical(result.tree, old tree)

  owners = find_owners(roster, tree)
  var files_of = SideTable<SectionId, List<FileId>>.filled(roster.sections, [])
  for file: FileId, _ in tree.paths {
    for one in owners[file].claims {
      if files_of[one.section].last() != file { files_of[one.section].push(file) }
    }
  }

  var sections_of = SideTable<PersonId, List<SectionId>>.filled(roster.people, [])
  for id: SectionId, section in roster.sections {
    for person in section.people() { sections_of[person].push(id) }
  }

  Atlas { roster, tree, owners, files_of, sections_of }
}

// Skips this person, or brings them back. That changes no claim, so no pattern is matched again.
pub fn Atlas.toggle_skip(edit self, person: PersonId) {
  claim @roster.is_skipped(person) != (old @roster).is_skipped(person)

  spec before = @roster
  @roster.toggle_skip(person)
  prove every file: FileId, path in @tree.paths {
    has_ranked_matches(@roster, path, @owners[file])
  } by {
    skips_change_no_match(before, @roster, path, @owners[file])
  }

  find_reviewers(@roster, @tree, edit @owners)
}

fn find_reviewers(roster: Roster, tree: Tree, edit owners: SideTable<FileId, Ownership>) {
  proved require owners.size == tree.paths.size
  proved require every file: FileId, path in tree.paths {
    has_ranked_matches(roster, path, owners[file])
  }

  claim owners.size == tree.paths.size
  claim every file: FileId, path in tree.paths { describes(roster, path, owners[file]) }

  for file: FileId, _ in tree.paths { owners[file].find_reviewers(roster) }
}

pub fn Atlas.is_unowned(self, file: FileId) -> Bool {
  // Nobody is passed over: any section that claims an unowned file names nobody who can be asked.
  claim @tree.paths.get(Int(file)) is some(path) and result == has_no_owner(@roster, path)

  found = @owners[file]
  proof unowned_means_unclaimed(@roster, @tree.paths[file], found)
  found.reviewers.is_empty()
}

// The files that any of this person's sections claims, in order.
pub fn Atlas.files_of_person(self, person: PersonId) -> List<FileId> {
  var files = @sections_of[person].flat_map(section => @files_of[section]).sorted()
  files.dedup()
  files
}

pub fn matching_files(tree: Tree, pattern: Pattern) -> List<FileId> {
  claim every file: FileId {
    result.has(file) == (tree.paths.get(Int(file)) is some(path) and pattern.matches(path))
  }

  tree.starting_with(pattern.prefix).filter(file => pattern.matches(tree.paths[file]))
}

fn find_owners(roster: Roster, tree: Tree) -> SideTable<FileId, Ownership> {
  claim result.size == tree.paths.size
  claim every file: FileId, path in tree.paths { describes(roster, path, result[file]) }

  var claims = SideTable<FileId, List<Claim>>.filled(tree.paths, [])
  var exclusions = SideTable<FileId, List<Exclusion>>.filled(tree.paths, [])
  for id: SectionId, section in roster.sections {
    for at, pattern in section.includes {
      invariant has_claims(roster, tree, claims, Int(id), at)

      add_to_matches(edit claims, tree, pattern, Claim { section: id, pattern: at })
    }

    for at, pattern in section.excludes {
      invariant has_exclusions(roster, tree, exclusions, Int(id), at)

      add_to_matches(edit exclusions, tree, pattern, Exclusion { section: id, pattern: at })
    }
  }

  var owners = SideTable<FileId, Ownership>.filled(tree.paths, ownership.decide(roster, [], []))
  for file: FileId, path in tree.paths {
    invariant every done: FileId, _ in tree.paths {
      Int(done) >= file or describes(roster, tree.paths[done], owners[done])
    }

    found = ownership.decide(roster, claims[file], exclusions[file])
    proof decided_rightly(roster, path, claims[file], exclusions[file], found)
    owners[file] = found
  }

  owners
}

fn add_to_matches<T: Equal + Copy + Owned>(
  edit found: SideTable<FileId, List<T>>,
  tree: Tree,
  pattern: Pattern,
  added: T,
) {
  proved require found.size == tree.paths.size
  claim found.size == tree.paths.size
  claim every file: FileId, path in tree.paths {
    every one: T {
      found[file].has(one)
        == ((old found)[file].has(one) or (one == added and pattern.matches(path)))
    }
  }

  files = matching_files(tree, pattern)
  for done, file in files {
    invariant every id: FileId, _ in tree.paths {
      every one: T {
        found[id].has(one) == ((old found)[id].has(one) or (one == added and files[..done].has(id)))
      }
    }

    found[file].push(added)
  }
}
