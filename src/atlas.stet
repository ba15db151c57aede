// Who looks after each file in the tree. It's worked out once, so that browsing only looks it up.
import ./maintainers { Maintainers, PersonId, SectionId }
import ./ownership { Claim, Exclusion, Ownership }
import ./pattern { Pattern }
import ./tree { FileId, Tree }

pub type Atlas {
  pub readonly roster: Maintainers,
  pub readonly tree: Tree,
  pub readonly owners: SideTable<FileId, Ownership>,
  // The files that each section claims and doesn't exclude, in order, whoever outranks it.
  pub readonly files_of: SideTable<SectionId, List<FileId>>,
  pub readonly sections_of: SideTable<PersonId, List<SectionId>>,
}

pub fn Atlas.new(take roster: Maintainers, take tree: Tree) -> Atlas {
  owners = find_owners(roster, tree)
  var files_of = SideTable<SectionId, List<FileId>>.filled(roster.sections, [])
  for file: FileId, _ in tree.paths {
    for one in owners[file].claims {
      if files_of[one.section].last() != file { files_of[one.section].push(file) }
    }
  }

  var sections_of = SideTable<PersonId, List<SectionId>>.filled(roster.people, [])
  for id: SectionId, section in roster.sections {
    for person in section.people() { sections_of[person].push(id) }
  }

  Atlas { roster, tree, owners, files_of, sections_of }
}

pub fn Atlas.is_unowned(self, file: FileId) -> Bool { @owners[file].reviewers.is_empty() }

// The files that any of this person's sections claims, in order.
pub fn Atlas.files_of_person(self, person: PersonId) -> List<FileId> {
  var files = @sections_of[person].flat_map(section => @files_of[section]).sorted()
  files.dedup()
  files
}

pub fn matching_files(tree: Tree, pattern: Pattern) -> List<FileId> {
  tree.starting_with(pattern.prefix).filter(file => pattern.matches(tree.paths[file]))
}

fn find_owners(roster: Maintainers, tree: Tree) -> SideTable<FileId, Ownership> {
  var claims = SideTable<FileId, List<Claim>>.filled(tree.paths, [])
  var exclusions = SideTable<FileId, List<Exclusion>>.filled(tree.paths, [])
  for id: SectionId, section in roster.sections {
    for at, pattern in section.includes {
      found = Claim { section: id, pattern: at }
      for file in matching_files(tree, pattern) { claims[file].push(found) }
    }

    for at, pattern in section.excludes {
      found = Exclusion { section: id, pattern: at }
      for file in matching_files(tree, pattern) { exclusions[file].push(found) }
    }
  }

  var owners = SideTable<FileId, Ownership>.filled(tree.paths, ownership.decide(roster, [], []))
  for file: FileId, _ in tree.paths {
    owners[file] = ownership.decide(roster, claims[file], exclusions[file])
  }

  owners
}
