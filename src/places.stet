// The places that a contributor can browse, and the rows that each one lists.
import unicode
import ./atlas { Atlas }
import ./query { Query }
import ./roster { PersonId, SectionId }
import ./tree { FileId }

// Which of a folder's files are shown.
pub type Scope = everything | unowned | claimed_by(SectionId)

// A folder's path ends in a slash, apart from the top's, which is empty.
pub type Place =
  | file(FileId)
  | folder(Scope, Text)
  | subsystem(SectionId)
  | person(PersonId)
  | subsystems
  | people
  | marked
  | report

pub fn Place.can_be_marked(self) -> Bool { self is :file(_) | :folder(_, _) }

// `files` is all that the row stands for, and `note` says in a few words who looks after it.
pub data Row { place: Place, name: Text, note: Text, files: List<FileId>, unowned: Size }

fn Row.new(atlas: Atlas, take place: Place, name: Str, note: Str, take files: List<FileId>) -> Row {
  unowned = files.count(file => atlas.is_unowned(file))
  Row { place, name, note, files, unowned }
}

pub fn rows(atlas: Atlas, marked: [FileId], place: Place) -> List<Row> {
  match place {
    :file(_) | :report => []
    :marked => marked.map(file => file_row(atlas, "", file))
    :folder(scope, folder) => folder_rows(atlas, scope, folder)
    :subsystem(section) => folder_rows(atlas, :claimed_by(section), "")
    :person(person) => by_name(atlas.sections_of[person].map(id => subsystem_row(atlas, id)))
    :subsystems => by_name(List.filled_by(atlas.roster.sections.size, at => {
      subsystem_row(atlas, SectionId.at(atlas.roster.sections, at))
    }))
    :people => by_name(List.filled_by(atlas.roster.people.size, at => {
      person_row(atlas, PersonId.at(atlas.roster.people, at))
    }))
  }
}

// A search of a folder lists the files at any depth below it. Elsewhere it narrows the usual rows.
pub fn search(atlas: Atlas, marked: [FileId], place: Place, query: Query) -> List<Row> {
  if query.is_empty() { return rows(atlas, marked, place) }
  match place {
    :folder(scope, folder) => search_files(atlas, scope, folder, query)
    :subsystem(section) => search_files(atlas, :claimed_by(section), "", query)
    else => rows(atlas, marked, place).filter(row => {
      query.matches(if row.place is :person(id) { atlas.roster.people[id].label } else { row.name })
    })
  }
}

fn search_files(atlas: Atlas, scope: Scope, folder: Str, query: Query) -> List<Row> {
  files_below(atlas, scope, folder)
    .filter(file => query.matches(atlas.tree.paths[file][folder.size..]))
    .map(file => file_row(atlas, folder, file))
}

fn by_name(take found: List<Row>) -> List<Row> {
  found.sort_by(row => unicode.name_key(row.name))
  found
}

fn subsystem_row(atlas: Atlas, id: SectionId) -> Row {
  section = atlas.roster.sections[id]
  Row(atlas, :subsystem(id), section.title, names_of(atlas, section.people()), atlas.files_of[id])
}

fn person_row(atlas: Atlas, id: PersonId) -> Row {
  titles = atlas.sections_of[id].map(section => atlas.roster.sections[section].title).join(", ")
  note = if atlas.roster.is_skipped(id) {
    "skipped: {titles}"
  } else if atlas.roster.preferred.has(id) {
    "preferred: {titles}"
  } else {
    titles
  }

  Row(atlas, :person(id), atlas.roster.people[id].name, note, atlas.files_of_person(id))
}

fn files_below(atlas: Atlas, scope: Scope, folder: Str) -> List<FileId> {
  match scope {
    :everything => atlas.tree.starting_with(folder)
    :unowned => atlas.tree.starting_with(folder).filter(file => atlas.is_unowned(file))
    :claimed_by(id) => atlas.files_of[id].filter(file => atlas.tree.paths[file].starts_with(folder))
  }
}

fn folder_rows(atlas: Atlas, scope: Scope, folder: Str) -> List<Row> {
  var found = List<Row>()
  for (name, files) in atlas.tree.by_child(folder, files_below(atlas, scope, folder)) {
    // A narrower scope is sparse, so it skips the folders that would have only one row.
    path = if scope is :everything { folder + name } else { atlas.tree.common_path(files) }
    found.push(
      if path.ends_with("/") {
        Row(atlas, :folder(scope, path), path[folder.size..], leaders_note(atlas, files), files)
      } else {
        file_row(atlas, folder, files[0])
      }
    )
  }

  found.sort_by(row => row.place is :file(_))
  found
}

fn file_row(atlas: Atlas, folder: Str, file: FileId) -> Row {
  name = atlas.tree.paths[file][folder.size..]
  Row(atlas, :file(file), name, leaders_note(atlas, [file]), [file])
}

fn leaders_note(atlas: Atlas, files: [FileId]) -> Text {
  var counts = Map<SectionId, Int>()
  for file in files {
    for one in atlas.owners[file].leading { counts.increment(one.section) }
  }

  busiest = counts.keys().max_by(section => counts[section]) else return "nobody"
  title = atlas.roster.sections[busiest].title
  if counts.size == 1 { title } else { "{title} +{counts.size - 1}" }
}

pub fn names_of(atlas: Atlas, people: [PersonId]) -> Text {
  if people.is_empty() { return "nobody" }
  people
    .map(person => noting_skip(atlas.roster.people[person].name, atlas.roster.is_skipped(person)))
    .join(", ")
}

pub fn noting_skip(name: Str, is_skipped: Bool) -> Text {
  if is_skipped { "{name} (skipped)" } else { name }
}
