// The places that a contributor can browse, and the rows that each one lists.
import ./atlas { Atlas }
import ./maintainers { PersonId, SectionId }
import ./tree { FileId }

// A folder's path ends in a slash, apart from the top's, which is empty.
pub type Place = file(FileId) | folder(Text)

// `files` is all that the row stands for, and `note` says in a few words who looks after it.
pub data Row { place: Place, name: Text, note: Text, files: List<FileId>, unowned: Size }

fn Row.new(atlas: Atlas, take place: Place, name: Str, note: Str, take files: List<FileId>) -> Row {
  unowned = files.count(file => atlas.is_unowned(file))
  Row { place, name, note, files, unowned }
}

pub fn rows(atlas: Atlas, place: Place) -> List<Row> {
  match place {
    :file(_) => []
    :folder(folder) => folder_rows(atlas, folder)
  }
}

fn folder_rows(atlas: Atlas, folder: Str) -> List<Row> {
  atlas.tree.by_child(folder, atlas.tree.starting_with(folder))
    .map(((name, files)) => {
      if not name.ends_with("/") { return file_row(atlas, folder, files[0]) }
      Row(atlas, :folder(folder + name), name, leaders_note(atlas, files), files)
    })
    .sorted_by(row => row.place is :file(_))
}

fn file_row(atlas: Atlas, folder: Str, file: FileId) -> Row {
  name = atlas.tree.paths[file][folder.size..]
  Row(atlas, :file(file), name, leaders_note(atlas, [file]), [file])
}

fn leaders_note(atlas: Atlas, files: [FileId]) -> Text {
  var counts = Map<SectionId, Int>()
  for file in files {
    for one in atlas.owners[file].leading { counts.increment(one.section) }
  }

  busiest = counts.keys().max_by(section => counts[section]) else return "nobody"
  title = atlas.roster.sections[busiest].title
  if counts.size == 1 { title } else { "{title} +{counts.size - 1}" }
}

pub fn names_of(atlas: Atlas, people: [PersonId]) -> Text {
  if people.is_empty() { return "nobody" }
  people.map(person => atlas.roster.people[person].name).join(", ")
}
