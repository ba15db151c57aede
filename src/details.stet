// Explains the selected row: who claims it, and by which pattern.
import ./atlas { Atlas }
import ./ownership { Claim, Exclusion }
import ./places { Row }
import ./report { Line }
import ./tree { FileId }

pub fn describe(atlas: Atlas, row: Row) -> List<Line> {
  match row.place {
    :file(file) => describe_file(atlas, file)
    :folder(path) => describe_folder(atlas, path, row.files)
  }
}

fn describe_file(atlas: Atlas, file: FileId) -> List<Line> {
  owners = atlas.owners[file]
  var lines: List<Line> = [Line(:heading, atlas.tree.paths[file])]
  if atlas.is_unowned(file) {
    lines.push(Line(:warning, "Unowned: {report.why_unowned(atlas, file)}"))
  }

  for one in owners.claims {
    rank = 1 + owners.claims.count(other => other.specificity > one.specificity)
    lines.push(Line(:pattern, "{rank}. {report.cite_claim(atlas, one)}"))
    people = atlas.roster.sections[one.section].people()
    if owners.leading.has(one) {
      for person in people {
        lines.push(Line(:plain, "   {atlas.roster.people[person].address}"))
      }
    } else if people.is_empty() {
      lines.push(Line(:muted, "   names nobody"))
    } else {
      lines.push(Line(:muted, "   outranked: {places.names_of(atlas, people)}"))
    }
  }

  lines + owners.exclusions.map(exclusion => {
    Line(:muted, "Excluded from {report.cite_exclusion(atlas, exclusion)}")
  })
}

fn describe_folder(atlas: Atlas, path: Str, files: [FileId]) -> List<Line> {
  var leading = Map<Claim, Int>(), others = Map<Claim, Int>()
  var exclusions = Map<Exclusion, Int>(), causes = Map<Text, Int>()
  for file in files {
    owners = atlas.owners[file]
    for one in owners.claims {
      if owners.leading.has(one) { leading.increment(one) } else { others.increment(one) }
    }

    for exclusion in owners.exclusions { exclusions.increment(exclusion) }
    if atlas.is_unowned(file) { causes.increment(report.why_unowned(atlas, file)) }
  }

  var lines: List<Line> = [Line(:heading, path)]
  lines += tally(Line(:warning, "Unowned"), causes, cause => cause)
  lines += tally(Line(:plain, "Looked after by"), leading, one => report.cite_claim(atlas, one))
  lines += tally(Line(:plain, "Also claimed by"), others, one => report.cite_claim(atlas, one))
  lines + tally(Line(:plain, "Excluded from"), exclusions, one => report.cite_exclusion(atlas, one))
}

// Lists counts of files under a heading, from the largest down, or nothing if there are none.
fn tally<K: Key + Copy>(heading: Line, counts: Map<K, Int>, name: fn(K) -> Text) -> List<Line> {
  if counts.is_empty() { return [] }
  var lines: List<Line> = [heading]
  for entry in counts.entry_list().sorted_by(other => -other.value) {
    lines.push(Line(:pattern, "  {name(entry.key)}: {entry.value.with_noun("file")}"))
  }

  lines
}
