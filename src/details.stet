// Explains the selected row: who claims it, and by which pattern.
import ./atlas { Atlas, matching_files }
import ./line { Line, Tone }
import ./ownership { Claim, Exclusion }
import ./pattern { Pattern }
import ./places { Row }
import ./report
import ./roster { PersonId, SectionId }
import ./tree { FileId }

pub fn describe(atlas: Atlas, row: Row) -> List<Line> {
  match row.place {
    :file(file) => describe_file(atlas, file)
    :folder(_, path) => describe_folder(atlas, path, row.files)
    :subsystem(section) => describe_subsystem(atlas, section)
    :person(person) => describe_person(atlas, person, row.files)
    :subsystems | :people | :marked | :report => panic("a tab's first place isn't a row")
  }
}

fn label_of(atlas: Atlas, person: PersonId) -> Text {
  places.noting_skip(atlas.roster.people[person].label, atlas.roster.is_skipped(person))
}

fn describe_file(atlas: Atlas, file: FileId) -> List<Line> {
  owners = atlas.owners[file]
  var lines: List<Line> = [Line(:heading, atlas.tree.paths[file])]
  if atlas.is_unowned(file) {
    lines.push(Line(:warning, "Unowned: {report.why_unowned(atlas, file)}"))
  }

  for one in owners.claims {
    rank = 1 + owners.claims.count(
      other => other.specificity(atlas.roster) > one.specificity(atlas.roster)
    )
    lines.push(Line(:pattern, "{rank}. {report.cite_claim(atlas, one)}"))
    people = atlas.roster.sections[one.section].people()
    if owners.leading.has(one) {
      for person in people { lines.push(Line(:plain, "   {label_of(atlas, person)}")) }
    } else if people.is_empty() {
      lines.push(Line(:muted, "   names nobody"))
    } else if atlas.roster.available(one.section).is_empty() {
      lines.push(Line(:muted, "   {places.names_of(atlas, people)}"))
    } else {
      lines.push(Line(:muted, "   outranked: {places.names_of(atlas, people)}"))
    }
  }

  lines + owners.exclusions.map(exclusion => {
    Line(:muted, "Excluded from {report.cite_exclusion(atlas, exclusion)}")
  })
}

fn describe_folder(atlas: Atlas, path: Str, files: [FileId]) -> List<Line> {
  var leading = Map<Claim, Int>(), others = Map<Claim, Int>()
  var exclusions = Map<Exclusion, Int>(), causes = Map<Text, Int>()
  for file in files {
    owners = atlas.owners[file]
    for one in owners.claims {
      if owners.leading.has(one) { leading.increment(one) } else { others.increment(one) }
    }

    for exclusion in owners.exclusions { exclusions.increment(exclusion) }
    if atlas.is_unowned(file) { causes.increment(report.why_unowned(atlas, file)) }
  }

  var lines: List<Line> = [Line(:heading, path)]
  lines += tally(Line(:warning, "Unowned"), causes, cause => cause)
  lines += tally(Line(:plain, "Looked after by"), leading, one => report.cite_claim(atlas, one))
  lines += tally(Line(:plain, "Also claimed by"), others, one => report.cite_claim(atlas, one))
  lines + tally(Line(:plain, "Excluded from"), exclusions, one => report.cite_exclusion(atlas, one))
}

// Lists counts of files under a heading, from the largest down, or nothing if there are none.
fn tally<K: Key + Copy>(heading: Line, counts: Map<K, Int>, name: fn(K) -> Text) -> List<Line> {
  if counts.is_empty() { return [] }
  var lines: List<Line> = [heading]
  for entry in counts.entry_list().sorted_by(other => -other.value) {
    lines.push(Line(:pattern, "  {name(entry.key)}: {entry.value.with_noun("file")}"))
  }

  lines
}

fn describe_subsystem(atlas: Atlas, id: SectionId) -> List<Line> {
  section = atlas.roster.sections[id]
  status = if section.status.is_empty() { "" } else { " ({section.status})" }
  var lines: List<Line> = [Line(:heading, section.title + status)]
  if section.people().is_empty() { lines.push(Line(:warning, "This section names nobody.")) }
  lines += section.maintainers.map(one => Line(:plain, "M: {label_of(atlas, one)}"))
  lines += section.reviewers.map(one => Line(:plain, "R: {label_of(atlas, one)}"))
  lines += section.mailing_lists.map(list => {
    Line(:plain, "L: {places.noting_skip(list, atlas.roster.is_list_skipped(list))}")
  })

  lines += section.includes.map(pattern => pattern_line(atlas, "F", pattern))
  lines += section.excludes.map(pattern => pattern_line(atlas, "X", pattern))
  lines + section.unapplied.map(line => Line(:muted, "{line} (not applied)"))
}

fn pattern_line(atlas: Atlas, tag: Str, pattern: Pattern) -> Line {
  count = matching_files(atlas.tree, pattern).size
  tone: Tone = if count == 0 { :warning } else { :pattern }
  Line(tone, "{tag}: {pattern.text} (matches {count.with_noun("file")})")
}

fn describe_person(atlas: Atlas, person: PersonId, files: [FileId]) -> List<Line> {
  reviewed = files.count(file => atlas.owners[file].reviewers.has(person))
  var lines: List<Line> = [
    Line(:heading, label_of(atlas, person)),
    Line(
      :muted,
      "Claims {files.size.with_noun("file")}, and ranks first for {reviewed.with_commas()}.",
    ),
  ]

  for id in atlas.sections_of[person] {
    section = atlas.roster.sections[id]
    role = section.role_of(person) else panic("each of a person's sections names them")
    lines.push(Line(:plain, "{role.verb} {section.title}"))
    lines += section.includes.map(pattern => Line(:pattern, "  F: {pattern.text}"))
    lines += section.excludes.map(pattern => Line(:pattern, "  X: {pattern.text}"))
  }

  lines
}
