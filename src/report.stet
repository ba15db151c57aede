// Puts a shortlist into words, for the screen and for printing.
import printf
import ./atlas { Atlas }
import ./ownership { Claim, Exclusion }
import ./shortlist { Recipient, Shortlist }
import ./tree { FileId }

pub type Tone = plain | heading | pattern | muted | warning
pub data Line { tone: Tone, text: Text }

pub fn Line.new(tone: Tone, take text: Text) -> Line { Line { tone, text } }
pub fn Line.blank() -> Line { Line(:plain, "") }

// Names and paths come from other people's files, so they mustn't be able to control a terminal.
pub fn printable(lines: [Line]) -> Text {
  lines.map(line => "{printf.replace_control_chars(line.text)}\n").join("")
}

// This is empty if no file is marked.
pub fn describe(atlas: Atlas, list: Shortlist) -> List<Line> {
  var listed_reviewers = Map<FileId, Int>()
  for recipient in list.recipients {
    for file in recipient.files { listed_reviewers.increment(file) }
  }

  var paragraphs =
    busiest_first(list).map(recipient => describe_recipient(atlas, recipient, listed_reviewers))
  if not list.unowned.is_empty() { paragraphs.push(describe_unowned(atlas, list.unowned)) }
  if not list.recipients.is_empty() {
    paragraphs.push([Line(:muted, "* Nobody else on this list reviews this file.")])
  }

  paragraphs.join([Line.blank()])
}

pub fn busiest_first(list: Shortlist) -> List<Recipient> {
  list.recipients.sorted_by(recipient => (-recipient.files.size, recipient.person))
}

fn describe_recipient(
  atlas: Atlas,
  recipient: Recipient,
  listed_reviewers: Map<FileId, Int>,
) -> List<Line> {
  person = recipient.person
  by_reason = recipient.files.group_by(file => {
    atlas.owners[file].reason_for(atlas.roster, person) else panic("a reviewer has a leading claim")
  })

  var lines: List<Line> = [Line(:heading, atlas.roster.people[person].address)]
  for reason, files in by_reason {
    section = atlas.roster.sections[reason.section]
    role = section.role_of(person) else panic("a reason's section names the reviewer")
    lines.push(Line(:pattern, "  {role.verb} {cite_claim(atlas, reason)}"))
    for file in files {
      star = if listed_reviewers[file] == 1 { "*" } else { " " }
      lines.push(Line(:plain, "  {star} {atlas.tree.paths[file]}"))
    }
  }

  lines
}

fn describe_unowned(atlas: Atlas, files: [FileId]) -> List<Line> {
  var lines: List<Line> = [Line(:warning, "Unowned")]
  for cause, group in files.group_by(file => why_unowned(atlas, file)) {
    lines.push(Line(:pattern, "  {cause}"))
    for file in group { lines.push(Line(:plain, "    {atlas.tree.paths[file]}")) }
  }

  lines
}

pub fn why_unowned(atlas: Atlas, file: FileId) -> Text {
  require atlas.is_unowned(file)

  if atlas.owners[file].claims.first() is some(best) {
    "{cite_claim(atlas, best)} names nobody"
  } else if atlas.owners[file].exclusions.first() is some(exclusion) {
    "excluded from {cite_exclusion(atlas, exclusion)}"
  } else {
    "claimed by no section"
  }
}

pub fn cite_claim(atlas: Atlas, cited: Claim) -> Text {
  section = atlas.roster.sections[cited.section]
  "{section.title} (F: {section.includes[cited.pattern].text})"
}

pub fn cite_exclusion(atlas: Atlas, cited: Exclusion) -> Text {
  section = atlas.roster.sections[cited.section]
  "{section.title} (X: {section.excludes[cited.pattern].text})"
}
