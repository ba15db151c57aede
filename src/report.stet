// Puts a shortlist into words, for the screen and for printing.
import ./atlas { Atlas }
import ./line { Line }
import ./ownership { Claim, Exclusion }
import ./reasons { Entry }
import ./shortlist { Shortlist }
import ./tree { FileId }

// This is empty if no file is marked.
pub fn describe(atlas: Atlas, list: Shortlist) -> List<Line> {
  entries = reasons.explain(atlas, Shortlist { ..list, recipients: list.busiest_first() })
  var paragraphs = entries.map(entry => describe_entry(atlas, entry))
  if not list.unowned.is_empty() { paragraphs.push(describe_unowned(atlas, list.unowned)) }
  if not list.recipients.is_empty() {
    paragraphs.push([Line(:muted, "* Nobody else on this list reviews this file.")])
  }

  paragraphs.join([Line.blank()])
}

fn describe_entry(atlas: Atlas, entry: Entry) -> List<Line> {
  var lines: List<Line> = [Line(:heading, atlas.roster.people[entry.person].label)]
  for (role, reason), duties in entry.duties.group_by(duty => (duty.role, duty.reason)) {
    lines.push(Line(:pattern, "  {role.verb} {cite_claim(atlas, reason)}"))
    for duty in duties {
      star = if duty.is_starred { "*" } else { " " }
      lines.push(Line(:plain, "  {star} {atlas.tree.paths[duty.file]}"))
    }
  }

  lines
}

fn describe_unowned(atlas: Atlas, files: [FileId]) -> List<Line> {
  var lines: List<Line> = [Line(:warning, "Unowned")]
  for cause, group in files.group_by(file => why_unowned(atlas, file)) {
    lines.push(Line(:pattern, "  {cause}"))
    for file in group { lines.push(Line(:plain, "    {atlas.tree.paths[file]}")) }
  }

  lines
}

pub fn why_unowned(atlas: Atlas, file: FileId) -> Text {
  match reasons.why_unowned(atlas, file) {
    :all_skipped(best) => "{cite_claim(atlas, best)} names only skipped people"
    :names_nobody(best) => "{cite_claim(atlas, best)} names nobody"
    :excluded(exclusion) => "excluded from {cite_exclusion(atlas, exclusion)}"
    :unclaimed => "claimed by no section"
  }
}

pub fn cite_claim(atlas: Atlas, cited: Claim) -> Text {
  section = atlas.roster.sections[cited.section]
  "{section.title} (F: {section.includes[cited.pattern].text})"
}

pub fn cite_exclusion(atlas: Atlas, cited: Exclusion) -> Text {
  section = atlas.roster.sections[cited.section]
  "{section.title} (X: {section.excludes[cited.pattern].text})"
}
