import ./maintainers

fn example() -> Roster {
  sections = ["WIDE\nM: ann", "NARROW\nR: cy\nM: bo", "ORPHAN\nS: Orphan", "RIVAL\nM: di\nR: bo"]
  text = sections.map(heading => "{heading}\nF: a/\nF: a/b/\nF: a/b/c/\n").join("")
  maintainers.parse(text) catch _ { panic("the example is malformed") }
}

fn section(title: Str) -> SectionId {
  roster = example()
  at = roster.sections.find_where(found => found.title == title) else panic("there's no {title}")
  SectionId.at(roster.sections, at)
}

fn claim_by(title: Str, depth: Size) -> Claim {
  Claim { section: section(title), pattern: depth - 1 }
}

fn exclusion_by(title: Str) -> Exclusion { Exclusion { section: section(title), pattern: 0 } }

fn Ownership.names(self) -> Text {
  roster = example()
  @reviewers.map(person => roster.people[person].name).join(" ")
}

test "the most specific claim ranks first and gives the reviewers" {
  ownership = decide(example(), [claim_by("WIDE", 1), claim_by("NARROW", 2)], [])
  expect ownership.claims == [claim_by("NARROW", 2), claim_by("WIDE", 1)]
  expect ownership.names() == "bo cy"
  expect ownership.reason_for(example(), ownership.reviewers[0]) == claim_by("NARROW", 2)
}

test "an exclusion cancels all of its section's claims, and nobody else's" {
  matched = [claim_by("WIDE", 1), claim_by("NARROW", 2), claim_by("NARROW", 3)]
  ownership = decide(example(), matched, [exclusion_by("NARROW"), exclusion_by("RIVAL")])
  expect ownership.claims == [claim_by("WIDE", 1)] and ownership.names() == "ann"
  expect ownership.exclusions == [exclusion_by("NARROW")]
}

test "a section that names nobody leaves the file to the next claim" {
  ownership = decide(example(), [claim_by("WIDE", 1), claim_by("ORPHAN", 2)], [])
  expect ownership.claims[0] == claim_by("ORPHAN", 2) and ownership.names() == "ann"
  expect decide(example(), [claim_by("ORPHAN", 2)], []).reviewers.is_empty()
}

test "claims that tie share the file, in the order that they were written" {
  expect decide(example(), [claim_by("NARROW", 2), claim_by("RIVAL", 2)], []).names() == "bo cy di"
}

expect decide(example(), [], []).reviewers.is_empty()
