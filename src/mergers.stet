// Finds who can merge a change to a file, and picks a few of them to copy in.
import ./atlas { Atlas }
import ./cover
import ./maintainers { Maintainers, PersonId, SectionId }
import ./ownership { Claim, rank }
import ./tree { FileId }

// `key` is their address, and `line` is their position among the section's maintainers.
data Merger { key: Text, section: SectionId, line: Size }

// The section has a maintainer with this address, who isn't skipped.
spec fn can_merge(roster: Maintainers, id: SectionId, key: Text) -> Bool {
  section = roster.sections.get(Int(id)) else return false
  any person in section.maintainers {
    roster.people.get(Int(person)) is some(found)
      and found.key == key
      and found.in_header is not none
      and not roster.is_skipped(person)
  }
}

// A file's mergers come from its most specific claim that has any, with its ties.
pub spec fn is_merger(atlas: Atlas, file: FileId, key: Text) -> Bool {
  owners = atlas.owners.get(file) else return false
  any one in owners.claims {
    can_merge(atlas.roster, one.section, key) and every other in owners.claims {
      rank(atlas.roster, other) <= rank(atlas.roster, one)
        or every unused: Text { not can_merge(atlas.roster, other.section, unused) }
    }
  }
}

fn of_section(roster: Maintainers, section: SectionId) -> List<Merger> {
  claim every one in result { can_merge(roster, section, one.key) }
  claim every key: Text {
    not can_merge(roster, section, key) or any one in result { one.key == key }
  }

  var found = List<Merger>()
  for line, id in roster.sections[section].maintainers {
    person = roster.people[id]
    if person.in_header is none or roster.is_skipped(id) { continue }
    found.push(Merger { key: person.key, section, line })
  }

  found
}

// They're in the order of their sections, and then of their lines.
fn of_file(atlas: Atlas, file: FileId) -> List<Merger> {
  claim every one in result { is_merger(atlas, file, one.key) }
  claim every key: Text {
    not is_merger(atlas, file, key) or any one in result { one.key == key }
  }

  roster = atlas.roster
  claims = atlas.owners[file].claims
  best = claims.first_where(one => not of_section(roster, one.section).is_empty()) else return []
  claims
    .filter(one => one.specificity(roster) >= best.specificity(roster))
    .flat_map(one => of_section(roster, one.section))
}

// Returns addresses enough to give each file a merger, if it has one and `to` doesn't.
pub fn pick(atlas: Atlas, marked: [FileId], to: Set<Text>, lists: Set<Text>) -> Set<Text> {
  needs = marked
    .map(file => of_file(atlas, file))
    .filter(need => not need.is_empty() and not need.any(one => to.has(one.key)))
    .sorted_by(need => need[0].section)

  chosen = cover.choose(needs.map(need => candidates(need, lists)), (key, open) => {
    lines = open.flat_map(at => needs[at].filter(one => one.key == key))
    lines.map(one => (one.section, one.line)).min() else panic("a candidate has an open need")
  })

  Set.of(chosen.map(one => one.0))
}

// If a merger's address is in Cc anyway, as a mailing list's, anyone else would be spare.
fn candidates(need: [Merger], lists: Set<Text>) -> List<Text> {
  keys = Set.of(need.map(one => one.key)).keys()
  copied = keys.filter(key => lists.has(key))
  if copied.is_empty() { keys } else { copied }
}
