// Finds who can merge a change to a file, and picks a few of them to copy in.
part proofs/mergers

import ./atlas { Atlas }
import ./ownership { Claim, is_ranked, rank }
import ./roster { Roster, SectionId }
import ./ties
import ./tree { FileId }

// `key` is their address, as it's compared.
data Merger { key: Text, section: SectionId }

// The section has a maintainer with this address, who isn't skipped.
spec fn can_merge(roster: Roster, id: SectionId, key: Text) -> Bool {
  section = roster.sections.get(Int(id)) else return false
  any person in section.maintainers {
    roster.people.get(Int(person)) is some(found)
      and found.key == key
      and found.in_header is not none
      and not roster.is_skipped(person)
  }
}

spec fn has_merger(roster: Roster, id: SectionId) -> Bool {
  any key: Text { can_merge(roster, id, key) }
}

spec fn is_unbeaten(roster: Roster, claims: [Claim], one: Claim) -> Bool {
  every other in claims {
    rank(roster, other) <= rank(roster, one) or not has_merger(roster, other.section)
  }
}

// A file's mergers come from its most specific claim that has any, with its ties.
pub spec fn is_merger(atlas: Atlas, file: FileId, key: Text) -> Bool {
  owners = atlas.owners.get(file) else return false
  any one in owners.claims {
    can_merge(atlas.roster, one.section, key) and is_unbeaten(atlas.roster, owners.claims, one)
  }
}

pub spec fn has_no_merger(atlas: Atlas, file: FileId) -> Bool {
  every key: Text { not is_merger(atlas, file, key) }
}

pub spec fn has_mailbox(roster: Roster, key: Text) -> Bool {
  any person in roster.people { person.key == key and person.in_header is not none }
}

// The file has this merger, and no other in any of these sets.
pub spec fn is_only_merger(
  atlas: Atlas,
  file: FileId,
  key: Text,
  to: Set<Text>,
  lists: Set<Text>,
  picked: Set<Text>,
) -> Bool {
  is_merger(atlas, file, key) and every other: Text {
    other == key
      or not is_merger(atlas, file, other)
      or not (to.has(other) or lists.has(other) or picked.has(other))
  }
}

fn of_section(roster: Roster, section: SectionId) -> List<Merger> {
  claim every one in result { can_merge(roster, section, one.key) }
  claim every key: Text {
    not can_merge(roster, section, key) or any one in result { one.key == key }
  }

  claim result.is_empty() == not has_merger(roster, section)

  var found = List<Merger>()
  for id in roster.sections[section].maintainers {
    person = roster.people[id]
    if person.in_header is none or roster.is_skipped(id) { continue }
    found.push(Merger { key: person.key, section })
  }

  found
}

// They're in the order of their sections, and then of their lines.
fn of_file(atlas: Atlas, file: FileId) -> List<Merger> {
  claim every one in result { is_merger(atlas, file, one.key) }
  claim every key: Text {
    not is_merger(atlas, file, key) or any one in result { one.key == key }
  }

  roster = atlas.roster
  claims = atlas.owners[file].claims
  var found = List<Merger>()
  unbeaten = unbeaten_claims(roster, claims)
  for at, one in unbeaten {
    invariant every other in unbeaten[..at] {
      every key: Text {
        not can_merge(roster, other.section, key) or any merger in found { merger.key == key }
      }
    }

    found += of_section(roster, one.section)
  }

  found
}

// Returns the most specific claim that has a merger, and every claim that ties with it or outranks
// it. So some of them may have no merger.
fn unbeaten_claims(roster: Roster, claims: [Claim]) -> List<Claim> {
  proved require is_ranked(roster, claims)
  claim every one in result { claims.has(one) and is_unbeaten(roster, claims, one) }
  claim every one in claims {
    result.has(one) or not (has_merger(roster, one.section) and is_unbeaten(roster, claims, one))
  }

  at = claims.find_where(one => not of_section(roster, one.section).is_empty()) else return []
  best = claims[at]
  prove has_merger(roster, best.section) and is_unbeaten(roster, claims, best)
  claims.filter(one => one.specificity(roster) >= best.specificity(roster))
}

// Returns addresses enough to give each file a merger, if it has one and `to` doesn't.
pub fn pick(atlas: Atlas, marked: [FileId], to: Set<Text>, lists: Set<Text>) -> Set<Text> {
  claim every key in result {
    not atlas.roster.skipped.has(key) and has_mailbox(atlas.roster, key)
  }

  claim every file in marked {
    has_no_merger(atlas, file) or any key: Text {
      is_merger(atlas, file, key) and (to.has(key) or result.has(key))
    }
  }

  // Each is the only merger that some file has in either header, unless it's there anyway.
  claim every key in result {
    lists.has(key) or any file in marked { is_only_merger(atlas, file, key, to, lists, result) }
  }

  files = needing_merger(atlas, marked, to)
  needs = files.map(file => of_file(atlas, file))
  choices = needs.map(need => candidates(need, lists))
  prove every at, file in files { are_candidates(atlas, file, lists, choices[at]) }

  sources = needs.map(need => need.map(one => one.section))
  chosen = ties.choose(choices, sources, Set(), (key, section) => {
    atlas.roster.sections[section].maintainers.find_where(id => atlas.roster.people[id].key == key)
  })

  picked = Set.of(chosen.map(one => one.0))
  prove every at in 0..files.size {
    any key in choices[at] { picked.has(key) }
  }

  prove every place, one in chosen {
    lists.has(one.0) or any file in marked { is_only_merger(atlas, file, one.0, to, lists, picked) }
  } by {
    is_needed(atlas, marked, to, lists, files, choices, chosen, picked, place)
  }

  prove every key in picked {
    not atlas.roster.skipped.has(key) and has_mailbox(atlas.roster, key)
  } by {
    mergers_can_be_mailed(atlas, key)
  }

  picked
}

fn needing_merger(atlas: Atlas, marked: [FileId], to: Set<Text>) -> List<FileId> {
  claim every file in result { marked.has(file) and needs_merger(atlas, file, to) }
  claim every file in marked { result.has(file) or not needs_merger(atlas, file, to) }

  marked.filter(file => {
    need = of_file(atlas, file)
    not need.is_empty() and not need.any(one => to.has(one.key))
  })
}

// If a merger's address is in Cc anyway, as a mailing list's, anyone else would be spare.
fn candidates(need: [Merger], lists: Set<Text>) -> List<Text> {
  claim result.is_empty() == need.is_empty()
  claim every key in result {
    any one in need { one.key == key }
  }

  claim (every key in result { lists.has(key) })
    or every one in need { result.has(one.key) and not lists.has(one.key) }

  keys = Set.of(need.map(one => one.key)).keys()
  copied = keys.filter(key => lists.has(key))
  if copied.is_empty() { keys } else { copied }
}
