// Picks a short list of people who between them review every marked file.
import ./atlas { Atlas, has_no_owner }
import ./maintainers { Maintainers, PersonId }
import ./preferences
import ./tree { FileId }

// `files` has all of the marked files that this person reviews.
pub data Recipient { person: PersonId, files: List<FileId> }
pub data Shortlist { recipients: List<Recipient> = [], unowned: List<FileId> = [] }

pub spec fn reviewers(atlas: Atlas, file: FileId) -> [PersonId] {
  if atlas.owners.items.get(Int(file)) is some(found) { found.reviewers } else { [] }
}

pub fn pick(atlas: Atlas, marked: [FileId]) -> Shortlist {
  // Every marked file has a reviewer on the list, or is reported as unowned.
  claim every file in marked {
    result.unowned.has(file) or any recipient in result.recipients { recipient.files.has(file) }
  }

  // Only a marked file that has no reviewer is reported as unowned.
  claim every file in result.unowned { marked.has(file) and reviewers(atlas, file).size == 0 }
  claim every file in result.unowned {
    atlas.tree.paths.get(Int(file)) is some(path) and has_no_owner(atlas.roster, path)
  }

  // Nobody is asked about a file that isn't marked, or that isn't theirs.
  claim every recipient in result.recipients {
    every file in recipient.files {
      marked.has(file) and reviewers(atlas, file).has(recipient.person)
    }
  }

  // Nobody who's skipped is on the list.
  claim every recipient in result.recipients { not atlas.roster.is_skipped(recipient.person) }

  // Everyone on the list has all of the marked files that they review.
  claim every recipient in result.recipients {
    every file in marked {
      if reviewers(atlas, file).has(recipient.person) { recipient.files.has(file) }
    }
  }

  // Each entry has a file that's reviewed by nobody in any other entry, so none can be removed.
  claim every at, recipient in result.recipients {
    any file in recipient.files {
      every other_at, other in result.recipients {
        other_at == at or not reviewers(atlas, file).has(other.person)
      }
    }
  }

  prove every file in marked {
    every person in reviewers(atlas, file) { not atlas.roster.is_skipped(person) }
  } by {
    skipped_review_nothing(atlas, file)
  }

  needs = marked.map(file => atlas.owners[file].reviewers)
  chosen = preferences.choose(needs, atlas.roster.preferred)
  Shortlist {
    recipients: chosen.map(one => Recipient { person: one.0, files: one.1.map(at => marked[at]) }),
    unowned: marked.filter(file => atlas.is_unowned(file)),
  }
}

spec fn share_address(roster: Maintainers, one: PersonId, other: PersonId) -> Bool {
  roster.people.get(Int(one)) is some(first)
    and roster.people.get(Int(other)) is some(second)
    and first.key == second.key
}

spec fn has_key(roster: Maintainers, people: [PersonId], key: Text) -> Bool {
  any id in people {
    roster.people.get(Int(id)) is some(person) and person.key == key
  }
}

// Returns the preferred people who aren't on the list. Those who share an address count as one.
pub fn Shortlist.left_off(self, roster: Maintainers) -> List<PersonId> {
  // Each preferred person's address is on the list or in the result, and not in both.
  claim every person in roster.preferred {
    (any named in result { share_address(roster, person, named) }) != any one in @recipients {
      roster.preferred.has(one.person) and share_address(roster, person, one.person)
    }
  }

  // Nobody else is in the result, and no address comes twice.
  claim every named in result { roster.preferred.has(named) }
  claim every later in 0..result.size {
    every earlier in 0..later { not share_address(roster, result[earlier], result[later]) }
  }

  listed = @recipients.map(one => one.person).filter(person => roster.preferred.has(person))
  var seen = Set.of(listed.map(person => roster.people[person].key))
  var missing = List<PersonId>()
  wanted = roster.preferred.keys().sorted()
  for done, person in wanted {
    invariant every key: Text {
      seen.has(key) == (has_key(roster, listed, key) or has_key(roster, missing, key))
    }

    invariant every key: Text {
      not (has_key(roster, listed, key) and has_key(roster, missing, key))
    }

    invariant every earlier in wanted[..done] {
      roster.people.get(Int(earlier)) is some(found) and seen.has(found.key)
    }

    key = roster.people[person].key
    if seen.has(key) { continue }
    seen.add(key)
    missing.push(person)
  }

  missing
}

proof fn skipped_review_nothing(atlas: Atlas, file: FileId) {
  claim every person in reviewers(atlas, file) { not atlas.roster.is_skipped(person) }
}
