// Picks a short list of people who between them review every marked file.
import ./atlas { Atlas, has_no_owner }
import ./roster { PersonId, Roster }
import ./ties
import ./tree { FileId }

// `files` has all of the marked files that this person reviews.
pub data Recipient { person: PersonId, files: List<FileId> }
pub data Shortlist { recipients: List<Recipient> = [], unowned: List<FileId> = [] }

pub spec fn reviewers(atlas: Atlas, file: FileId) -> [PersonId] {
  if atlas.owners.items.get(Int(file)) is some(found) { found.reviewers } else { [] }
}

pub fn pick(atlas: Atlas, marked: [FileId]) -> Shortlist {
  // Every marked file has a reviewer on the list, or is reported as unowned.
  claim every file in marked {
    result.unowned.has(file) or any recipient in result.recipients { recipient.files.has(file) }
  }

  // Only a marked file that has no reviewer is reported as unowned.
  claim every file in result.unowned { marked.has(file) and reviewers(atlas, file).size == 0 }
  claim every file in result.unowned {
    atlas.tree.paths.get(Int(file)) is some(path) and has_no_owner(atlas.roster, path)
  }

  // Nobody is asked about a file that isn't marked, or that isn't theirs.
  claim every recipient in result.recipients {
    every file in recipient.files {
      marked.has(file) and reviewers(atlas, file).has(recipient.person)
    }
  }

  // Nobody who's skipped is on the list.
  claim every recipient in result.recipients { not atlas.roster.is_skipped(recipient.person) }

  // Everyone on the list has all of the marked files that they review.
  claim every recipient in result.recipients {
    every file in marked {
      if reviewers(atlas, file).has(recipient.person) { recipient.files.has(file) }
    }
  }

  // Each entry has a file that's reviewed by nobody in any other entry, so none can be removed.
  claim every at, recipient in result.recipients {
    any file in recipient.files {
      every other_at, other in result.recipients {
        other_at == at or not reviewers(atlas, file).has(other.person)
      }
    }
  }

  prove every file in marked {
    every person in reviewers(atlas, file) { not atlas.roster.is_skipped(person) }
  } by {
    skipped_review_nothing(atlas, file)
  }

  needs = marked.map(file => atlas.owners[file].reviewers)
  sources = marked.map(file => atlas.owners[file].leading.map(one => one.section))
  chosen = ties.choose(needs, sources, atlas.roster.preferred, (person, section) => {
    atlas.roster.sections[section].people().find(person)
  })

  Shortlist {
    recipients: chosen.map(one => Recipient { person: one.0, files: one.1.map(at => marked[at]) }),
    unowned: marked.filter(file => atlas.is_unowned(file)),
  }
}

// The order in which people are named: in the list, in To and in the screen's summary.
pub fn Shortlist.busiest_first(self) -> List<Recipient> {
  claim is_permutation(result, @recipients)

  @recipients.sorted_by(recipient => (-recipient.files.size, recipient.person))
}

// Returns the preferred people who aren't on the list.
pub fn Shortlist.left_off(self, roster: Roster) -> List<PersonId> {
  claim every person: PersonId {
    result.has(person)
      == (roster.preferred.has(person) and every one in @recipients { one.person != person })
  }

  // Nobody comes twice.
  claim every later in 0..result.size {
    every earlier in 0..later { result[earlier] != result[later] }
  }

  listed = Set.of(@recipients.map(one => one.person))
  roster.preferred.keys().filter(person => not listed.has(person)).sorted()
}

proof fn skipped_review_nothing(atlas: Atlas, file: FileId) {
  claim every person in reviewers(atlas, file) { not atlas.roster.is_skipped(person) }
}
