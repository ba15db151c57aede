// Picks a short list of people who between them review every marked file.
import ./atlas { Atlas, has_no_owner }
import ./maintainers { PersonId }
import ./tree { FileId }

// `files` has all of the marked files that this person reviews.
pub data Recipient { person: PersonId, files: List<FileId> }
pub data Shortlist { recipients: List<Recipient> = [], unowned: List<FileId> = [] }

// The marked files that each person reviews.
type Duties = Map<PersonId, List<FileId>>

pub spec fn reviewers(atlas: Atlas, file: FileId) -> [PersonId] {
  if atlas.owners.items.get(Int(file)) is some(found) { found.reviewers } else { [] }
}

spec fn covers(atlas: Atlas, marked: [FileId], chosen: Set<PersonId>) -> Bool {
  every file in marked {
    reviewers(atlas, file).size == 0 or any person in reviewers(atlas, file) { chosen.has(person) }
  }
}

spec fn is_needed(atlas: Atlas, files: [FileId], chosen: Set<PersonId>, person: PersonId) -> Bool {
  any file in files {
    every other in reviewers(atlas, file) { other == person or not chosen.has(other) }
  }
}

spec fn are_duties(atlas: Atlas, marked: [FileId], duties: Duties) -> Bool {
  (every file in marked {
    every person in reviewers(atlas, file) { duties.has(person) and duties[person].has(file) }
  })
    and every person, files in duties {
      every file in files { marked.has(file) and reviewers(atlas, file).has(person) }
    }
}

pub fn pick(atlas: Atlas, marked: [FileId]) -> Shortlist {
  // Every marked file has a reviewer on the list, or is reported as unowned.
  claim every file in marked {
    result.unowned.has(file) or any recipient in result.recipients { recipient.files.has(file) }
  }

  // Only a marked file that has no reviewer is reported as unowned.
  claim every file in result.unowned { marked.has(file) and reviewers(atlas, file).size == 0 }
  claim every file in result.unowned {
    atlas.tree.paths.get(Int(file)) is some(path) and has_no_owner(atlas.roster, path)
  }

  // Nobody is asked about a file that isn't marked, or that isn't theirs.
  claim every recipient in result.recipients {
    every file in recipient.files {
      marked.has(file) and reviewers(atlas, file).has(recipient.person)
    }
  }

  // Nobody who's skipped is on the list.
  claim every recipient in result.recipients { not atlas.roster.is_skipped(recipient.person) }

  // Everyone on the list has all of the marked files that they review.
  claim every recipient in result.recipients {
    every file in marked {
      if reviewers(atlas, file).has(recipient.person) { recipient.files.has(file) }
    }
  }

  // Each entry has a file that's reviewed by nobody in any other entry, so none can be removed.
  claim every at, recipient in result.recipients {
    any file in recipient.files {
      every other_at, other in result.recipients {
        other_at == at or not reviewers(atlas, file).has(other.person)
      }
    }
  }

  duties = find_duties(atlas, marked)
  chosen = drop_spares(atlas, marked, duties, cover(atlas, marked, duties))
  Shortlist {
    recipients: chosen.keys().map(person => Recipient { person, files: duties[person] }),
    unowned: marked.filter(file => atlas.is_unowned(file)),
  }
}

fn find_duties(atlas: Atlas, marked: [FileId]) -> Duties {
  claim are_duties(atlas, marked, result)

  var duties = Duties()
  for file in marked {
    for person in atlas.owners[file].reviewers { duties.get_or_insert(person, []).push(file) }
  }

  duties
}

// Finding the very shortest list is NP-hard. This starts with the files that leave the least
// choice, and gives each to the reviewer who can take the most of what's still uncovered.
fn cover(atlas: Atlas, marked: [FileId], duties: Duties) -> Set<PersonId> {
  proved require are_duties(atlas, marked, duties)
  claim covers(atlas, marked, result)
  claim every person in result { duties.has(person) }

  var chosen = Set<PersonId>()
  hardest_first = marked.sorted_by(file => atlas.owners[file].reviewers.size)
  for at, file in hardest_first {
    invariant covers(atlas, hardest_first[..at], chosen)

    if is_covered(atlas, file, chosen) { continue }
    best = atlas.owners[file].reviewers.max_by(person => {
      duties[person].count(other => not is_covered(atlas, other, chosen))
    })

    if best is some(person) { chosen.add(person) }
  }

  chosen
}

fn is_covered(atlas: Atlas, file: FileId, chosen: Set<PersonId>) -> Bool {
  atlas.owners[file].reviewers.any(person => chosen.has(person))
}

// Later choices can leave an earlier one with no file of their own.
fn drop_spares(
  atlas: Atlas,
  marked: [FileId],
  duties: Duties,
  take chosen: Set<PersonId>,
) -> Set<PersonId> {
  proved require are_duties(atlas, marked, duties) and covers(atlas, marked, chosen)
  proved require every person in chosen { duties.has(person) }
  claim covers(atlas, marked, result)
  claim every person in result {
    duties.has(person) and is_needed(atlas, duties[person], result, person)
  }

  candidates = chosen.keys()
  for at, person in candidates {
    invariant covers(atlas, marked, chosen)
    invariant every kept in chosen {
      duties.has(kept)
        and (candidates[at..].has(kept) or is_needed(atlas, duties[kept], chosen, kept))
    }

    is_spare = duties[person].all(file => {
      atlas.owners[file].reviewers.any(other => other != person and chosen.has(other))
    })

    if is_spare { chosen.swap_remove(person) }
  }

  chosen
}
