// Works out what's said beside each name and each unowned file. report.stet only adds the words.
import ./atlas { Atlas, cancels, is_unclaimed, no_match_means_unclaimed, stands }
import ./ownership { Claim, Exclusion, named_by }
import ./roster { PersonId, Role, Roster }
import ./shortlist { Recipient, Shortlist, reviewers }
import ./tree { FileId }

// One of a recipient's files, with the claim that makes it theirs.
pub data Duty { file: FileId, reason: Claim, role: Role, is_starred: Bool }

pub data Entry { person: PersonId, duties: List<Duty> }

pub type Cause = all_skipped(Claim) | names_nobody(Claim) | excluded(Exclusion) | unclaimed

spec fn has_role(roster: Roster, reason: Claim, person: PersonId, role: Role) -> Bool {
  section = roster.sections.get(Int(reason.section)) else return false
  match role {
    :maintainer => section.maintainers.has(person)
    :reviewer => section.reviewers.has(person) and not section.maintainers.has(person)
  }
}

// The cited pattern matches the file, its section doesn't exclude the file and names the person in
// that role, and no claim that names anyone available outranks it.
spec fn has_true_reason(atlas: Atlas, person: PersonId, duty: Duty) -> Bool {
  path = atlas.tree.paths.get(Int(duty.file)) else return false
  stands(atlas.roster, duty.reason, path)
    and has_role(atlas.roster, duty.reason, person, duty.role)
    and atlas.owners.get(duty.file) is some(owners)
    and owners.leading.has(duty.reason)
}

spec fn is_only_reviewer(atlas: Atlas, list: Shortlist, person: PersonId, file: FileId) -> Bool {
  every other in list.recipients {
    other.person == person or not reviewers(atlas, file).has(other.person)
  }
}

spec fn explains(atlas: Atlas, list: Shortlist, recipient: Recipient, entry: Entry) -> Bool {
  entry.person == recipient.person
    and entry.duties.size == recipient.files.size
    and every at, duty in entry.duties {
      duty.file == recipient.files[at]
        and has_true_reason(atlas, entry.person, duty)
        and duty.is_starred == is_only_reviewer(atlas, list, entry.person, duty.file)
    }
}

pub fn explain(atlas: Atlas, list: Shortlist) -> List<Entry> {
  // Each recipient has an entry with just their files. Each file has a true reason, and has a star
  // exactly if nobody else on the list reviews it.
  claim result.size == list.recipients.size
  claim every at, entry in result { explains(atlas, list, list.recipients[at], entry) }

  listed = Set.of(list.recipients.map(recipient => recipient.person))
  list.recipients.map(recipient => Entry {
    person: recipient.person,
    duties: recipient.files.map(file => find_duty(atlas, listed, recipient.person, file)),
  })
}

fn find_duty(atlas: Atlas, listed: Set<PersonId>, person: PersonId, file: FileId) -> Duty {
  claim result.file == file and has_true_reason(atlas, person, result)
  claim result.is_starred
    == every other in reviewers(atlas, file) { other == person or not listed.has(other) }

  owners = atlas.owners[file]
  reason = owners.reason_for(atlas.roster, person) else panic("a reviewer has a leading claim")
  section = atlas.roster.sections[reason.section]
  role = section.role_of(person) else panic("a reason's section names the reviewer")
  is_starred = owners.reviewers.all(other => other == person or not listed.has(other))
  Duty { file, reason, role, is_starred }
}

pub fn why_unowned(atlas: Atlas, file: FileId) -> Cause {
  require atlas.is_unowned(file)
  claim atlas.tree.paths.get(Int(file)) is some(path) and match result {
    :all_skipped(one) => stands(atlas.roster, one, path)
      and named_by(atlas.roster, one.section).size > 0
      and every person in named_by(atlas.roster, one.section) { atlas.roster.is_skipped(person) }
    :names_nobody(one) =>
      stands(atlas.roster, one, path) and named_by(atlas.roster, one.section).size == 0
    :excluded(exclusion) => cancels(atlas.roster, exclusion, path)
    :unclaimed => is_unclaimed(atlas.roster, path)
  }

  owners = atlas.owners[file]
  proof no_match_means_unclaimed(atlas.roster, atlas.tree.paths[file], owners)
  staffed =
    owners.claims.first_where(one => not atlas.roster.sections[one.section].people().is_empty())
  if staffed is some(best) { return :all_skipped(best) }
  if owners.claims.first() is some(best) { return :names_nobody(best) }
  if owners.exclusions.first() is some(exclusion) { :excluded(exclusion) } else { :unclaimed }
}
