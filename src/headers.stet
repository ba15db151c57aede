// Addresses the mail: who goes in To, and who in Cc.
import ./atlas { Atlas }
import ./mailbox { Mailbox }
import ./maintainers { PersonId, SectionId, list_mailbox }
import ./mergers { is_merger }
import ./report { Line }
import ./shortlist { Shortlist, reviewers }
import ./tree { FileId }

pub data Headers { to: List<Mailbox>, cc: List<Mailbox> }

pub fn address(atlas: Atlas, marked: [FileId], list: Shortlist) -> Headers {
  roster = atlas.roster
  listed = report.busiest_first(list).filter_map(one => roster.people[one.person].mailbox())
  lists = mailing_lists(atlas, marked)
  picked = mergers.pick(atlas, marked, keys_of(listed), keys_of(lists))
  copied = roster.people.filter(person => picked.has(person.key)).filter_map(one => one.mailbox())

  var seen = Set<Text>()
  to = unseen(edit seen, listed)
  cc = unseen(edit seen, copied + lists)
  if to.is_empty() { Headers { to: cc, cc: [] } } else { Headers { to, cc } }
}

fn keys_of(mailboxes: [Mailbox]) -> Set<Text> { Set.of(mailboxes.map(one => one.key)) }

fn unseen(edit seen: Set<Text>, mailboxes: [Mailbox]) -> List<Mailbox> {
  var kept = List<Mailbox>()
  for one in mailboxes {
    if seen.has(one.key) { continue }
    seen.add(one.key)
    kept.push(one)
  }

  kept
}

// Every section that claims a marked file gives its lists, whoever outranks it.
fn mailing_lists(atlas: Atlas, marked: [FileId]) -> List<Mailbox> {
  var claiming = Set<SectionId>()
  for file in marked {
    for one in atlas.owners[file].claims { claiming.add(one.section) }
  }

  claiming.keys()
    .sorted()
    .flat_map(id => atlas.roster.sections[id].mailing_lists)
    .filter_map(line => list_mailbox(line))
    .filter(list => not atlas.roster.skipped.has(list.key))
}

// Returns the marked files that have no reviewer in To.
pub fn Headers.unreached(self, atlas: Atlas, marked: [FileId]) -> List<FileId> {
  to = keys_of(@to)
  marked.filter(file => {
    not atlas.owners[file].reviewers.any(person => to.has(atlas.roster.people[person].key))
  })
}

pub fn Headers.lines(self) -> List<Line> { header("To", @to) + header("Cc", @cc) }

fn header(name: Str, mailboxes: [Mailbox]) -> List<Line> {
  List.filled_by(mailboxes.size, at => {
    start = if at == 0 { "{name}: " } else { "    " }
    Line(:plain, "{start}{mailboxes[at].text}{if at < mailboxes.size - 1 { "," } else { "" }}")
  })
}
