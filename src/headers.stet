// Addresses the mail: who goes in To, and who in Cc.
import ./addresses { Mailbox }
import ./atlas { Atlas }
import ./line { Line }
import ./mergers { has_no_merger, is_merger, is_only_merger }
import ./roster { PersonId, SectionId }
import ./shortlist { Shortlist, reviewers }
import ./tree { FileId }

pub data Headers { to: List<Mailbox>, cc: List<Mailbox> }

spec fn has_key(mailboxes: [Mailbox], key: Text) -> Bool {
  any one in mailboxes { one.key == key }
}

spec fn has_no_repeat(mailboxes: [Mailbox]) -> Bool {
  every later in 0..mailboxes.size {
    every earlier in 0..later { mailboxes[earlier].key != mailboxes[later].key }
  }
}

spec fn Headers.has(self, key: Text) -> Bool { has_key(@to, key) or has_key(@cc, key) }

spec fn is_address_of(atlas: Atlas, id: PersonId, key: Text) -> Bool {
  atlas.roster.people.get(Int(id)) is some(person) and person.key == key
}

pub fn address(atlas: Atlas, marked: [FileId], list: Shortlist) -> Headers {
  proved require every one in list.recipients { not atlas.roster.is_skipped(one.person) }

  // No address is skipped, and none comes twice.
  claim every key: Text { not (result.has(key) and atlas.roster.skipped.has(key)) }
  claim has_no_repeat(result.to) and has_no_repeat(result.cc)
  claim every one in result.cc { not has_key(result.to, one.key) }

  // Everyone on the list who has an address is in To.
  claim every one in list.recipients {
    atlas.roster.people.get(Int(one.person)) is some(person)
      and (person.in_header is none or has_key(result.to, person.key))
  }

  // Every marked file that has a merger has one in To or Cc.
  claim every file in marked {
    has_no_merger(atlas, file) or any key: Text { is_merger(atlas, file, key) and result.has(key) }
  }

  // Each address in Cc is a mailing list's, or some marked file has no other merger in To or Cc.
  claim every one in result.cc {
    has_key(mailing_lists(atlas, marked), one.key) or any file in marked {
      is_merger(atlas, file, one.key) and every other: Text {
        other == one.key or not (is_merger(atlas, file, other) and result.has(other))
      }
    }
  }

  roster = atlas.roster
  listed = list.busiest_first().filter_map(one => roster.people[one.person].mailbox())
  lists = mailing_lists(atlas, marked)
  (listed_keys, list_keys) = (keys_of(listed), keys_of(lists))
  picked = mergers.pick(atlas, marked, listed_keys, list_keys)
  copied = roster.people.filter(person => picked.has(person.key)).filter_map(one => one.mailbox())

  prove every key: Text { has_key(copied, key) == picked.has(key) }

  var seen = Set<Text>()
  to = unseen(edit seen, listed)
  cc = unseen(edit seen, copied + lists)
  prove every key: Text {
    (has_key(to, key) or has_key(cc, key))
      == (listed_keys.has(key) or list_keys.has(key) or picked.has(key))
  }

  prove every one in cc {
    list_keys.has(one.key) or any file in marked {
      is_only_merger(atlas, file, one.key, listed_keys, list_keys, picked)
    }
  }

  if to.is_empty() { Headers { to: cc, cc: [] } } else { Headers { to, cc } }
}

fn keys_of(mailboxes: [Mailbox]) -> Set<Text> {
  claim every key: Text { result.has(key) == has_key(mailboxes, key) }

  Set.of(mailboxes.map(one => one.key))
}

fn unseen(edit seen: Set<Text>, mailboxes: [Mailbox]) -> List<Mailbox> {
  claim has_no_repeat(result)
  claim every key: Text {
    has_key(result, key) == (has_key(mailboxes, key) and not (old seen).has(key))
  }

  claim every key: Text {
    seen.has(key) == ((old seen).has(key) or has_key(mailboxes, key))
  }

  var kept = List<Mailbox>()
  for at, one in mailboxes {
    invariant every key: Text {
      has_key(kept, key) == (seen.has(key) and not (old seen).has(key))
    }

    invariant every key: Text {
      seen.has(key) == ((old seen).has(key) or has_key(mailboxes[..at], key))
    }

    if seen.has(one.key) { continue }
    seen.add(one.key)
    kept.push(one)
  }

  kept
}

// Every section that claims a marked file gives its lists, whoever outranks it.
fn mailing_lists(atlas: Atlas, marked: [FileId]) -> List<Mailbox> {
  claim every one in result { not atlas.roster.skipped.has(one.key) }

  var claiming = Set<SectionId>()
  for file in marked {
    for one in atlas.owners[file].claims { claiming.add(one.section) }
  }

  claiming.keys()
    .sorted()
    .flat_map(id => atlas.roster.sections[id].mailing_lists)
    .filter_map(line => addresses.mailing_list_mailbox(line))
    .filter(list => not atlas.roster.skipped.has(list.key))
}

// Returns the marked files that have no reviewer in To.
pub fn Headers.unreached(self, atlas: Atlas, marked: [FileId]) -> List<FileId> {
  claim every file: FileId {
    result.has(file)
      == (marked.has(file) and every person in reviewers(atlas, file) {
        every one in @to { not is_address_of(atlas, person, one.key) }
      })
  }

  to = keys_of(@to)
  marked.filter(file => {
    not atlas.owners[file].reviewers.any(person => to.has(atlas.roster.people[person].key))
  })
}

pub fn Headers.lines(self) -> List<Line> { header("To", @to) + header("Cc", @cc) }

fn header(name: Str, mailboxes: [Mailbox]) -> List<Line> {
  List.filled_by(mailboxes.size, at => {
    start = if at == 0 { "{name}: " } else { "    " }
    Line(:plain, "{start}{mailboxes[at].text}{if at < mailboxes.size - 1 { "," } else { "" }}")
  })
}
