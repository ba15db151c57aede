// The steps that show that the mergers who are picked are enough, and that none is spare.
part of mergers

spec fn needs_merger(atlas: Atlas, file: FileId, to: Set<Text>) -> Bool {
  not has_no_merger(atlas, file)
    and every key: Text { not (is_merger(atlas, file, key) and to.has(key)) }
}

spec fn are_candidates(atlas: Atlas, file: FileId, lists: Set<Text>, keys: [Text]) -> Bool {
  keys.size > 0
    and (every key in keys { is_merger(atlas, file, key) })
    and ((every key in keys { lists.has(key) }) or every key: Text {
      not is_merger(atlas, file, key) or (keys.has(key) and not lists.has(key))
    })
}

proof fn mergers_can_be_mailed(atlas: Atlas, key: Text) {
  claim every file: FileId {
    not is_merger(atlas, file, key)
      or (not atlas.roster.skipped.has(key) and has_mailbox(atlas.roster, key))
  }
}

proof fn is_needed(
  atlas: Atlas,
  marked: [FileId],
  to: Set<Text>,
  lists: Set<Text>,
  files: [FileId],
  choices: [List<Text>],
  chosen: [(Text, List<Size>)],
  picked: Set<Text>,
  place: Int,
) {
  require 0 <= place < chosen.size and choices.size == files.size
  require every at, file in files {
    marked.has(file)
      and needs_merger(atlas, file, to)
      and are_candidates(atlas, file, lists, choices[at])
  }

  require every key in picked {
    any one in chosen { one.0 == key }
  }

  require any at in chosen[place].1 {
    at < choices.size and choices[at].has(chosen[place].0) and every other_place, other in chosen {
      other_place == place or not choices[at].has(other.0)
    }
  }

  claim lists.has(chosen[place].0) or any file in marked {
    is_only_merger(atlas, file, chosen[place].0, to, lists, picked)
  }
}
