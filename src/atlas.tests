import ./samples

fn reviewers_of(atlas: Atlas, path: Str) -> List<Text> {
  file = samples.files(atlas, path)[0]
  atlas.owners[file].reviewers.map(person => atlas.roster.people[person].name)
}

test "an excluded file goes to the next section that claims it, or to nobody" {
  atlas = samples.example()
  expect reviewers_of(atlas, "drivers/net/kestrel/ring.c") == ["Chen Wei", "Dana Ruiz"]
  expect reviewers_of(atlas, "drivers/net/kestrel/firmware/blob.bin") == ["Ann Lindqvist"]
  expect reviewers_of(atlas, "net/wireless/scan.c") == ["Bo Okafor", "Dana Ruiz"]
  expect reviewers_of(atlas, "net/radio/ax25.c").is_empty()
}

test "the atlas agrees with a model" (sections: List<samples.SmallSection>) {
  atlas = samples.small_atlas(sections)
  for file: FileId, path in atlas.tree.paths {
    expected = samples.model_claims(sections, path)
    claims = atlas.owners[file].claims
    expect claims.map(one => (Int(one.section), sections[Int(one.section)].includes[one.pattern]))
      == expected
    expect Set.of(reviewers_of(atlas, path)) == samples.model_reviewers(sections, path)

    for id: SectionId, _ in atlas.roster.sections {
      is_claimed = expected.any(((at, _)) => at == Int(id))
      expect atlas.files_of[id].count(other => other == file) == if is_claimed { 1 } else { 0 }
    }

    for id: PersonId, person in atlas.roster.people {
      is_theirs =
        expected.any(((at, _)) => sections[at].people().any(who => who.name == person.name))
      expect atlas.files_of_person(id).has(file) == is_theirs
    }
  }
}

test "skipping and bringing back give the reviewers of a file without those people's lines" (
  sections: List<samples.SmallSection>,
  toggled: List<samples.Who>,
) {
  var atlas = samples.small_atlas(sections)
  for who in toggled {
    at = atlas.roster.people.find_where(person => person.name == who.name) else continue
    atlas.toggle_skip(PersonId.at(atlas.roster.people, at))
  }

  skipped = samples.Who.all.filter(who => toggled.count(other => other == who) % 2 == 1)
  expect atlas.owners == samples.small_atlas(sections, skipped).owners
  left = samples.without(sections, skipped)
  for path in atlas.tree.paths {
    expect Set.of(reviewers_of(atlas, path)) == samples.model_reviewers(left, path)
  }
}
