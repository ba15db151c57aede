// The steps that show that an atlas holds what the patterns say.
part of atlas

spec fn is_claimed(roster: Roster, one: Claim, path: Str) -> Bool {
  roster.sections.get(Int(one.section)) is some(section)
    and matches_at(section.includes, one.pattern, path)
}

spec fn is_excluded(roster: Roster, one: Exclusion, path: Str) -> Bool {
  roster.sections.get(Int(one.section)) is some(section)
    and matches_at(section.excludes, one.pattern, path)
}

// The table has the matches of all the patterns that come before this one of this section.
spec fn has_claims(
  roster: Roster,
  tree: Tree,
  found: SideTable<FileId, List<Claim>>,
  section: Int,
  pattern: Int,
) -> Bool {
  found.size == tree.paths.size and every file: FileId, path in tree.paths {
    every one: Claim {
      found[file].has(one)
        == (is_claimed(roster, one, path)
          and (Int(one.section) < section
            or (Int(one.section) == section and one.pattern < pattern)))
    }
  }
}

spec fn has_exclusions(
  roster: Roster,
  tree: Tree,
  found: SideTable<FileId, List<Exclusion>>,
  section: Int,
  pattern: Int,
) -> Bool {
  found.size == tree.paths.size and every file: FileId, path in tree.paths {
    every one: Exclusion {
      found[file].has(one)
        == (is_excluded(roster, one, path)
          and (Int(one.section) < section
            or (Int(one.section) == section and one.pattern < pattern)))
    }
  }
}

proof fn decided_rightly(
  roster: Roster,
  path: Str,
  matched: [Claim],
  exclusions: [Exclusion],
  found: Ownership,
) {
  require every one: Claim { matched.has(one) == is_claimed(roster, one, path) }
  require every one: Exclusion { exclusions.has(one) == is_excluded(roster, one, path) }
  require every one in matched {
    found.claims.has(one) == every exclusion in exclusions { exclusion.section != one.section }
  }

  require every one in found.claims { matched.has(one) }
  require every exclusion: Exclusion {
    found.exclusions.has(exclusion)
      == (exclusions.has(exclusion) and any one in matched { one.section == exclusion.section })
  }

  claim every one: Claim { found.claims.has(one) == stands(roster, one, path) }
  claim every one: Exclusion { found.exclusions.has(one) == cancels(roster, one, path) }

  prove every id: SectionId, section in roster.sections {
    every at in 0..section.excludes.size {
      exclusions.has(Exclusion { section: id, pattern: at })
        == matches_at(section.excludes, at, path)
    }
  }

  prove every id: SectionId, section in roster.sections {
    every at in 0..section.includes.size {
      matched.has(Claim { section: id, pattern: at }) == matches_at(section.includes, at, path)
    }
  }
}

proof fn unowned_means_unclaimed(roster: Roster, path: Str, owners: Ownership) {
  require describes(roster, path, owners)
  claim (owners.reviewers.size == 0) == has_no_owner(roster, path)

  prove every id: SectionId, section in roster.sections {
    every at in 0..section.includes.size {
      owners.claims.has(Claim { section: id, pattern: at })
        == (matches_at(section.includes, at, path) and not any_matches(section.excludes, path))
    }
  }
}

pub proof fn no_match_means_unclaimed(roster: Roster, path: Str, owners: Ownership) {
  require describes(roster, path, owners)
  claim if owners.claims.size == 0 and owners.exclusions.size == 0 { is_unclaimed(roster, path) }

  prove every id: SectionId, section in roster.sections {
    every at in 0..section.includes.size {
      owners.claims.has(Claim { section: id, pattern: at })
        == (matches_at(section.includes, at, path) and not any_matches(section.excludes, path))
    }
  }

  prove every id: SectionId, section in roster.sections {
    every at in 0..section.excludes.size {
      owners.exclusions.has(Exclusion { section: id, pattern: at })
        == (matches_at(section.excludes, at, path) and any_matches(section.includes, path))
    }
  }
}

// This is the part of `describes` that doesn't depend on who is skipped.
spec fn has_ranked_matches(roster: Roster, path: Str, owners: Ownership) -> Bool {
  (every one: Claim { owners.claims.has(one) == stands(roster, one, path) })
    and (every one: Exclusion { owners.exclusions.has(one) == cancels(roster, one, path) })
    and ownership.is_ranked(roster, owners.claims)
}

proof fn skips_change_no_match(before: Roster, after: Roster, path: Str, owners: Ownership) {
  require identical(before.sections, after.sections) and describes(before, path, owners)
  claim has_ranked_matches(after, path, owners)
}
