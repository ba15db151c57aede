// Decides who looks after one file, given the patterns that match it.
import ./roster { PersonId, Roster, SectionId }
import ./specificity { Specificity }

// `pattern` is a position among the section's includes for a claim, and among its excludes for an
// exclusion.
pub data Claim { section: SectionId, pattern: Size }
pub data Exclusion { section: SectionId, pattern: Size }

pub data Ownership {
  // Every claim that stands, with the most specific first.
  claims: List<Claim>,
  // The most specific of those that name someone who isn't skipped. There are several if they tie.
  leading: List<Claim>,
  // The people behind the leading claims. The file is unowned if there are none.
  reviewers: List<PersonId>,
  // The exclusions that canceled a claim.
  exclusions: List<Exclusion>,
}

pub spec fn named_by(roster: Roster, section: SectionId) -> [PersonId] {
  if roster.sections.get(Int(section)) is some(found) {
    found.maintainers + found.reviewers
  } else {
    []
  }
}

// Reviewers are found as if a skipped person's lines weren't there, so below, a section only counts
// as naming these.
pub spec fn available_in(roster: Roster, section: SectionId) -> [PersonId] {
  named_by(roster, section).filter(person => not roster.is_skipped(person))
}

pub spec fn rank(roster: Roster, one: Claim) -> Specificity {
  section = roster.sections.get(Int(one.section)) else return Specificity {}
  if section.includes.get(one.pattern) is some(found) { found.specificity } else { Specificity {} }
}

pub spec fn is_ranked(roster: Roster, claims: [Claim]) -> Bool {
  every later in 0..claims.size {
    every earlier in 0..later { rank(roster, claims[earlier]) >= rank(roster, claims[later]) }
  }
}

spec fn leads(roster: Roster, claims: [Claim], one: Claim) -> Bool {
  available_in(roster, one.section).size > 0 and every other in claims {
    available_in(roster, other.section).size == 0 or rank(roster, other) <= rank(roster, one)
  }
}

pub spec fn Ownership.follows_from_claims(self, roster: Roster) -> Bool {
  // No claim ranks ahead of a more specific one.
  is_ranked(roster, @claims)
    // A claim leads if it names someone, and no claim that names someone is more specific.
    and (every one in @leading { @claims.has(one) })
    and (every one in @claims { @leading.has(one) == leads(roster, @claims, one) })
    // The reviewers are exactly the people behind the leading claims.
    and (every one in @leading {
      every person in available_in(roster, one.section) { @reviewers.has(person) }
    })
    and (every person in @reviewers {
      any one in @leading { available_in(roster, one.section).has(person) }
    })
    // A file that someone looks after is never called unowned.
    and (@reviewers.size == 0)
      == every one in @claims { available_in(roster, one.section).size == 0 }
}

pub fn Claim.specificity(self, roster: Roster) -> read Specificity {
  from roster

  roster.sections[@section].includes[@pattern].specificity
}

pub fn decide(roster: Roster, matched: [Claim], exclusions: [Exclusion]) -> Ownership {
  // A claim stands unless its own section excludes the file, and no claim is made up.
  claim every one in matched {
    result.claims.has(one) == every exclusion in exclusions { exclusion.section != one.section }
  }

  claim every one in result.claims { matched.has(one) }

  // An exclusion is kept if its section had a claim for it to cancel.
  claim every exclusion: Exclusion {
    result.exclusions.has(exclusion)
      == (exclusions.has(exclusion) and any one in matched { one.section == exclusion.section })
  }

  claim result.follows_from_claims(roster)

  var claims = matched.filter(one => exclusions.all(exclusion => exclusion.section != one.section))
  claims.sort_with((a, b) => a.specificity(roster) > b.specificity(roster))
  var found = Ownership {
    claims,
    leading: [],
    reviewers: [],
    exclusions: exclusions.filter(
      exclusion => matched.any(one => one.section == exclusion.section)
    ),
  }

  found.find_reviewers(roster)
  found
}

// This has to be done again whenever someone is skipped or brought back.
pub fn Ownership.find_reviewers(edit self, roster: Roster) {
  proved require is_ranked(roster, @claims)
  claim @claims == old @claims and @exclusions == old @exclusions
  claim @follows_from_claims(roster)

  leading = leaders(roster, @claims)
  reviewers = people_behind(roster, leading)
  prove if not leading.is_empty() {
    leading.has(leading[0]) and reviewers.has(available_in(roster, leading[0].section)[0])
  }

  @leading = leading
  @reviewers = reviewers
}

// Returns the claim that makes this person a reviewer of the file.
pub fn Ownership.reason_for(self, roster: Roster, person: PersonId) -> Claim? {
  claim (result is not none)
    == any one in @leading { available_in(roster, one.section).has(person) }
  claim if result is some(reason) {
    @leading.has(reason) and available_in(roster, reason.section).has(person)
  }

  @leading.first_where(one => roster.available(one.section).has(person))
}

fn leaders(roster: Roster, claims: [Claim]) -> List<Claim> {
  proved require is_ranked(roster, claims)
  claim every one in result { claims.has(one) }
  claim every one in claims { result.has(one) == leads(roster, claims, one) }
  claim result.is_empty() == every one in claims { available_in(roster, one.section).size == 0 }

  staffed = claims.filter(one => not roster.available(one.section).is_empty())
  prove every one in claims {
    staffed.has(one) == (available_in(roster, one.section).size > 0)
  }

  best = staffed.first() else return []
  prove claims.has(best) and available_in(roster, best.section).size > 0
  prove every one in staffed { rank(roster, one) <= rank(roster, best) }
  found = staffed.filter(one => one.specificity(roster) >= best.specificity(roster))
  prove found.has(best)
  prove every one in found { leads(roster, claims, one) }
  prove every one in claims { found.has(one) or not leads(roster, claims, one) }
  found
}

fn people_behind(roster: Roster, claims: [Claim]) -> List<PersonId> {
  claim every one in claims {
    every person in available_in(roster, one.section) { result.has(person) }
  }

  claim every person in result {
    any one in claims { available_in(roster, one.section).has(person) }
  }

  var people = List<PersonId>()
  for one in claims {
    for person in roster.available(one.section) { people.push_unique(person) }
  }

  people
}
