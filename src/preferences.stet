// Makes room on the list for preferred people. Needs are as in cover.stet.
//
// Nobody on the list may be spare, so picking a preferred person first isn't enough: whoever is
// picked next may meet all of their needs too. They're sure of a place only if some need is left to
// them alone, so this finds colleagues to pass over.
import ./cover { NeedsByPerson, is_index, is_tight_cover }

// The preferred people of one need. It's granted once any of them is sure of a place.
type Wish<P> = List<P>

// The people who have to be passed over to leave one need to one person.
type Rivals<P> = List<P>

type Field<P: Key + Copy + Owned> {
  needs: List<List<P>>,
  needs_of: NeedsByPerson<P>,
  // Who would be picked if it didn't matter that a preferred person was spare.
  favorites: Set<P>,
}
  claim is_index(@needs, @needs_of)

// Each need that could be met still can be, without these people.
spec fn leaves_someone<P: Key + Copy + Owned>(needs: [List<P>], passed: Set<P>) -> Bool {
  every need in needs {
    need.size == 0 or any person in need { not passed.has(person) }
  }
}

spec fn are_dispensable<P: Key + Copy + Owned>(
  needs: [List<P>],
  rivals: [P],
  passed: Set<P>,
) -> Bool {
  every need in needs {
    need.size == 0 or any person in need { not passed.has(person) and not rivals.has(person) }
  }
}

// Whether several wishes can all be granted is NP-hard, so the search for that looks at only about
// this many needs for one list.
const search_effort = 2_000_000

// This is `cover.choose`, with a preferred person for each need that can be given one.
pub fn choose<P: Key + Copy + Owned, O: Ordered + Copy + Owned, R: Ordered + Owned>(
  needs: [List<P>],
  preferred: Set<P>,
  order: fn(Size) -> O,
  tie_break: fn(P, [Size]) -> R,
) -> List<(P, List<Size>)> {
  claim is_tight_cover(needs, result)

  if preferred.is_empty() { return cover.choose(needs, order, tie_break) }

  narrowed = needs.map(need => {
    wish = need.filter(person => preferred.has(person))
    if wish.is_empty() { need } else { wish }
  })

  favorites = Set.of(cover.choose(narrowed, order, tie_break).map(one => one.0))
  passed = pass_over(needs, preferred, favorites, search_effort)
  cover.choose(needs.map(need => need.filter(person => not passed.has(person))), order, tie_break)
}

// Returns whom to leave out of the picking. If wishes clash, the earlier need's is granted.
fn pass_over<P: Key + Copy + Owned>(
  needs: [List<P>],
  preferred: Set<P>,
  favorites: Set<P>,
  effort: Int,
) -> Set<P> {
  claim leaves_someone(needs, result)

  field = survey(needs, favorites)
  var passed = Set<P>(), granted = List<Wish<P>>(), effort_left = effort
  for wish in Set.of(needs.map(need => need.filter(person => preferred.has(person)))) {
    invariant leaves_someone(field.needs, passed)

    granted.push(wish)
    ways = field.ways_to_grant(wish, passed)
    if ways.first_where(rivals => field.can_do_without(rivals, passed)) is some(found) {
      prove are_dispensable(field.needs, found, passed)
      passed.extend(found)
    } else if field.grant_all(granted, Set(), edit effort_left) is some(afresh) {
      passed = afresh
    } else {
      _ = granted.pop()
    }
  }

  passed
}

fn survey<P: Key + Copy + Owned>(needs: [List<P>], favorites: Set<P>) -> Field<P> {
  claim every need in needs { result.needs.has(need) }

  // Many files have the same reviewers, and the smallest needs are the likeliest to run out.
  distinct = Set.of(needs).keys().sorted_by(need => need.size)
  Field { needs_of: cover.index_by_person(distinct), needs: distinct, favorites }
}

// The way that one wish was granted may block another, so this tries their ways in combination.
// It returns none if no combination works, or the effort runs out.
fn Field.grant_all(self, wishes: [Wish<P>], passed: Set<P>, edit effort: Int) -> Set<P>? {
  proved require leaves_someone(@needs, passed)
  claim if result is some(found) { leaves_someone(@needs, found) }

  var open = List<List<Rivals<P>>>()

  // Most often the newest wish has no way at all, and finding that first saves the effort.
  for wish in reverse wishes {
    invariant every ways in open {
      every rivals in ways { are_dispensable(@needs, rivals, passed) }
    }

    if effort <= 0 { return none }
    ways = @ways_to_grant(wish, passed)
    effort -= ways.sum(rivals => 1 + rivals.sum(rival => @needs_of[rival].size))
    if ways.any(rivals => rivals.is_empty()) { continue }
    possible = ways.filter(rivals => @can_do_without(rivals, passed))
    if possible.is_empty() { return none }
    open.push(possible)
  }

  fewest = open.min_by(ways => ways.size) else return passed
  for rivals in fewest {
    prove are_dispensable(@needs, rivals, passed)
    found = @grant_all(wishes, Set.of(rivals).union(passed), edit effort)
    if found is not none { return found }
  }

  none
}

// The ways that pass over the fewest favorites come first. One is empty if the wish is granted.
fn Field.ways_to_grant(self, wish: Wish<P>, passed: Set<P>) -> List<Rivals<P>> {
  var ways = List<Rivals<P>>()
  for person in wish {
    if passed.has(person) { continue }
    for at in @needs_of[person] {
      ways.push(@needs[at].filter(other => other != person and not passed.has(other)))
    }
  }

  ways.sort_by(rivals => (rivals.count(rival => @favorites.has(rival)), rivals.size))
  ways
}

// Whether each of the rivals' needs would still have someone to meet it.
fn Field.can_do_without(self, rivals: Rivals<P>, passed: Set<P>) -> Bool {
  proved require leaves_someone(@needs, passed)
  claim if result { are_dispensable(@needs, rivals, passed) }

  rivals.all(rival => @needs_of[rival].all(at => {
    @needs[at].any(other => not passed.has(other) and not rivals.has(other))
  }))
}
