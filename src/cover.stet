// Picks a few people who between them meet every need. A need is a list of people, any one of whom
// will do. An empty one can't be met, and is passed over.

// The positions of the needs that each person can meet.
pub type NeedsByPerson<P> = Map<P, List<Size>>

spec fn covers<P: Key + Copy + Owned>(needs: [List<P>], at: Int, chosen: Set<P>) -> Bool {
  not 0 <= at < needs.size or needs[at].size == 0 or any person in needs[at] { chosen.has(person) }
}

spec fn is_needed<P: Key + Copy + Owned>(
  needs: [List<P>],
  theirs: [Size],
  chosen: Set<P>,
  person: P,
) -> Bool {
  any at in theirs {
    at < needs.size and every other in needs[at] { other == person or not chosen.has(other) }
  }
}

pub spec fn is_index<P: Key + Copy + Owned>(needs: [List<P>], needs_of: NeedsByPerson<P>) -> Bool {
  (every at, need in needs {
    every person in need { needs_of.has(person) and needs_of[person].has(at) }
  })
    and every person, theirs in needs_of {
      every at in theirs { at < needs.size and needs[at].has(person) }
    }
}

pub spec fn is_tight_cover<P: Key + Copy + Owned>(
  needs: [List<P>],
  chosen: [(P, List<Size>)],
) -> Bool {
  // Every need is met, if it can be.
  (every need in needs {
    need.size == 0 or any one in chosen { need.has(one.0) }
  })
    // Each person comes with all of the needs that they meet, and no others.
    and (every one in chosen {
      (every at in one.1 { at < needs.size and needs[at].has(one.0) })
        and every at, need in needs { not need.has(one.0) or one.1.has(at) }
    })
    // Each has a need that none of the others meets.
    and every place, one in chosen {
      any at in one.1 {
        at < needs.size and every other_place, other in chosen {
          other_place == place or not needs[at].has(other.0)
        }
      }
    }
}

// Returns the chosen people, each with all of the needs that they meet. Between two who would meet
// as many, it takes the one with the lower `tie_break`, which is given those needs, or else the
// first. Between two needs that leave as much choice, it starts with the lower `order`.
pub fn choose<P: Key + Copy + Owned, O: Ordered + Copy + Owned, R: Ordered + Owned>(
  needs: [List<P>],
  order: fn(Size) -> O,
  tie_break: fn(P, [Size]) -> R,
) -> List<(P, List<Size>)> {
  claim is_tight_cover(needs, result)

  needs_of = index_by_person(needs)
  chosen = drop_spares(needs, needs_of, propose(needs, needs_of, order, tie_break))
  chosen.keys().map(person => (person, copy needs_of[person]))
}

pub fn index_by_person<P: Key + Copy + Owned>(needs: [List<P>]) -> NeedsByPerson<P> {
  claim is_index(needs, result)

  var needs_of = NeedsByPerson<P>()
  for at, need in needs {
    for person in need { needs_of.get_or_insert(person, []).push(at) }
  }

  needs_of
}

// Finding the very shortest list is NP-hard. This starts with the needs that leave the least
// choice, and gives each to the person who can meet the most of those that are still open.
fn propose<P: Key + Copy + Owned, O: Ordered + Copy + Owned, R: Ordered + Owned>(
  needs: [List<P>],
  needs_of: NeedsByPerson<P>,
  order: fn(Size) -> O,
  tie_break: fn(P, [Size]) -> R,
) -> Set<P> {
  proved require is_index(needs, needs_of)
  claim every at in 0..needs.size { covers(needs, at, result) }
  claim every person in result { needs_of.has(person) }

  var chosen = Set<P>()
  hardest_first = List.filled_by(needs.size, at => at).sorted_by(at => (needs[at].size, order(at)))
  for done, at in hardest_first {
    invariant every earlier in hardest_first[..done] { covers(needs, earlier, chosen) }

    if is_met(needs[at], chosen) { continue }
    best = needs[at].min_by(person => {
      open = needs_of[person].filter(other => not is_met(needs[other], chosen))
      (-open.size, tie_break(person, open))
    })

    if best is some(person) { chosen.add(person) }
  }

  chosen
}

fn is_met<P: Key + Copy + Owned>(need: [P], chosen: Set<P>) -> Bool {
  need.any(person => chosen.has(person))
}

// Later choices can leave an earlier one with no need of their own.
fn drop_spares<P: Key + Copy + Owned>(
  needs: [List<P>],
  needs_of: NeedsByPerson<P>,
  take chosen: Set<P>,
) -> Set<P> {
  proved require is_index(needs, needs_of)
  proved require every at in 0..needs.size { covers(needs, at, chosen) }
  proved require every person in chosen { needs_of.has(person) }
  claim every at in 0..needs.size { covers(needs, at, result) }
  claim every person in result {
    needs_of.has(person) and is_needed(needs, needs_of[person], result, person)
  }

  candidates = chosen.keys()
  for done, person in candidates {
    invariant every at in 0..needs.size { covers(needs, at, chosen) }
    invariant every kept in chosen {
      needs_of.has(kept)
        and (candidates[done..].has(kept) or is_needed(needs, needs_of[kept], chosen, kept))
    }

    is_spare =
      needs_of[person].all(at => needs[at].any(other => other != person and chosen.has(other)))
    if is_spare { chosen.swap_remove(person) }
  }

  chosen
}
