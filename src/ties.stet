// The one rule about ties, for reviewers and for mergers: the maintainers file's order decides, and
// the files' paths don't. Needs are as in cover.stet.
import ./cover { is_tight_cover }
import ./preferences
import ./roster { SectionId }

// This is `preferences.choose` with that rule. `sources` has the sections that each need's people
// come from, and `place_in` gives a person's place among a section's people, if it has them.
pub fn choose<P: Key + Copy + Owned>(
  needs: [List<P>],
  sources: [List<SectionId>],
  preferred: Set<P>,
  place_in: fn(P, SectionId) -> Size?,
) -> List<(P, List<Size>)> {
  claim is_tight_cover(needs, result)

  preferences.choose(
    needs,
    preferred,
    at => sources[at],
    (person, open) => {
      first_line(open.flat_map(at => sources[at]), section => place_in(person, section))
    },
  )
}

// Returns the earliest of these sections that has the person, and their place in it.
fn first_line(
  take sections: List<SectionId>,
  place_in: fn(SectionId) -> Size?,
) -> (SectionId, Size) {
  sections.dedup()  // Most repeats are side by side, and this is quicker than hashing them.
  lines = Set.of(sections).filter_map(section => (section, try place_in(section)))
  lines.min() else panic("a candidate comes from a section of an open need")
}
