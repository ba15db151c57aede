// What --ignore, --skip and --prefer apply to.
import ./maintainers { parse }
import ./person { Mention }

test "ignoring a title drops the claims of its sections, and nothing else" {
  var found = parse("A\nM: ann\nF: a\nB\nM: bo\nF: b\nX: b/c\na\nF: d\nAB\nF: e")
  before = copy found
  expect found.ignore("A")
  expect found.sections.map(section => section.includes.size) == [0, 1, 0, 1]
  expect found.sections[1].excludes.size == 1
  expect found.sections.map(section => section.people())
    == before.sections.map(section => section.people())
}

test "a line's other addresses aren't shown, skipped or preferred" (mentions: List<Mention>) {
  var found = parse(mentions.map(mention => "TITLE\nM: {mention.written()}\n").join(""))
  found.skip("old@x")
  found.prefer("old@x")
  expect found.preferred.is_empty() and not found.can_skip("old@x")
  for id: PersonId, person in found.people {
    expect not found.is_skipped(id)
    expect not "{person.name} {person.label} {person.in_header else ""}".contains("old@x")
  }
}

test "a person is skipped and preferred as the list shows them, or by any form of their address" (
  mention: Mention,
  value: Mention,
) {
  var found = parse("A\nM: {mention.written()}")
  person = found.sections[0].maintainers[0]
  (given, is_theirs) = each(
    (found.people[person].label, true),
    (value.address.text.upper_ascii(), value.address.text == mention.known_by()),
    (
      value.written(),
      value.known_by() == mention.known_by() and not value.form.text.contains("old@x"),
    ),
  )
  found.skip(given)
  found.prefer(given)
  expect found.is_skipped(person) == is_theirs and found.preferred.has(person) == is_theirs
  expect found.can_skip(given) == is_theirs and found.can_prefer(given) == is_theirs
}

test "a line that doesn't say which address is theirs is skipped by just the first" {
  var found = parse("A\nM: a@x, B@x\nM: Cy <cy@x>, b@x")
  address = each("a@x", "b@x")
  found.skip(address)
  expect found.sections[0].people().map(person => found.is_skipped(person))
    == [address == "a@x", false]
}

test "an address prefers just the people whom it would skip" {
  var found = parse("A\nM: a@x, B@x\nM: Cy <cy@x>, b@x\nR: Di <unknown>\nL: dev@x\nL: cy@x")
  address = each("a@x", "b@x", "CY@x", "Di <unknown>", "Di", "dev@x", "")
  found.prefer(address)
  found.skip(address)
  skipped = found.sections[0].people().filter(person => found.is_skipped(person))
  expect found.preferred == Set.of(skipped)
  expect found.can_prefer(address) == not skipped.is_empty()
}

test "a mailing list is known by its line's first address" {
  found = parse("A\nL: Dev <Dev@x> (ask owner@x)\nL: none")
  expect found.can_skip("dev@X") and not found.can_skip(each("owner@x", "none", ""))
}
