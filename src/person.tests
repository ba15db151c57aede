// Which lines name the same person, and how that person is shown.
import ./maintainers { parse }
import ./samples

test "one address is one person, however it's written" {
  found = parse("""
    A
    R: "Ann B. Cole" <ann@example.org> (the Rust parts)
    M: Annie <ANN@Example.org>
    B
    M: ann@example.org
    R: <ann@example.org>
    """)
  expect found.people == [
    Person {
      name: "Ann B. Cole",
      has_name: true,
      label: `"Ann B. Cole" <ann@example.org>`,
      key: "ann@example.org",
      in_header: `"Ann B. Cole" <ann@example.org>`,
    },
  ]
  expect found.sections.all(
    section => section.maintainers.size == 1 and section.reviewers.is_empty()
  )
}

test "a name that's only given later is still shown" {
  found = parse("A\nM: ann@x\nB\nM: Ann <ann@x>\nC\nM: Annie <ann@x>")
  expect found.people == [
    Person {
      name: "Ann",
      has_name: true,
      label: "Ann <ann@x>",
      key: "ann@x",
      in_header: "Ann <ann@x>",
    },
  ]
}

test "namesakes, and people with no address, are kept apart" {
  found = parse("A\nM: Ann <a@x>\nM: Ann <a@y>\nM: <b@x>\nM: @cy\nM: Di <>\nM: Ed <>")
  expect found.people.map(person => person.label).join(", ")
    == "Ann <a@x>, Ann <a@y>, b@x, @cy, Di <>, Ed <>"
}

// Ways to write a person, with a place for their name and for their address. `old@x` is nobody's.
pub table Form      | text: Str {
  usual             | "NAME <ADDRESS>"
  bare              | "ADDRESS"
  bracketed         | "<ADDRESS>"
  name_after        | "ADDRESS (NAME)"
  unbracketed       | "NAME ADDRESS"
  in_parentheses    | "NAME (ADDRESS)"
  padded            | "NAME < ADDRESS >"
  unclosed          | "NAME <ADDRESS"
  link              | "NAME <mailto:ADDRESS>"
  with_comma        | "ADDRESS, for NAME"
  bracket_in_name   | `"NAME <3" <ADDRESS>`
  address_in_name   | `"NAME, once old@x" <ADDRESS>`
  address_in_remark | "NAME <ADDRESS> (copy old@x)"
  repeated          | "ADDRESS (ADDRESS)"
  pasted_link       | "NAME <ADDRESS<mailto:ADDRESS>>"
  stale_link        | "NAME <ADDRESS<mailto:old@x>>"
  old_after         | "ADDRESS, old@x"
  old_before        | "old@x, NAME <ADDRESS>"
  old_before_padded | "old@x, NAME < ADDRESS >"
  old_after_link    | "NAME <mailto:ADDRESS>, <old@x>"
  old_on_both_sides | "old@x <ADDRESS> <old@x>"
  old_after_bracket | `"NAME <3 old@x" <ADDRESS>`
  with_handle       | "@NAME ADDRESS"
  name_only         | "NAME"
  empty_brackets    | "NAME <>"
  placeholder       | "NAME <unknown>"
}

pub table Address | text: Str {
  ann             | "ann@x"
  other_ann       | "ann@y"
  tagged          | "ann+net@x"
}

pub data Mention { form: Form, name: samples.Who, address: Address, is_in_capitals: Bool }

pub fn Mention.written(self) -> Text {
  address = if @is_in_capitals { @address.text.upper_ascii() } else { copy @address.text }
  @form.text.replace("NAME", @name.name).replace("ADDRESS", address)
}

pub fn Mention.known_by(self) -> Text {
  if @form.text.contains("ADDRESS") { copy @address.text } else { @written() }
}

test "people are told apart by their address, or else by all that's written" (
  mentions: List<Mention>,
) {
  found = parse(mentions.map(mention => "TITLE\nM: {mention.written()}\n").join(""))
  ids = found.sections.map(section => section.maintainers[0])
  for at, mention in mentions {
    expect found.people[ids[at]].label.lower_ascii().contains(mention.known_by())
    for other in 0..at {
      expect (ids[at] == ids[other]) == (mention.known_by() == mentions[other].known_by())
    }
  }
}

fn in_header(line: Str) -> Text {
  found = parse("A\n{line}")
  boxes = found.people.filter_map(person => person.mailbox())
    + found.sections[0].mailing_lists.filter_map(list => addresses.mailing_list_mailbox(list))
  expect boxes.all(one => one.text.lower_ascii().trim_suffix(">").ends_with(one.key))
  boxes.map(one => one.text).join(" and ")
}

test in_header {
  "M: Doe, Jane <Jane@x> (the docs)" => `"Doe, Jane" <Jane@x>`
  `M: Ann "Red" <ann@x>`             => `"Ann \"Red\"" <ann@x>`
  `M: "" <ann@x>`                    => "ann@x"
  "M: ann@x (Ann)"                   => "ann@x"
  "M: ann@x (ann@x)"                 => "ann@x"
  "M: ann@x, bo@x"                   => "ann@x"
  "M: bo@x, Ann <ann@x>"             => "Ann <ann@x>"
  "M: Ann (was bo@x) <ann@x>"        => "Ann was <ann@x>"
  "M: ANN@x <ann@x>"                 => `"ANN@x" <ann@x>`
  "M: ann@x\nR: Ann <ANN@x>"         => "Ann <ANN@x>"
  "M: Ann <unknown>"                 => ""
  "M: Ann <ann@>"                    => ""
  "L: Dev@x (moderated by bo@x)"     => "Dev@x"
  "L: The list <dev@x>"              => "dev@x"
  "L: one@x, <two@x>"                => "one@x"
  "L: https://x/archive/dev@x"       => ""
  "L: none"                          => ""
}
