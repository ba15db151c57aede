// Reads a maintainers file in the Linux kernel's format: a title, and then lines such as `F: net/`.
import unicode
import ./pattern { Pattern }

pub type PersonId = index of Maintainers.people
pub type SectionId = index of Maintainers.sections

// `address` is what goes in an e-mail's header, and `name` is the short form for the screen.
pub data Person { name: Text, address: Text }

pub table Role | verb: Str {
  maintainer   | "maintains"
  reviewer     | "reviews"
}

pub data Section {
  title: Text,
  maintainers: List<PersonId> = [],
  reviewers: List<PersonId> = [],
  mailing_lists: List<Text> = [],
  status: Text = "",
  includes: List<Pattern> = [],
  excludes: List<Pattern> = [],
  // The `N:` and `K:` lines, which claim by regular expressions. They're shown but not applied.
  unapplied: List<Text> = [],
}

pub data Maintainers { sections: List<Section> = [], people: List<Person> = [] }

pub table Problem | message: LogLine {
  no_title        | "this line comes before any section's title"
  bad_pattern     | "this pattern's wildcards are malformed"
}

pub data InvalidLine { number: Int, problem: Problem }

// Everyone that the section names, with its maintainers first.
pub fn Section.people(self) -> List<PersonId> { @maintainers + @reviewers }

pub fn Section.role_of(self, person: PersonId) -> Role? {
  if @maintainers.has(person) { return :maintainer }
  if @reviewers.has(person) { :reviewer } else { none }
}

// Someone who is named in both roles is a maintainer.
fn Section.add(edit self, person: PersonId, role: Role) {
  match role {
    :maintainer => @maintainers.push_unique(person)
    :reviewer => @reviewers.push_unique(person)
  }

  if @maintainers.has(person) { @reviewers.retain(other => other != person) }
}

// Drops the claims of every section that has this title. Returns false if none has it.
pub fn Maintainers.ignore(edit self, title: Str) -> Bool {
  var was_found = false
  for edit section in @sections {
    if unicode.name_key(section.title) != unicode.name_key(title) { continue }
    section.includes.clear()
    section.status = "ignored"
    was_found = true
  }

  was_found
}

type Reader {
  found: Maintainers = Maintainers {},
  ids: Map<Text, PersonId> = Map(),
  // The latest line of prose, which becomes a title only if a tagged line follows it.
  title: Text? = none,
}

pub fn parse(text: Str) -> Maintainers {
  var reader = Reader {}
  for index, line in text.trim_prefix("\u{feff}").lines() {
    reader.add_line(line) catch problem { fail InvalidLine { number: index + 1, problem } }
  }

  reader.found
}

fn Reader.add_line(edit self, line: Str) {
  content = line.trim()
  is_underline = content.bytes.all(byte => byte is '-' | '=')
  if content.is_empty() or content.starts_with("#") or is_underline { return }

  // An introduction explains the tags in indented lines, which only count inside a section.
  is_indented = line[0].is_space()
  is_in_section = @title is none and not @found.sections.is_empty()
  if is_indented and not is_in_section { return }

  if content.bytes is ['A'..='Z', ':', ..] {
    if @title.take() is some(title) { @found.sections.push(Section { title }) }
    @add_tag(content[0], content[2..].trim())
  } else if not is_indented {
    @title = content
  }
}

fn Reader.add_tag(edit self, tag: u8, value: Str) {
  current = Size.of(@found.sections.size - 1) else fail Problem.no_title
  if value.is_empty() or value == "-" { return }

  if tag is 'M' | 'R' {
    person = @identify(value)
    return @found.sections[current].add(person, if tag == 'M' { :maintainer } else { :reviewer })
  }

  edit section = @found.sections[current]
  match tag {
    'L' => section.mailing_lists.push(value)
    'S' => section.status = value
    'F' => section.includes.push(Pattern.parse(value) else fail Problem.bad_pattern)
    'X' => section.excludes.push(Pattern.parse(value) else fail Problem.bad_pattern)
    'N' | 'K' => section.unapplied.push("{Char(tag)}: {value}")
    else => {}
  }
}

// Two lines name the same person if they have the same e-mail address, whatever its case.
fn Reader.identify(edit self, written: Str) -> PersonId {
  (before, bracketed) = written.cut('<')
  email = (bracketed else written).cut('>').0.trim()
  key = unicode.name_key(if email.is_empty() { written } else { email })
  if @ids.get(key) is some(known) { return known }

  name = before.trim().trim_chars("\"")
  @found.people.push(
    if bracketed is none or email.is_empty() {
      Person { name: written, address: written }
    } else if name.is_empty() {
      Person { name: email, address: email }
    } else {
      Person { name, address: "{before.trim()} <{email}>" }
    }
  )

  id = PersonId.at(@found.people, @found.people.size - 1)
  @ids[key] = id
  id
}
