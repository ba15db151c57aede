// Reads a maintainers file in the Linux kernel's format: a title, and then lines such as `F: net/`.
import unicode
import ./pattern { Pattern }

pub type PersonId = index of Maintainers.people
pub type SectionId = index of Maintainers.sections

// `address` is what goes in an e-mail's header, and `name` is the short form for the screen.
pub data Person { name: Text, address: Text }

pub table Role | verb: Str {
  maintainer   | "maintains"
  reviewer     | "reviews"
}

pub data Section {
  title: Text,
  maintainers: List<PersonId> = [],
  reviewers: List<PersonId> = [],
  mailing_lists: List<Text> = [],
  status: Text = "",
  includes: List<Pattern> = [],
  excludes: List<Pattern> = [],
  // The `N:` and `K:` lines, which claim by regular expressions. They're shown but not applied.
  unapplied: List<Text> = [],
}

pub table LineKind | doubt: LogLine {
  title            | "this line is read as a title (if it is a tag, put a space after its colon)"
  tag              | "this line is read as a tag, though it looks like a section's title"
  skipped          | "this line is skipped, though it looks like a section's title or first tag"
}

// Misreading a title would give one section another's claims and exclusions, so any doubt is kept.
pub data Doubt { number: Int, kind: LineKind }

pub data Maintainers {
  sections: List<Section> = [],
  people: List<Person> = [],
  doubts: List<Doubt> = [],
}

pub table Problem | message: LogLine {
  no_title        | "this line comes before any section's title"
  bad_pattern     | "this pattern's wildcards are malformed"
}

pub data InvalidLine { number: Int, problem: Problem }

// Everyone that the section names, with its maintainers first.
pub fn Section.people(self) -> List<PersonId> { @maintainers + @reviewers }

pub fn Section.role_of(self, person: PersonId) -> Role? {
  if @maintainers.has(person) { return :maintainer }
  if @reviewers.has(person) { :reviewer } else { none }
}

// Someone who is named in both roles is a maintainer.
fn Section.add(edit self, person: PersonId, role: Role) {
  match role {
    :maintainer => @maintainers.push_unique(person)
    :reviewer => @reviewers.push_unique(person)
  }

  if @maintainers.has(person) { @reviewers.retain(other => other != person) }
}

// Drops the claims of every section that has this title. Returns false if none has it.
pub fn Maintainers.ignore(edit self, title: Str) -> Bool {
  var was_found = false
  for edit section in @sections {
    if unicode.name_key(section.title) != unicode.name_key(title) { continue }
    section.includes.clear()
    section.status = "ignored"
    was_found = true
  }

  was_found
}

type Reader {
  found: Maintainers = Maintainers {},
  ids: Map<Text, PersonId> = Map(),
  // The latest line of prose, which becomes a title only if a tagged line follows it.
  title: Text? = none,
  follows_blank: Bool = true,
}

pub fn parse(text: Str) -> Maintainers {
  var reader = Reader {}
  for index, line in text.trim_prefix("\u{feff}").lines() {
    number = index + 1
    reader.add_line(number, line) catch problem { fail InvalidLine { number, problem } }
  }

  reader.found
}

fn Reader.add_line(edit self, number: Int, line: Str) {
  // A line can only change the latest section, and not even that once a title has come after it.
  claim @found.sections.size >= old @found.sections.size
  claim every at, section in old @found.sections {
    identical(@found.sections[at], section)
      or (at == old @found.sections.size - 1 and old @title is none)
  }

  // A title waits for its first tag, which starts a new section.
  claim if old @title is not none {
    @title is not none or @found.sections.size == old @found.sections.size + 1
  }

  content = line.trim()
  (kind, is_doubtful) = @classify(line)
  if is_doubtful { @found.doubts.push(Doubt { number, kind }) }
  @follows_blank = content.is_empty()
  match kind {
    :skipped => {}
    :title => {
      // What was skipped has turned out to be an introduction, which is no cause for a warning.
      if @found.sections.is_empty() { @found.doubts.retain(doubt => doubt.kind is not :skipped) }
      @title = content
    }
    :tag => {
      if @title.take() is some(title) { @found.sections.push(Section { title }) }
      @add_tag(content[0], content[2..].trim())
    }
  }
}

// Returns how to read the line, and whether its writer may have meant something else.
fn Reader.classify(self, line: Str) -> (LineKind, Bool) {
  content = line.trim()
  if content.bytes.all(byte => byte is '-' | '=') { return (:skipped, false) }  // or it's blank

  has_tag = content.bytes is ['A'..='Z', ':', ..]
  is_in_section = not @found.sections.is_empty() and @title is none
  could_start_section = is_in_section and @follows_blank
  if content.starts_with("#") {
    return (:skipped, could_start_section and content.bytes is [_, '0'..='9' | 'A'..='Z', ..])
  }

  // An introduction explains the tags in indented lines, which only count inside a section.
  if line[0].is_space() {
    if not has_tag { return (:skipped, could_start_section) }
    return if is_in_section { (:tag, false) } else { (:skipped, true) }
  }

  if not has_tag { return (:title, false) }
  signs = title_signs(content[2..].trim(), @follows_blank)
  if content.size == 2 or content[2].is_space() { return (:tag, could_start_section and signs > 1) }
  (if signs > 1 { :title } else { :tag }, signs > 0)
}

// `X:Y BUS` and `F:net/` begin alike, so this counts the signs that what follows the colon is the
// rest of a title. An e-mail address rules that out.
fn title_signs(rest: Str, follows_blank: Bool) -> Size {
  if rest.has('@') { return 0 }
  is_in_capitals = rest == rest.upper_ascii() and rest != rest.lower_ascii()
  [follows_blank, is_in_capitals, rest.words().count() > 1].count(is_sign => is_sign)
}

fn Reader.add_tag(edit self, tag: u8, value: Str) {
  current = Size.of(@found.sections.size - 1) else fail Problem.no_title
  if value.is_empty() or value == "-" { return }

  if tag is 'M' | 'R' {
    person = @identify(value)
    return @found.sections[current].add(person, if tag == 'M' { :maintainer } else { :reviewer })
  }

  edit section = @found.sections[current]
  match tag {
    'L' => section.mailing_lists.push(value)
    'S' => section.status = value
    'F' => section.includes.push(Pattern.parse(value) else fail Problem.bad_pattern)
    'X' => section.excludes.push(Pattern.parse(value) else fail Problem.bad_pattern)
    'N' | 'K' => section.unapplied.push("{Char(tag)}: {value}")
    else => {}
  }
}

// Two lines name the same person if they have the same e-mail address, whatever its case.
fn Reader.identify(edit self, written: Str) -> PersonId {
  email = find_email(written)
  key = unicode.name_key(email else written)
  person = Person(written, email)
  if @ids.get(key) is some(known) {
    if person.has_name() and not @found.people[known].has_name() { @found.people[known] = person }
    return known
  }

  @found.people.push(person)
  id = PersonId.at(@found.people, @found.people.size - 1)
  @ids[key] = id
  id
}

const around_email = ascii_set(" \t<>(),;:\"")

// Returns the line's only address, or else the first that's in angle brackets.
fn find_email(written: Str) -> Str? {
  from written

  emails = written.split_in(around_email).filter(word => word.find('@') is some(at) and at > 0)
  if emails is [only] { return only }
  emails.first_where(email => written.contains("<{email}>"))
}

// Only `Name <address>` says which part is the name, so any other form is shown as it was written.
fn Person.new(written: Str, found: Str?) -> Person {
  as_written = Person { name: written, address: written }
  email = found else return as_written
  (before, some(_)) = written.cut_text("<{email}>") else return as_written
  name = before.trim().trim_chars("\"")
  if name.is_empty() { return Person { name: email, address: email } }
  Person { name, address: "{before.trim()} <{email}>" }
}

fn Person.has_name(self) -> Bool { @name != @address }
