// Reads a maintainers file in the Linux kernel's format: a title, and then lines such as `F: net/`.
import ./pattern { Pattern }
import ./person { Person }
import ./roster { PersonId, Roster, Section, SectionId }
import ./slips { Slip, Suspect }

// How a line is read.
pub type LineKind = title | tag | skipped

pub table Problem | message: LogLine {
  no_title        | "this line comes before any section's title"
  bad_pattern     | "this pattern's wildcards are malformed"
}

pub data InvalidLine { number: Int, problem: Problem }

type Reader {
  found: Roster = Roster {},
  ids: Map<Text, PersonId> = Map(),
  // The latest line of prose, which becomes a title only if a tagged line follows it.
  title: Text? = none,
  // The section that the writer is adding to, which a tag in lowercase wasn't meant to end.
  meant_for: SectionId? = none,
  follows_blank: Bool = true,
}
  // `ids` has just the people's own keys.
  claim every at, person in @found.people { @ids.get(person.key) is some(id) and Int(id) == at }
  claim every key, id in @ids {
    @found.people.get(Int(id)) is some(person) and person.key == key
  }

pub fn parse(text: Str) -> Roster {
  // One address is one person.
  claim if succeeds {
    every later in 0..result.people.size {
      every earlier in 0..later { result.people[earlier].key != result.people[later].key }
    }
  }

  var reader = Reader {}
  for index, line in text.trim_prefix("\u{feff}").lines() {
    number = index + 1
    reader.add_line(number, line) catch problem { fail InvalidLine { number, problem } }
  }

  reader.found
}

fn Reader.add_line(edit self, number: Int, line: Str) {
  // A line can only change the latest section, and not even that once a title has come after it.
  claim @found.sections.size >= old @found.sections.size
  claim every at, section in old @found.sections {
    identical(@found.sections[at], section)
      or (at == old @found.sections.size - 1 and old @title is none)
  }

  // A title waits for its first tag, which starts a new section.
  claim if old @title is not none {
    @title is not none or @found.sections.size == old @found.sections.size + 1
  }

  content = line.trim()
  (kind, is_doubtful) = @classify(line)

  // Misreading a title would give one section another's claims, so no --ignore drops a doubt.
  if is_doubtful {
    @found.suspects.push(Suspect { number, section: none, slip: :doubtful(kind) })
  }

  @follows_blank = content.is_empty()
  match kind {
    :skipped => {}
    :title => {
      // What was skipped has turned out to be an introduction, which is no cause for a warning.
      // Only the doubts about titles stay, such as this one.
      if @found.sections.is_empty() {
        @found.suspects.retain(suspect => suspect.slip is :doubtful(:title))
      }

      if is_lowercase_tag(content) { @suspect(number, :lowercase_tag) } else { @meant_for = none }
      @title = content
    }
    :tag => {
      if @title.take() is some(title) { @start_section(title) }
      @add_tag(number, content[0], content[2..].trim())
    }
  }
}

fn is_lowercase_tag(title: Str) -> Bool {
  title.bytes is ['m' | 'r' | 'l' | 's' | 'f' | 'x', ':', ..]
}

fn Reader.suspect(edit self, number: Int, take slip: Slip) {
  @found.suspects.push(Suspect { number, section: @meant_for, slip })
}

fn Reader.start_section(edit self, title: Str) {
  @found.sections.push(Section { title })
  @meant_for = SectionId.at(@found.sections, @found.sections.size - 1)

  // This title's slip now has claims of its own, which ignoring the section above won't drop.
  if is_lowercase_tag(title) {
    at = @found.suspects.find_last_where(suspect => suspect.slip is :lowercase_tag)
      else panic("a title in lowercase is a suspect")

    @found.suspects[at].section = @meant_for
  }
}

// Returns how to read the line, and whether its writer may have meant something else.
fn Reader.classify(self, line: Str) -> (LineKind, Bool) {
  content = line.trim()
  if content.bytes.all(byte => byte is '-' | '=') { return (:skipped, false) }  // or it's blank

  has_tag = content.bytes is ['A'..='Z', ':', ..]
  is_in_section = not @found.sections.is_empty() and @title is none
  could_start_section = is_in_section and @follows_blank
  if content.starts_with("#") {
    return (:skipped, could_start_section and content.bytes is [_, '0'..='9' | 'A'..='Z', ..])
  }

  // An introduction explains the tags in indented lines, which only count inside a section.
  if line[0].is_space() {
    if not has_tag { return (:skipped, could_start_section) }
    return if is_in_section { (:tag, false) } else { (:skipped, true) }
  }

  if not has_tag { return (:title, false) }
  signs = title_signs(content[2..].trim(), @follows_blank)
  if content.size == 2 or content[2].is_space() { return (:tag, could_start_section and signs > 1) }
  (if signs > 1 { :title } else { :tag }, signs > 0)
}

// `X:Y BUS` and `F:net/` begin alike, so this counts the signs that what follows the colon is the
// rest of a title. An e-mail address rules that out.
fn title_signs(rest: Str, follows_blank: Bool) -> Size {
  if rest.has('@') { return 0 }
  is_in_capitals = rest == rest.upper_ascii() and rest != rest.lower_ascii()
  [follows_blank, is_in_capitals, rest.words().count() > 1].count(is_sign => is_sign)
}

fn Reader.add_tag(edit self, number: Int, tag: u8, value: Str) {
  current = Size.of(@found.sections.size - 1) else fail Problem.no_title
  if value.is_empty() or value == "-" { return }

  if tag is 'M' | 'R' {
    if slips.in_person(value) is some(slip) { @suspect(number, slip) }
    person = @identify(value)
    return @found.sections[current].add(person, if tag == 'M' { :maintainer } else { :reviewer })
  }

  if tag is 'F' | 'X' {
    pattern = Pattern.parse(value) else fail Problem.bad_pattern
    for slip in slips.possible_in(pattern) { @suspect(number, slip) }
    edit section = @found.sections[current]
    return if tag == 'F' { section.includes.push(pattern) } else { section.excludes.push(pattern) }
  }

  edit section = @found.sections[current]
  match tag {
    'L' => section.mailing_lists.push(value)
    'S' => section.status = value
    'N' | 'K' => section.unapplied.push("{Char(tag)}: {value}")
    else => {}
  }
}

// Two lines name the same person if they have the same address, whatever its case. They're shown by
// the first line that gives their name, or else by their first line.
fn Reader.identify(edit self, written: Str) -> PersonId {
  person = Person(written)
  if @ids.get(person.key) is some(known) {
    if person.has_name and not @found.people[known].has_name { @found.people[known] = person }
    return known
  }

  @found.people.push(person)
  id = PersonId.at(@found.people, @found.people.size - 1)
  @ids[person.key] = id
  id
}
