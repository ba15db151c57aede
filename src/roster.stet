// The sections and people of a maintainers file, with who is skipped and who is preferred.
import unicode
import ./addresses
import ./pattern { Pattern }
import ./person { Person }
import ./slips { Suspect }

pub type PersonId = index of Roster.people
pub type SectionId = index of Roster.sections

pub table Role | verb: Str {
  maintainer   | "maintains"
  reviewer     | "reviews"
}

pub data Section {
  title: Text,
  maintainers: List<PersonId> = [],
  reviewers: List<PersonId> = [],
  mailing_lists: List<Text> = [],
  status: Text = "",
  includes: List<Pattern> = [],
  excludes: List<Pattern> = [],
  // The `N:` and `K:` lines, which claim by regular expressions. They're shown but not applied.
  unapplied: List<Text> = [],
}

pub data Roster {
  sections: List<Section> = [],
  people: List<Person> = [],
  suspects: List<Suspect> = [],  // These are in the order of their lines.
  // The keys of the people and mailing lists that mustn't be asked.
  skipped: Set<Text> = Set(),
  // The people to pick ahead of a file's other reviewers. A skip doesn't take anyone out of this.
  preferred: Set<PersonId> = Set(),
}

// Everyone that the section names, with its maintainers first.
pub fn Section.people(self) -> List<PersonId> { @maintainers + @reviewers }

pub fn Section.role_of(self, person: PersonId) -> Role? {
  if @maintainers.has(person) { return :maintainer }
  if @reviewers.has(person) { :reviewer } else { none }
}

// Someone who is named in both roles is a maintainer.
pub fn Section.add(edit self, person: PersonId, role: Role) {
  match role {
    :maintainer => @maintainers.push_unique(person)
    :reviewer => @reviewers.push_unique(person)
  }

  if @maintainers.has(person) { @reviewers.retain(other => other != person) }
}

// Drops the claims and slips of every section that has this title. Returns false if none has it.
pub fn Roster.ignore(edit self, title: Str) -> Bool {
  var ignored = Set<SectionId>()
  for id: SectionId, edit section in @sections {
    if unicode.name_key(section.title) != unicode.name_key(title) { continue }
    section.includes.clear()
    section.status = "ignored"
    ignored.add(id)
  }

  @suspects.retain(suspect => not (suspect.section is some(id) and ignored.has(id)))
  not ignored.is_empty()
}

// This and the other methods that take a `value` read it as --skip and --prefer do.
pub fn Roster.skip(edit self, value: Str) {
  if addresses.option_key(value) is some(key) { @skipped.add(key) }
}

// Skips this person, or brings them back.
pub fn Roster.toggle_skip(edit self, id: PersonId) {
  claim @is_skipped(id) != (old self).is_skipped(id)
  claim identical(@sections, old @sections) and identical(@people, old @people)

  person = @people[id]
  if @is_skipped(id) { @skipped.retain(key => key != person.key) } else { @skipped.add(person.key) }
}

pub fn Roster.is_skipped(self, id: PersonId) -> Bool {
  person = @people.get(Int(id)) else return false
  @skipped.has(person.key)
}

pub fn Roster.is_list_skipped(self, line: Str) -> Bool {
  addresses.mailing_list_key(line) is some(key) and @skipped.has(key)
}

// Everyone that the section names who can be asked.
pub fn Roster.available(self, section: SectionId) -> List<PersonId> {
  @sections[section].people().filter(person => not @is_skipped(person))
}

// Whether `skip` would find a person or a mailing list.
pub fn Roster.can_skip(self, value: Str) -> Bool {
  key = addresses.option_key(value) else return false
  @can_prefer(value)
    or @sections.any(
      section => section.mailing_lists.any(line => addresses.mailing_list_key(line) == key)
    )
}

// Whether `prefer` would find a person.
pub fn Roster.can_prefer(self, value: Str) -> Bool { @find_person(value) is not none }

pub fn Roster.prefer(edit self, value: Str) {
  // It changes nothing that a file's reviewers are found from.
  claim identical(self, Roster { ..old self, preferred: @preferred })

  if @find_person(value) is some(id) { @preferred.add(id) }
}

fn Roster.find_person(self, value: Str) -> PersonId? {
  key = try addresses.option_key(value)
  PersonId.at(@people, try @people.find_where(person => person.key == key))
}
