// Lines of a maintainers file that are read by the rules, but perhaps not as their writer meant.
//
// They're warned of in two rounds. A line that could be a title or a tag may be why the run is then
// refused, so `early_warning` is given as soon as the file is read. The other slips wait for
// `late_warning`, since --ignore drops them, and some are judged against the tree.
import ./addresses
import ./atlas { matching_files }
import ./maintainers { LineKind }
import ./pattern { Pattern }
import ./person { Person }
import ./roster { SectionId }
import ./tree { Tree }
import ./wildcards

// A line that may have a slip. Ignoring its section, if it has one, drops it.
pub data Suspect { number: Int, section: SectionId?, slip: Slip }

// A person is held as they were read from the line.
pub type Slip =
  | doubtful(read_as: LineKind)
  | lowercase_tag
  | no_address(person: Text)
  | several_addresses(person: Text)
  | space_in(Pattern)
  | set_in(Pattern)

pub fn in_person(written: Str) -> Slip? {
  if addresses.all_in(written).is_empty() { return :no_address(written) }
  if addresses.has_several(written) { :several_addresses(Person(written).label) } else { none }
}

// Only the tree can show whether these are real slips.
pub fn possible_in(pattern: Pattern) -> List<Slip> {
  var found = List<Slip>()
  if pattern.text.has(' ') or pattern.text.has('\t') { found.push(:space_in(pattern)) }
  if pattern.text.has('[') { found.push(:set_in(pattern)) }
  found
}

// Says how a doubtful line was read.
pub fn Slip.early_warning(self) -> LogLine? {
  :doubtful(read_as) = self else return none
  match read_as {
    :title => "this line is read as a title (if it is a tag, put a space after its colon)"
    :tag => "this line is read as a tag, though it looks like a section's title"
    :skipped => "this line is skipped, though it looks like a section's title or first tag"
  }
}

// Says how any other suspect was read, or returns none if the tree shows that it's no slip.
pub fn Slip.late_warning(self, source: Tree) -> LogLine? {
  match self {
    :doubtful(_) => none
    :lowercase_tag => "this line is read as a title (if it is a tag, write its letter as a capital)"
    :no_address(person) => "this line is read as one person, {person}, who has no address"
    :several_addresses(person) =>
      "this line is read as one person, {person}, though it has several addresses"
    :space_in(pattern) => {
      if not matching_files(source, pattern).is_empty() { return none }
      "this line is read as one pattern, {pattern.text}, which matches no file"
    }
    :set_in(pattern) => {
      path = try path_read_as_set(source, pattern)
      "the brackets in {path} are read as a set (write [[] for a plain bracket)"
    }
  }
}

// Returns a file or folder that the pattern spells out, up to the end of a name that has a set.
fn path_read_as_set(source: Tree, pattern: Pattern) -> Text? {
  path = tree.normalize(pattern.text)
  names = path.split('/').list()
  for at, name in names {
    if not wildcards.has_set(name) { continue }
    spelled = names[..at + 1].join("/")
    if not source.files_at(spelled).is_empty() { return spelled }
  }

  none
}
