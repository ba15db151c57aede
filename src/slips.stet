// Lines of a maintainers file that are read by the rules, but probably not as their writer meant.
import ./addresses
import ./atlas { matching_files }
import ./pattern { Pattern }
import ./person { Person }
import ./tree { Tree }
import ./wildcards

// A person is held as they were read from the line.
pub type Slip =
  | lowercase_tag
  | no_address(person: Text)
  | several_addresses(person: Text)
  | space_in(Pattern)
  | set_in(Pattern)

pub fn in_person(written: Str) -> Slip? {
  if addresses.all_in(written).is_empty() { return :no_address(written) }
  if addresses.has_several(written) { :several_addresses(Person(written).label) } else { none }
}

// Only the tree can show whether these are real slips.
pub fn possible_in(pattern: Pattern) -> List<Slip> {
  var found = List<Slip>()
  if pattern.text.has(' ') or pattern.text.has('\t') { found.push(:space_in(pattern)) }
  if pattern.text.has('[') { found.push(:set_in(pattern)) }
  found
}

// Says how the line was read, or returns none if the tree gives no cause to doubt it.
pub fn Slip.warning(self, source: Tree) -> LogLine? {
  match self {
    :lowercase_tag => "this line is read as a title (if it is a tag, write its letter as a capital)"
    :no_address(person) => "this line is read as one person, {person}, who has no address"
    :several_addresses(person) =>
      "this line is read as one person, {person}, though it has several addresses"
    :space_in(pattern) => {
      if not matching_files(source, pattern).is_empty() { return none }
      "this line is read as one pattern, {pattern.text}, which matches no file"
    }
    :set_in(pattern) => {
      path = try path_read_as_set(source, pattern)
      "the brackets in {path} are read as a set (write [[] for a plain bracket)"
    }
  }
}

// Returns a file or folder that the pattern spells out, up to the end of a name that has a set.
fn path_read_as_set(source: Tree, pattern: Pattern) -> Text? {
  path = tree.normalize(pattern.text)
  names = path.split('/').list()
  for at, name in names {
    if not wildcards.has_set(name) { continue }
    spelled = names[..at + 1].join("/")
    if not source.files_at(spelled).is_empty() { return spelled }
  }

  none
}
