// Finds the e-mail addresses in a line or an option, and writes them as a mail header has them.
//
// Throughout the program, an address is just `ann@x`, with no name. A key is an address as it's
// compared, with its case folded. Whatever has no address is keyed by all of its text.
import printf
import unicode

const around_address = ascii_set(" \t<>(),;:\"")

// Every word that has an `@` after its first character, as it's written, and with any repeats.
pub fn all_in(text: Str) -> List<Str> {
  from text

  text.split_in(around_address).filter(word => word.find('@') is some(at) and at > 0)
}

// The keys of all the addresses in the text, sorted and each once, or else the whole text's key.
pub fn distinct_keys(text: Str) -> List<Text> {
  found = all_in(text)
  if found.is_empty() { return [unicode.name_key(text)] }
  Set.of(found.map(address => unicode.name_key(address))).keys().sorted()
}

pub fn has_several(text: Str) -> Bool { distinct_keys(text).size > 1 }

// A value of --skip or --prefer stands for nobody if it has two different addresses.
pub fn option_key(value: Str) -> Text? {
  if distinct_keys(value) is [only] { only } else { none }
}

// A mailing list is known by its line's first address.
fn of_mailing_list(line: Str) -> Str? {
  from line

  all_in(line).first()
}

pub fn mailing_list_key(line: Str) -> Text? { unicode.name_key(try of_mailing_list(line)) }

// A person is known by their line's first address in angle brackets, or else by its first address.
pub fn of_person(line: Str) -> Str? {
  from line

  for (start, end) in outer_brackets(line) {
    if all_in(line[start..end]) is [address, ..] { return address }
  }

  all_in(line).first()
}

// The positions of each `<` and the `>` that closes it, apart from the pairs inside another.
fn outer_brackets(line: Str) -> List<(Size, Size)> {
  var open = List<Size>(), pairs = List<(Size, Size)>()
  for at, byte in line.bytes {
    if byte == '<' { open.push(at) }
    if byte == '>' and open.pop() is some(start) {
      pairs.truncate(pairs.partition_point(pair => pair.0 < start))
      pairs.push((start, at))
    }
  }

  pairs
}

// A name that has an address with another key in it keeps just its other words.
pub fn name_without_others(name: Str, key: Text) -> Text {
  others = Set.of(all_in(name).filter(one => unicode.name_key(one) != key).map(one => copy one))
  if others.is_empty() { return name }
  words = name.split_in(around_address)
  words.filter(word => not word.is_empty() and not others.has(word)).join(" ")
}

// One person or mailing list in a header. `text` is what's printed.
pub data Mailbox { key: Text, text: Text }

pub fn mailing_list_mailbox(line: Str) -> Mailbox? {
  Mailbox { key: try mailing_list_key(line), text: try for_header("", try of_mailing_list(line)) }
}

// Writes a name and an address by RFC 5322. Returns none if mail couldn't read it as one address.
pub fn for_header(name: Str, address: Str) -> Text? {
  if not can_be_mailed(address) { return none }
  if name.is_empty() { address } else { "{quoted_if_needed(name)} <{address}>" }
}

const specials = ascii_set(`()<>[]:;@\,."`)

fn quoted_if_needed(name: Str) -> Text {
  if name.find_in(specials) is none or is_quoted(name) { return name }
  "\"{name.replace(`\`, `\\`).replace(`"`, `\"`)}\""
}

// Whether it's one quoted string, which doesn't close until its last character.
fn is_quoted(name: Str) -> Bool {
  if not name.starts_with(`"`) { return false }
  var at = 1
  while at < name.size and name[at] != '"' {
    at += if name[at] == '\\' { 2 } else { 1 }
  }

  at == name.size - 1
}

// A stray bracket or backslash would take the header's next address along with this one.
fn can_be_mailed(address: Str) -> Bool {
  (local, some(domain)) = address.cut('@') else return false
  not local.is_empty()
    and local.bytes.all(byte => byte == '.' or not specials.has(byte))
    and not local.starts_with("//")  // This is what follows the colon of a link.
    and is_domain(domain)
    and printf.replace_control_chars(address) == address
    and unicode.words(address).first() == address
}

fn is_domain(domain: Str) -> Bool {
  if domain.starts_with("[") and domain.ends_with("]") {
    return domain[1..domain.size - 1].split('.').all(part => part.parse_digits(10) is not none)
  }

  domain.split('.').all(
    label => not label.is_empty() and label.bytes.all(byte => {
      byte.is_letter() or byte.is_digit() or byte is '-' | '_' or byte > 0x7f
    })
  )
}
