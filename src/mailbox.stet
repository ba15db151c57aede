// Writes one person or mailing list as a mail header has them (RFC 5322).
import printf
import unicode

// `key` is the address as it's compared, and `text` is what's printed.
pub data Mailbox { key: Text, text: Text }

// Returns none if mail couldn't read `email` as one address.
pub fn written(name: Str, email: Str) -> Text? {
  if not is_address(email) { return none }
  if name.is_empty() { email } else { "{quoted_if_needed(name)} <{email}>" }
}

const specials = ascii_set(`()<>[]:;@\,."`)

fn quoted_if_needed(name: Str) -> Text {
  if name.find_in(specials) is none or is_quoted(name) { return name }
  "\"{name.replace(`\`, `\\`).replace(`"`, `\"`)}\""
}

// Whether it's one quoted string, which doesn't close until its last character.
fn is_quoted(name: Str) -> Bool {
  if not name.starts_with(`"`) { return false }
  var at = 1
  while at < name.size and name[at] != '"' {
    at += if name[at] == '\\' { 2 } else { 1 }
  }

  at == name.size - 1
}

// A stray bracket or backslash would take the header's next address along with this one.
fn is_address(email: Str) -> Bool {
  (local, some(domain)) = email.cut('@') else return false
  not local.is_empty()
    and local.bytes.all(byte => byte == '.' or not specials.has(byte))
    and not local.starts_with("//")  // This is what follows the colon of a link.
    and is_domain(domain)
    and printf.replace_control_chars(email) == email
    and unicode.words(email).first() == email
}

fn is_domain(domain: Str) -> Bool {
  if domain.starts_with("[") and domain.ends_with("]") {
    return domain[1..domain.size - 1].split('.').all(part => part.parse_digits(10) is not none)
  }

  domain.split('.').all(
    label => not label.is_empty() and label.bytes.all(byte => {
      byte.is_letter() or byte.is_digit() or byte is '-' | '_' or byte > 0x7f
    })
  )
}
