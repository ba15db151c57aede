// Someone whom an `M:` or `R:` line names, and the ways in which they're shown.
import unicode
import ./addresses { Mailbox }

pub data Person {
  // How the list shows them, such as `Ann <ann@x>`.
  label: Text,
  // The short form for the screen, such as `Ann`. It's their label if they don't have a name.
  name: Text,
  // Only a line in the form `Name <address>` says which part is the name.
  has_name: Bool = false,
  key: Text,
  // How a mail header has them, if they have an address that mail can read.
  in_header: Text? = none,
}

// A line in any form but `Name <address>` is shown as it was written, unless that would show
// another address.
pub fn Person.new(written: Str) -> Person {
  address = addresses.of_person(written)
    else return Person { label: written, name: written, key: unicode.name_key(written) }

  key = unicode.name_key(address)
  bare = Person { label: address, name: address, key, in_header: addresses.for_header("", address) }
  (before, some(_)) = written.cut_text("<{address}>") else {
    if addresses.has_several(written) { return bare }
    return Person { ..bare, label: written, name: written }
  }

  shown = addresses.name_without_others(before.trim(), key)
  name = shown.trim_chars("\"")
  if name.is_empty() { return bare }
  in_header = addresses.for_header(shown, address)
  Person { label: "{shown} <{address}>", name, has_name: true, key, in_header }
}

pub fn Person.mailbox(self) -> Mailbox? { Mailbox { key: @key, text: try @in_header } }
