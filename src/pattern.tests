pub fn parsed(text: Str) -> Pattern { Pattern.parse(text) else panic("{text} is malformed") }

fn matching(text: Str, paths: Str) -> Text {
  pattern = parsed(text)
  paths.words().filter(path => pattern.matches(path)).join(" ")
}

test "a folder claims everything below it, with or without its slash" {
  paths = "net/a.c net/ipv4/b.c network/c.c fs/net/d.c"
  expect matching(each("net/", "net", "./net/", "/net"), paths) == "net/a.c net/ipv4/b.c"
  expect matching(each(".", "/"), paths) == paths
  expect matching("net/", "net") == ""
}

test "a file's name has to match whole" {
  expect matching("net/a.c", "net/a.c net/a.cpp net/axc net/A.c") == "net/a.c"
}

test "a wildcard stays within one name" {
  paths = "Makefile .mailmap net/a.c net/a.h net/é.s net/ipv4/b.c"
  expect matching("*", paths) == "Makefile .mailmap"
  expect matching("net/*", paths) == "net/a.c net/a.h net/é.s"
  expect matching("*/?.s", paths) == "net/é.s"
  expect matching("net/*.[ch]", paths) == "net/a.c net/a.h"
  expect matching(each("net/*.[!ch]", "net/*.[^ch]"), paths) == "net/é.s"
}

test "a wildcard before a slash claims folders and not files" {
  expect matching("*/", "Makefile net/a.c net/ipv4/b.c") == "net/a.c net/ipv4/b.c"
  expect matching("net/ip*/", "net/ip.c net/ipv4/b.c") == "net/ipv4/b.c"
}

test "two stars cross any number of folders" {
  expect matching("fs/**/*.c", "fs/a.c fs/x/y/b.c fs/x/c.h net/d.c") == "fs/a.c fs/x/y/b.c"
}

test "braces, parentheses, bars and backslashes are ordinary characters" {
  expect matching("a|b*", "a b.c a|b.c") == "a|b.c"
  expect matching("a+(b)*", "ab.c a+(b).c") == "a+(b).c"
  expect matching(`{a,b}*`, `a.c {a,b}.c`) == `{a,b}.c`
  expect parsed(`{a, b}*`).matches(`{a, b}.c`)
  expect matching(`a\*`, `a* a\b`) == `a\b`
}

expect Pattern.parse("[[:nothing:]]") is none

test "patterns rank from the whole tree up to one file" {
  rising = [
    "**", "*/", "*/*/*", "drivers/", "drivers/net/", "drivers/net/*", "drivers/net/*.c",
    "drivers/net/tun*", "drivers/net/tun.[ch]", "drivers/net/tun.c*", "drivers/net/tun.c",
  ]
  for at in 1..rising.size {
    expect parsed(rising[at]).matches("drivers/net/tun.c")
    expect parsed(rising[at - 1]).specificity < parsed(rising[at]).specificity
  }
}

test "a chip's files outrank the folders that they're scattered over" {
  expect parsed("drivers/*/*wm8350*").specificity > parsed("drivers/regulator/").specificity
}

test "the length of a folder's name doesn't decide" {
  folder = each("fs", "Documentation")
  expect parsed("{folder}/").specificity > parsed("**/Makefile").specificity
  expect parsed("{folder}/*").specificity < parsed("*/Makefile").specificity
}

expect parsed("net").specificity == parsed("./net/").specificity

table Name | text: Str {
  a        | "a"
  b        | "b"
  ab       | "ab"
  hidden   | ".a"
}

table Wildcard | text: Str {
  a            | "a"
  ab           | "ab"
  star         | "*"
  one          | "?"
  starts       | "a*"
  ends         | "*b"
  either       | "[ab]"
  other        | "[!a]*"
  deep         | "**"
}

table model_matches_name(wildcard: Wildcard, name: Name) -> Bool {
  :star or :deep          | _             => true
  :a or :one or :starts   | :a            => true
  :one or :ends           | :b            => true
  :ab or :starts or :ends | :ab           => true
  :either                 | :a or :b      => true
  :other                  | :b or :hidden => true
  _                       | _             => false
}

// Says whether the wildcards use up exactly these names.
fn model_matches(parts: [Wildcard], names: [Name]) -> Bool {
  first = parts.first() else return names.is_empty()
  if first is :deep and parts.size > 1 and model_matches(parts[1..], names) { return true }
  name = names.first() else return false
  if first is :deep and model_matches(parts, names[1..]) { return true }
  model_matches_name(first, name) and model_matches(parts[1..], names[1..])
}

type Parts = List<Wildcard> where 1 <= it.size <= 3
type Names = List<Name> where 1 <= it.size <= 4

test "matching agrees with a model" (parts: Parts, is_folder: Bool, paths: List<Names>) {
  pattern = parsed(parts.map(part => part.text).join("/") + if is_folder { "/" } else { "" })
  is_literal = parts.all(part => part is :a | :ab)
  for names in paths {
    path = names.map(name => name.text).join("/")
    is_inside = model_matches(parts + [:deep], names)
    expected = if is_folder {
      is_inside
    } else {
      model_matches(parts, names) or (is_literal and is_inside)
    }

    expect pattern.matches(path) == expected

    // Nothing outranks naming the file itself.
    if expected and pattern.text != path { expect pattern.specificity < parsed(path).specificity }
  }
}

const letters = `ab1é]|(\`

// What each piece of a name matches, out of `letters`, was worked out by hand.
table Piece   | text: Str      | members: Str {
  star        | "*"            | letters
  any_one     | "?"            | letters
  a           | "a"            | "a"
  accented    | "é"            | "é"
  close       | "]"            | "]"
  bar         | "|"            | "|"
  parenthesis | "("            | "("
  backslash   | `\`            | `\`
  only_a      | "[a]"          | "a"
  pair        | "[aé]"         | "aé"
  span        | "[a-z]"        | "ab"
  wide_span   | "[b-ü]"        | "b|é"
  not_a       | "[!a]"         | `b1é]|(\`
  not_span    | "[^a-z]"       | `1é]|(\`
  with_close  | "[]a]"         | "]a"
  not_close   | "[!]]"         | `ab1é|(\`
  with_class  | "[[:digit:]b]" | "1b"
  escaped     | `[|(\]`        | `|(\`
  backward    | "[z-a]"        | ""
}

fn model_matches_chars(pieces: [Piece], chars: [Char]) -> Bool {
  first = pieces.first() else return chars.is_empty()
  if first is :star and model_matches_chars(pieces[1..], chars) { return true }
  char = chars.first() else return false
  first.members.char_list().has(char)
    and model_matches_chars(if first is :star { pieces } else { pieces[1..] }, chars[1..])
}

type Pieces = List<Piece> where 1 <= it.size <= 4

test "matching within a name agrees with a model" (pieces: Pieces) {
  pattern = parsed("top/" + pieces.map(piece => piece.text).join(""))
  var names: List<Text> = [""]
  for _ in 0..3 {
    names = names.flat_map(name => letters.char_list().map(letter => "{name}{letter}"))
    for name in names {
      expect pattern.matches("top/{name}") == model_matches_chars(pieces, name.char_list())
    }
  }
}
