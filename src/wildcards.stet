// The wildcards in a pattern: what they match, and how much each one lets through.
import glob
import system

// Returns none if the wildcards are malformed. The leading slash ties the glob to the top of the
// tree. The escaped characters mean nothing special in a maintainers file, but a glob would act on
// them or refuse them.
pub fn compile(path: Str) -> glob.Pattern? {
  var escaped = copy path
  for char in `\{} (|`.chars { escaped = escaped.replace("{char}", "\\{char}") }
  options = glob.Options { max_pattern_bytes: system.no_limit }
  glob.Pattern.read("/{escaped}", options) catch _ { return none }
}

// Anything but a star matches one character, and `choices` is how many it could be.
pub type Piece = star | one(choices: Int)

const ascii_end = 0x80
const surrogates_start = 0xd800
const surrogates_end = 0xe000
const unicode_end = 0x11_0000

// A `?` matches every character but a slash.
pub const any_char = Piece.one(unicode_end - (surrogates_end - surrogates_start) - 1)

pub fn pieces_of(name: Str) -> List<Piece> {
  chars = name.char_list()
  var pieces = List<Piece>(), at = 0
  while at < chars.size {
    size = set_size(chars[at..]) else 1
    pieces.push(match chars[at..at + size] {
      ['*'] => :star
      ['?'] => any_char
      [_] => :one(1)
      set => :one(count_members(set))
    })

    at += size
  }

  pieces
}

pub fn has_set(name: Str) -> Bool {
  chars = name.char_list()
  any at in 0..chars.size { set_size(chars[at..]) is not none }
}

// Returns the length of the set that these characters begin with. A `[` that's never closed is an
// ordinary character, and so is a `]` that comes first in its set.
fn set_size(chars: [Char]) -> Size? {
  if chars is not ['[', ..] { return none }
  first = if chars is [_, '!' | '^', ..] { 2 } else { 1 }
  var at = first
  while (try chars.get(at)) != ']' or at == first { at += member_size(chars[at..]) }
  at + 1
}

// A member such as `[:digit:]` or `[.a.]` has brackets of its own.
fn member_size(chars: [Char]) -> Size {
  if chars is ['[', '.', _, '.', ']', ..] | ['[', '=', _, '=', ']', ..] { return 5 }
  if chars is not ['[', ':', ..] { return 1 }
  letters = chars[2..].find_where(char => char is not 'a'..='z') else return 1
  if chars[2 + letters..] is [':', ']', ..] { letters + 4 } else { 1 }
}

// This asks the matcher, so that the two can't disagree. Beyond ASCII, a set has no classes, so the
// answer only changes at a character that it names, and one question does for each stretch.
fn count_members(set: [Char]) -> Int {
  compiled = compile(set.map(char => "{char}").join("")) else return 0
  var edges = List.filled_by(ascii_end + 1, code => Int(code))
  edges.extend([surrogates_start, surrogates_end, unicode_end])
  for char in set { edges.extend([Int(char), Int(char) + 1]) }
  edges.sort()

  var count = 0
  for at in 1..edges.size {
    char = Char.of(u32(edges[at - 1])) else continue
    if char != '/' and compiled.matches("{char}") { count += edges[at] - edges[at - 1] }
  }

  count
}

test pieces_of {
  "a*?"                      => [:one(1), :star, any_char]
  "[a-z][]é][a]"             => [:one(26), :one(2), :one(1)]
  "[[:digit:]_][[.].]][à-ü]" => [:one(11), :one(1), :one(29)]
  "[!z-a][z-a]"              => [any_char, :one(0)]
  "[]*"                      => [:one(1), :one(1), :star]
}
