// How specific a pattern is. A pattern that matches only some of what another one does has to come
// out greater, so this measures what a pattern means, and not how it's written. The order of the
// fields matters: each only tells the narrower pattern when those before it are equal.
import ./wildcards { Piece, any_char, pieces_of }

// A greater value is more specific. The fields are compared in order.
pub data Specificity {
  spelled_names: Size = 0,  // The names between slashes that spell out a character.
  depth: Size = 0,          // The fewest names that a matching path has.
  has_fixed_depth: Bool = false,
  names: List<NameSpecificity> = [],  // From the last to the first, apart from `**`.
  tightness: Tightness = Tightness {},
}

// Exact names are all alike, or a folder's claim would gain from the folder having a long name.
pub data NameSpecificity {
  is_exact: Bool = false,
  spelled_chars: Size = 0,
  fewest_chars: Size = 0,
  minus_choices: Int = 0,
  tightness: Tightness = Tightness {},
}

// Where a name can stretch by `*`, or a path by `**`. The fewer such gaps, the tighter it is.
// This can't see that a gap adds nothing, as the middle one in `*a*[!a]*` does. README.md says so.
pub data Tightness { minus_open_ends: Int = 0, minus_gaps: Int = 0 }

pub Specificity is Ordered
pub NameSpecificity is Ordered
pub Tightness is Ordered

// A `filler` is a `?` in a name or a `*` in a path. A gap may as well be on either side of one.
type Slot = gap | filler | fixed

pub fn Specificity.of(path: Str) -> Specificity {
  var parts = path.split('/').filter(name => not name.is_empty()).map(name => pieces_of(name))

  // A `**` at the end still needs a file's name.
  if parts.last() is some(last) and is_deep(last) { parts.push([:star]) }
  names = parts.reversed().filter(part => not is_deep(part))
  Specificity {
    spelled_names: names.count(name => name.has(:one(1))),
    depth: names.size,
    has_fixed_depth: names.size == parts.size,
    names: names.map(name => measure_name(name)),
    tightness: tightness_of(parts.map(part => path_slot(part))),
  }
}

fn is_deep(name: [Piece]) -> Bool { name.size > 1 and name.all(piece => piece is :star) }

fn path_slot(name: [Piece]) -> Slot {
  if is_deep(name) { return :gap }
  if measure_name(name) == measure_name([:star]) { :filler } else { :fixed }
}

fn measure_name(name: [Piece]) -> NameSpecificity {
  if name.all(piece => piece is :one(1)) { return NameSpecificity { is_exact: true } }
  if name is [:star] { return measure_name([any_char, :star]) }  // No name is empty.

  choices = name.filter_map(piece => if piece is :one(count) { count } else { none })
  NameSpecificity {
    spelled_chars: choices.count(count => count == 1),
    fewest_chars: choices.size,
    minus_choices: -choices.sum(),
    tightness: tightness_of(name.map(piece => name_slot(piece))),
  }
}

fn name_slot(piece: Piece) -> Slot {
  if piece is :star { :gap } else if piece == any_char { :filler } else { :fixed }
}

fn tightness_of(slots: [Slot]) -> Tightness {
  var kept = slots.filter(slot => slot is not :filler)
  kept.dedup()
  Tightness {
    minus_open_ends: -[kept.first(), kept.last()].count(slot => slot == :gap),
    minus_gaps: -kept.count(slot => slot is :gap),
  }
}
