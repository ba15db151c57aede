// The patterns by which a section claims or excludes files, and how specific each one is.
import glob
import system
import ./tree

const wildcards = ascii_set("*?[")

// A greater value is more specific. The fields are compared in order.
pub data Specificity {
  spelled_names: Size = 0,  // The names between slashes that are more than wildcards.
  depth: Size = 0,          // All of the names, apart from `**`.
  is_literal: Bool = false,
  // Only the last name counts, or a folder's claim would gain from the folder having a long name.
  last_name_chars: Size = 0,
}

pub Specificity is Ordered

type Matcher = file_or_folder | folder | wildcard(glob.Pattern)

pub type Pattern {
  pub readonly text: Text,    // As it was written.
  pub readonly prefix: Text,  // Every path that matches begins with this.
  pub readonly specificity: Specificity,
  matcher: Matcher,
}

// Returns none if the wildcards are malformed.
pub fn Pattern.parse(text: Str) -> Pattern? {
  path = tree.normalize(text)
  is_folder = text.ends_with("/") or path.is_empty()
  specificity = specificity_of(path)

  if path.find_in(wildcards) is some(first_wildcard) {
    matcher = Matcher.wildcard(try compile(if is_folder { "{path}/**/*" } else { path }))
    Pattern { text, prefix: path[..first_wildcard], specificity, matcher }
  } else if is_folder {
    prefix = if path.is_empty() { "" } else { "{path}/" }
    Pattern { text, prefix, specificity, matcher: :folder }
  } else {
    Pattern { text, prefix: path, specificity, matcher: :file_or_folder }
  }
}

pub fn Pattern.matches(self, path: Str) -> Bool {
  rest = path.strip_prefix(@prefix) else return false
  match @matcher {
    :file_or_folder => rest.is_empty() or rest.starts_with("/")
    :folder => true
    :wildcard(compiled) => compiled.matches(path)
  }
}

// The leading slash ties the glob to the top of the tree. The escaped characters mean nothing
// special in a maintainers file, but a glob would act on them or refuse them.
fn compile(path: Str) -> glob.Pattern? {
  var escaped = copy path
  for char in `\{} (|`.chars { escaped = escaped.replace("{char}", "\\{char}") }
  options = glob.Options { max_pattern_bytes: system.no_limit }
  glob.Pattern.read("/{escaped}", options) catch _ { return none }
}

fn specificity_of(path: Str) -> Specificity {
  names = path.split('/').filter(name => not name.is_empty())
  Specificity {
    spelled_names: names.count(name => spelled_chars(name) > 0),
    depth: names.count(name => name != "**"),
    is_literal: path.find_in(wildcards) is none,
    last_name_chars: spelled_chars(names.last() else ""),
  }
}

// Counts the characters that aren't part of a wildcard.
fn spelled_chars(name: Str) -> Size {
  var count = 0, is_in_set = false
  for char in name.chars {
    if is_in_set {
      is_in_set = char != ']'
    } else if char == '[' {
      is_in_set = true
    } else if char is not '*' | '?' {
      count += 1
    }
  }

  count
}
