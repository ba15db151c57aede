// The patterns by which a section claims or excludes files, and how specific each one is.
import glob
import ./specificity { Specificity }
import ./tree
import ./wildcards { compile }

const wildcard_starts = ascii_set("*?[")

type Matcher = file_or_folder | folder | wildcard(glob.Pattern)

pub type Pattern {
  pub readonly text: Text,    // As it was written.
  pub readonly prefix: Text,  // Every path that matches begins with this.
  pub readonly specificity: Specificity,
  matcher: Matcher,
}

// Returns none if the wildcards are malformed.
pub fn Pattern.parse(text: Str) -> Pattern? {
  path = tree.normalize(text)
  is_folder = text.ends_with("/") or path.is_empty()
  below = "{path}/**/*"

  if path.find_in(wildcard_starts) is some(first_wildcard) {
    whole = if is_folder { below } else { path }
    matcher = Matcher.wildcard(try compile(whole))
    prefix = path[..first_wildcard]
    return Pattern { text, prefix, specificity: Specificity.of(whole), matcher }
  }

  // A plain path is measured as a folder. If it's a file, that makes it deeper than any other
  // pattern that matches the file, so it ranks first.
  specificity = Specificity.of(below)
  if is_folder {
    prefix = if path.is_empty() { "" } else { "{path}/" }
    Pattern { text, prefix, specificity, matcher: :folder }
  } else {
    Pattern { text, prefix: path, specificity, matcher: :file_or_folder }
  }
}

pub fn Pattern.matches(self, path: Str) -> Bool {
  claim never panics
  claim if result { path.starts_with(@prefix) }

  rest = path.strip_prefix(@prefix) else return false
  match @matcher {
    :file_or_folder => rest.is_empty() or rest.starts_with("/")
    :folder => true
    :wildcard(compiled) => compiled.matches(path)
  }
}
