// The source tree, which is only a list of paths. Nothing here looks at the disk.
import system

// Ids are in the order of their paths.
pub type FileId = index of Tree.paths

// The paths are sorted, so a folder's files are next to each other.
pub type Tree { pub readonly paths: List<Text> }
  claim every later in 0..@paths.size {
    every earlier in 0..later { @paths[earlier] < @paths[later] }
  }

// Reads one path from each line, as `git ls-files` or `find` prints them.
pub fn parse_paths(listing: [u8]) -> List<Text> {
  written_paths(listing).map(written => normalize(written)).filter(path => not path.is_blank())
}

// Returns each line that isn't blank, with git's quoting undone.
pub fn written_paths(listing: [u8]) -> List<Text> {
  var paths = List<Text>()
  for line in system.decode_file_name(listing).trim_prefix("\u{feff}").lines() {
    path = unquote(line) else copy line
    if not path.is_blank() { paths.push(path) }
  }

  paths
}

// Drops the parts of a path that change nothing, as in `./a//b`.
pub fn normalize(path: Str) -> Text {
  path.split('/').filter(name => name != "" and name != ".").join("/")
}

table escaped_byte(letter: u8) -> u8? {
  'a'  => 7
  'b'  => 8
  't'  => 9
  'n'  => 10
  'v'  => 11
  'f'  => 12
  'r'  => 13
  '"'  => '"'
  '\\' => '\\'
  else => none
}

// Git writes an unusual path as a C string. Returns none if the line isn't one.
fn unquote(line: Str) -> Text? {
  opened = try line.strip_prefix("\"")
  quoted = try system.encode_file_name(try opened.strip_suffix("\""))
  var bytes = List<u8>(), at = 0
  while at < quoted.size {
    if quoted[at] != '\\' {
      bytes.push(quoted[at])
      at += 1
    } else if escaped_byte(try quoted.get(at + 1)) is some(byte) {
      bytes.push(byte)
      at += 2
    } else {
      octal = try quoted.slice(at + 1, at + 4)
      bytes.push(try u8.of(try octal.parse_digits(8)))
      at += 4
    }
  }

  system.decode_file_name(bytes)
}

// A listed path that has others below it is a folder, and is left out. Those in `files` are all
// kept, since a change can replace a file with a folder of the same name.
pub fn Tree.new(listed: [Text], files: [Text] = []) -> Tree {
  claim every path in files { result.paths.has(path) }
  claim every path in result.paths {
    files.has(path) or (listed.has(path) and every other in listed { not is_below(other, path) })
  }

  claim every path in listed {
    result.paths.has(path) or any other in listed { is_below(other, path) }
  }

  everything = Tree.of(copy listed)
  var paths = everything.paths.filter(path => not everything.is_folder(path))
  paths.extend(files)
  Tree.of(paths)
}

fn Tree.of(take paths: List<Text>) -> Tree {
  claim every path in old paths { result.paths.has(path) }
  claim every path in result.paths { (old paths).has(path) }

  paths.sort()
  paths.dedup()
  Tree { paths }
}

spec fn is_below(path: [u8], folder: [u8]) -> Bool { path.starts_with(folder + ['/']) }

fn Tree.is_folder(self, path: Str) -> Bool {
  claim result == any other in @paths { is_below(other, path) }

  below = @starting_with("{path}/")
  not below.is_empty()
}

pub fn Tree.starting_with(self, prefix: Str) -> List<FileId> {
  // The search misses no file, and finds no other.
  claim every file: FileId {
    result.has(file) == (@paths.get(Int(file)) is some(path) and path.starts_with(prefix))
  }

  start = @paths.partition_point(path => path < prefix)
  prove every at in 0..start { not @paths[at].starts_with(prefix) } by {
    prefix_sorts_first(prefix, @paths[at])
  }

  var files = List<FileId>()
  for at in start..@paths.size {
    // In sorted order, the paths that have a prefix are next to each other.
    if not @paths[at].starts_with(prefix) { break }
    files.push(FileId.at(@paths, at))
  }

  files
}

proof fn prefix_sorts_first(prefix: Str, path: Str) {
  claim if path.starts_with(prefix) { prefix <= path }
}

pub spec fn is_inside(path: [u8], folder: [u8]) -> Bool {
  folder.size == 0 or is_below(path, folder)
}

// The top of the tree has an empty path.
pub fn Tree.files_inside(self, folder: Str) -> List<FileId> {
  claim every file: FileId {
    result.has(file) == (@paths.get(Int(file)) is some(path) and is_inside(path, folder))
  }

  claim every path in @paths {
    not is_inside(path, folder) or any file in result { @paths.get(Int(file)) == path }
  }

  claim result.is_empty() == every path in @paths { not is_inside(path, folder) }

  @starting_with(if folder.is_empty() { "" } else { "{folder}/" })
}

pub fn Tree.find(self, path: Str) -> FileId? {
  claim every file: FileId { (result == file) == (@paths.get(Int(file)) == path) }
  claim (result is not none) == @paths.has(path)

  at = @paths.partition_point(other => other < path)
  if @paths.get(at) == path { FileId.at(@paths, at) } else { none }
}

// Returns the file that has this path, or all that's in the folder that has it.
pub fn Tree.files_at(self, path: Str) -> List<FileId> {
  claim if @paths.has(path) { result is [file] and @paths.get(Int(file)) == path }

  if @find(path) is some(file) { [file] } else { @files_inside(path) }
}

// Splits files below `folder` by which of its children they're in. They have to be in order.
pub fn Tree.by_child(self, folder: Str, files: [FileId]) -> List<(Text, List<FileId>)> {
  files
    .chunks_by(file => child_name(folder, @paths[file]))
    .map(group => (copy child_name(folder, @paths[group[0]]), copy group))
}

// Returns the path of the only file, or of the deepest folder that holds them all, with its slash.
// They have to be in order.
pub fn Tree.common_path(self, files: [FileId]) -> Text {
  require not files.is_empty()

  first = @paths[files[0]]
  last = @paths[files[files.size - 1]]
  var common = ""
  while common != first and child_name(common, first) == child_name(common, last) {
    common += child_name(common, first)
  }

  common
}

// A folder's name keeps its slash.
fn child_name(folder: Str, path: Str) -> Str {
  from path

  rest = path[folder.size..]
  if rest.find('/') is some(slash) { rest[..slash + 1] } else { rest }
}
