// The paths in --changed, each of which may be a file or a folder, and the files that they mark.
import ./tree { FileId, Tree, is_inside }

// The top of the tree has an empty path.
pub data Change { path: Text, has_final_slash: Bool }

pub data EmptyFolder { path: Text }

// A path that starts at the root of the disk, or goes up a folder. It's held as it was given.
pub data StrayPath { path: Text }

pub fn parse(listing: [u8]) -> List<Change> {
  tree.written_paths(listing).map(written => {
    if written.starts_with("/") or written.split('/').has("..") { fail StrayPath { path: written } }
    Change { path: tree.normalize(written), has_final_slash: written.ends_with("/") }
  })
}

fn Change.could_be_new_file(self) -> Bool { not @has_final_slash and not @path.is_empty() }

// A change may add or delete a file, which needs a reviewer even though it isn't listed. A path
// that has files below it is only a file if they're all given too, as when a folder replaced it.
pub fn tree_with(listed: [Text], changed: [Change]) -> Tree {
  // No listed file is lost, and no path is made up.
  claim every path in listed {
    result.paths.has(path) or any other in listed { is_inside(other, path) }
  }

  claim every path in result.paths { listed.has(path) or is_given(changed, path) }

  // No changed path is dropped, unless it has a final slash, which `marked_files` refuses.
  claim every change in changed {
    change.has_final_slash or change.path.is_empty() or change.is_in(result)
  }

  // A new file is added, and so is one that a folder has replaced.
  claim every change in changed {
    not change.could_be_new_file()
      or result.paths.has(change.path)
      or any path in listed { is_inside(path, change.path) and not is_given(changed, path) }
  }

  // A folder is never taken for a file, unless all that's in it was given too.
  claim every change in changed {
    if not change.has_final_slash and not change.path.is_empty() and result.paths.has(change.path) {
      every path in result.paths {
        not is_inside(path, change.path) or any other in changed { other.path == path }
      }
    }
  }

  candidates = changed.filter(change => change.could_be_new_file()).map(change => change.path)
  prove every path in candidates {
    any change in changed { change.could_be_new_file() and change.path == path }
  }

  draft = Tree(listed, files: candidates)
  given = own_paths(draft, changed)
  files = candidates.filter(path => are_all_given(draft, path, given))
  if files == candidates { return draft }

  settled = Tree(listed, files)
  prove every change in changed {
    not change.could_be_new_file()
      or settled.paths.has(change.path)
      or any other in draft.paths { is_inside(other, change.path) and not given.has(other) }
  }

  settled
}

spec fn is_given(changed: [Change], path: Str) -> Bool {
  any change in changed { change.path == path and not change.has_final_slash }
}

// The paths that may be those of files, as `vendor/lib/` is for a submodule.
fn own_paths(source: Tree, changed: [Change]) -> Set<Text> {
  claim every change in changed { change.has_final_slash or result.has(change.path) }
  claim every path: Text {
    not result.has(path) or any change in changed { change.path == path }
  }

  Set.of(changed.filter(change => not change.is_only_folder(source)).map(change => change.path))
}

fn are_all_given(source: Tree, folder: Str, given: Set<Text>) -> Bool {
  claim result == every path in source.paths { not is_inside(path, folder) or given.has(path) }

  source.files_inside(folder).all(file => given.has(source.paths[file]))
}

// If a file and a folder have the same path, a final slash leaves out the file.
fn Change.is_only_folder(self, source: Tree) -> Bool {
  @has_final_slash and not source.files_inside(@path).is_empty()
}

pub spec fn Change.is_in(self, source: Tree) -> Bool {
  any path in source.paths { path == @path or is_inside(path, @path) }
}

pub spec fn Change.marks(self, source: Tree, file: FileId) -> Bool {
  path = source.paths.get(Int(file)) else return false
  is_inside(path, @path)
    or (path == @path
      and not (@has_final_slash and any other in source.paths { is_inside(other, @path) }))
}

pub fn marked_files(source: Tree, changed: [Change]) -> List<FileId> {
  claim fails == any change in changed { change.has_final_slash and not change.is_in(source) }
  claim if succeeds {
    every file: FileId {
      result.has(file) == any change in changed { change.marks(source, file) }
    }
  }

  var marked = List<FileId>()
  for change in changed {
    files = change.files(source)
    if change.has_final_slash and files.is_empty() { fail EmptyFolder { path: change.path } }
    marked.append(files)
  }

  marked
}

fn Change.files(self, source: Tree) -> List<FileId> {
  claim every file: FileId { result.has(file) == @marks(source, file) }
  claim result.is_empty() == not @is_in(source)

  var files = source.files_inside(@path)
  if not @is_only_folder(source) and source.find(@path) is some(own) { files.push(own) }
  files
}
