// The files that the contributor has changed.
import ./tree { FileId, Tree }

pub type Marks { pub readonly files: List<FileId>, is_marked: SideTable<FileId, Bool> }

pub fn Marks.new(tree: Tree, take files: List<FileId>) -> Marks {
  // It has just these files, each taken once.
  claim every file: FileId { result.files.has(file) == (old files).has(file) }
  claim every at in 1..result.files.size { result.files[at - 1] < result.files[at] }

  // The list mustn't depend on the order in which the files were marked.
  files.sort()
  files.dedup()

  var is_marked = SideTable<FileId, Bool>.filled(tree.paths, false)
  for file in files { is_marked[file] = true }
  Marks { files, is_marked }
}

pub fn Marks.count_among(self, files: [FileId]) -> Size { files.count(file => @is_marked[file]) }

// Marks all of these files, or unmarks them if they're all marked already.
pub fn Marks.toggled(self, tree: Tree, files: [FileId]) -> Marks {
  // No other mark is lost or added.
  claim every file: FileId {
    files.has(file) or result.files.has(file) == @files.has(file)
  }

  if @count_among(files) < files.size { return Marks(tree, @files + files) }
  dropped = Set.of(files)
  Marks(tree, @files.filter(file => not dropped.has(file)))
}
