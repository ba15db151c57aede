// The files that the contributor has changed, and who they should go to.
import ./atlas { Atlas }
import ./headers
import ./line { Line }
import ./report
import ./shortlist { Shortlist }
import ./tree { FileId }

// What's printed: the list with its reasons, or a mail's headers.
pub type Form = list | mail

pub fn Form.other(self) -> Form {
  if self is :list { :mail } else { :list }
}

// This is never edited, only made anew, so the list and its report can't lag behind the files.
pub type Marks {
  pub readonly files: List<FileId>,
  pub readonly list: Shortlist,
  pub readonly form: Form,
  pub readonly lines: List<Line>,
  // The files that have no reviewer in To, if the lines are headers.
  pub readonly unreached: List<FileId>,
  is_marked: SideTable<FileId, Bool>,
}

pub fn Marks.new(atlas: Atlas, take files: List<FileId>, form: Form = :list) -> Marks {
  // The list and its lines are for just these files, each taken once.
  claim every file: FileId { result.files.has(file) == (old files).has(file) }
  claim every at in 1..result.files.size { result.files[at - 1] < result.files[at] }
  claim result.list == shortlist.pick(atlas, result.files)
  claim result.form == form
  claim if form is :list {
    result.lines == report.describe(atlas, result.list) and result.unreached.is_empty()
  }

  claim if form is :mail {
    mail = headers.address(atlas, result.files, result.list)
    result.lines == mail.lines() and result.unreached == mail.unreached(atlas, result.files)
  }

  // The list mustn't depend on the order in which the files were marked.
  files.sort()
  files.dedup()

  var is_marked = SideTable<FileId, Bool>.filled(atlas.tree.paths, false)
  for file in files { is_marked[file] = true }
  list = shortlist.pick(atlas, files)
  (lines, unreached): (List<Line>, List<FileId>) = match form {
    :list => (report.describe(atlas, list), [])
    :mail => {
      mail = headers.address(atlas, files, list)
      (mail.lines(), mail.unreached(atlas, files))
    }
  }

  Marks { files, list, form, lines, unreached, is_marked }
}

pub fn Marks.count_among(self, files: [FileId]) -> Size { files.count(file => @is_marked[file]) }

// Marks all of these files, or unmarks them if they're all marked already.
pub fn Marks.toggled(self, atlas: Atlas, files: [FileId]) -> Marks {
  // No other mark is lost or added.
  claim every file: FileId {
    files.has(file) or result.files.has(file) == @files.has(file)
  }

  if @count_among(files) < files.size { return Marks(atlas, @files + files, @form) }
  dropped = Set.of(files)
  Marks(atlas, @files.filter(file => not dropped.has(file)), @form)
}
