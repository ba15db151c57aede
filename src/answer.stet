// Who the marked files should go to, and the lines that say so.
import ./atlas { Atlas }
import ./headers
import ./line { Line }
import ./marks { Marks }
import ./report
import ./shortlist { Shortlist }
import ./tree { FileId }

// What's printed: the list with its reasons, or a mail's headers.
pub type Form = list | mail

pub fn Form.other(self) -> Form {
  if self is :list { :mail } else { :list }
}

// This is never edited, only made anew, so the list and its lines can't lag behind the marks.
pub type Answer {
  pub readonly marks: Marks,
  pub readonly form: Form,
  pub readonly list: Shortlist,
  pub readonly lines: List<Line>,
  // The files that have no reviewer in To, if the lines are headers.
  pub readonly unreached: List<FileId>,
}

pub fn Answer.new(atlas: Atlas, take marks: Marks, form: Form = :list) -> Answer {
  // The list and its lines are for just the marked files.
  claim identical(result.marks, old marks) and result.form == form
  claim result.list == shortlist.pick(atlas, result.marks.files)
  claim if form is :list {
    result.lines == report.describe(atlas, result.list) and result.unreached.is_empty()
  }

  claim if form is :mail {
    mail = headers.address(atlas, result.marks.files, result.list)
    result.lines == mail.lines() and result.unreached == mail.unreached(atlas, result.marks.files)
  }

  list = shortlist.pick(atlas, marks.files)
  (lines, unreached): (List<Line>, List<FileId>) = match form {
    :list => (report.describe(atlas, list), [])
    :mail => {
      mail = headers.address(atlas, marks.files, list)
      (mail.lines(), mail.unreached(atlas, marks.files))
    }
  }

  Answer { marks, form, list, lines, unreached }
}
