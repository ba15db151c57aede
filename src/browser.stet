// Where the contributor is and what she has marked. This module knows nothing about the screen.
import ./atlas { Atlas }
import ./details
import ./marks { Marks }
import ./places { Place, Row }
import ./report { Line }
import ./tree { FileId }

pub data Level { place: Place, title: Text, selected: Size = 0 }

// The screen copies this for every key, so whatever grows with the tree is Frozen.
pub type Browser {
  pub readonly level: Level,
  pub readonly rows: Frozen<List<Row>>,
  pub readonly details: Frozen<List<Line>>,  // These are about the selected row.
  pub readonly marks: Frozen<Marks>,
  above: List<Level> = [],
  earlier_marks: List<Frozen<List<FileId>>> = [],
}

pub fn Browser.new(atlas: Atlas, take marks: Marks) -> Browser {
  level = Level { place: :folder(""), title: "Folders" }
  var browser = Browser {
    level,
    rows: Frozen.of([]),
    details: Frozen.of([]),
    marks: Frozen.of(marks),
  }

  browser.show(atlas, level)
  browser
}

fn Browser.show(edit self, atlas: Atlas, take level: Level) {
  @rows = Frozen.of(places.rows(atlas, level.place))
  @level = level
  @explain_selection(atlas)
}

fn Browser.explain_selection(edit self, atlas: Atlas) {
  @details = Frozen.of(if @selected_row() is some(row) { details.describe(atlas, row) } else { [] })
}

pub fn Browser.trail(self) -> List<Text> { @above.map(level => level.title) + [@level.title] }

pub fn Browser.selected_row(self) -> read Row? { @rows.value.get(@level.selected) }

// The selection stops at either end of the list.
pub fn Browser.select(edit self, atlas: Atlas, at: Int) {
  if at == @level.selected or not 0 <= at < @rows.value.size { return }
  @level.selected = at
  @explain_selection(atlas)
}

pub fn Browser.descend(edit self, atlas: Atlas) {
  row = @selected_row() else return
  if row.place is :file(_) { return }
  below = Level { place: row.place, title: row.name.trim_suffix("/") }
  @above.push(@level)
  @show(atlas, below)
}

pub fn Browser.go_back(edit self, atlas: Atlas) {
  if @above.pop() is some(level) { @show(atlas, level) }
}

pub fn Browser.toggle_mark(edit self, atlas: Atlas) {
  row = @selected_row() else return
  @set_marks(@marks.value.toggled(atlas, row.files))
}

pub fn Browser.clear_marks(edit self, atlas: Atlas) { @set_marks(Marks(atlas, [])) }

fn Browser.set_marks(edit self, take marks: Marks) {
  if marks.files == @marks.files { return }
  @earlier_marks.push(Frozen.of(@marks.files))
  @marks = Frozen.of(marks)
}

pub fn Browser.undo_marking(edit self, atlas: Atlas) {
  if @earlier_marks.pop() is some(files) { @marks = Frozen.of(Marks(atlas, files.into_owned())) }
}
