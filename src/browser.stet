// Where the contributor is and what she has marked. This module knows nothing about the screen.
import ./answer { Answer, Form }
import ./atlas { Atlas }
import ./details
import ./line { Line }
import ./marks { Marks }
import ./places { Place, Row }
import ./query { Query }
import ./tree { FileId }

pub table Tab | title: Str   | key: Char {
  folders     | "Folders"    | '1'
  subsystems  | "Subsystems" | '2'
  people      | "People"     | '3'
  unowned     | "Unowned"    | '4'
  marked      | "Marked"     | '5'
  recipients  | "Recipients" | '6'
}

fn Tab.first_place(self) -> Place {
  match self {
    :folders => :folder(:everything, "")
    :subsystems => :subsystems
    :people => :people
    :unowned => :folder(:unowned, "")
    :marked => :marked
    :recipients => :report
  }
}

pub type Mode = browsing | typing_search | reading_help

pub data Level { place: Place, title: Text, selected: Size = 0, search: Text = "" }

// The screen copies this for every key, so whatever grows with the tree is Frozen.
pub type Browser {
  pub mode: Mode = :browsing,
  pub readonly tab: Tab = :folders,
  pub readonly rows: Frozen<List<Row>> = Frozen.of([]),
  pub readonly details: Frozen<List<Line>> = Frozen.of([]),  // These are about the selected row.
  pub readonly atlas: Frozen<Atlas>,
  pub readonly answer: Frozen<Answer>,
  trails: List<Trail>,  // There's one for each tab.
  earlier_marks: List<Frozen<List<FileId>>> = [],
}

type Trail { above: List<Level> = [], current: Level }

pub fn Browser.new(take atlas: Atlas, take answer: Answer) -> Browser {
  trails =
    Tab.all.map(tab => Trail { current: Level { place: tab.first_place(), title: tab.title } })
  var browser = Browser { atlas: Frozen.of(atlas), trails, answer: Frozen.of(answer) }
  browser.list_rows()
  browser
}

fn Browser.trail(self) -> edit Trail { @trails[Int(@tab)] }

pub fn Browser.level(self) -> read Level { @trail().current }

pub fn Browser.marks(self) -> read Marks { @answer.value.marks }

fn Browser.list_rows(edit self) {
  @rows =
    Frozen.of(places.search(@atlas.value, @marks().files, @level().place, Query(@level().search)))
  if @selected_row() is none { @trail().current.selected = 0 }  // The list has shrunk.
  @explain_selection()
}

fn Browser.explain_selection(edit self) {
  @details =
    Frozen.of(if @selected_row() is some(row) { details.describe(@atlas.value, row) } else { [] })
}

pub fn Browser.titles(self) -> List<Text> {
  @trail().above.map(level => level.title) + [@level().title]
}

pub fn Browser.selected_row(self) -> read Row? { @rows.value.get(@level().selected) }

// The selection stops at either end of the list.
pub fn Browser.select(edit self, at: Int) {
  if at == @level().selected or not 0 <= at < @rows.value.size { return }
  @trail().current.selected = at
  @explain_selection()
}

pub fn Browser.descend(edit self) {
  row = @selected_row() else return
  if row.place is :file(_) { return }
  below = Level { place: row.place, title: row.name.trim_suffix("/") }
  edit trail = @trail()
  trail.above.push(replace(edit trail.current, below))
  @list_rows()
}

pub fn Browser.search(edit self, typed: Str) {
  if typed == @level().search { return }
  edit level = @trail().current
  level.search = typed
  level.selected = 0
  @list_rows()
}

// Clears the search if there is one, and otherwise goes up a level.
pub fn Browser.go_back(edit self) {
  if not @level().search.is_empty() { return @search("") }
  edit trail = @trail()
  trail.current = trail.above.pop() else return
  @list_rows()
}

pub fn Browser.switch_to(edit self, tab: Tab) {
  @tab = tab
  @list_rows()
}

pub fn Browser.switch_by(edit self, step: Int) {
  @switch_to(Tab.all[(Int(@tab) + step).floor_mod(Tab.all.size)])
}

// Every change to the marks, the form or the skips ends here.
fn Browser.answer_for(edit self, take marks: Marks, form: Form) {
  @answer = Frozen.of(Answer(@atlas.value, marks, form))
}

pub fn Browser.toggle_mark(edit self) {
  row = @selected_row() else return
  if row.place.can_be_marked() { @set_marks(@marks().toggled(@atlas.tree, row.files)) }
}

pub fn Browser.clear_marks(edit self) { @set_marks(Marks(@atlas.tree, [])) }

fn Browser.set_marks(edit self, take marks: Marks) {
  if marks.files == @marks().files { return }
  @earlier_marks.push(Frozen.of(@marks().files))
  @answer_for(marks, @answer.form)
}

pub fn Browser.undo_marking(edit self) {
  files = @earlier_marks.pop() else return
  @answer_for(Marks(@atlas.tree, files.into_owned()), @answer.form)
  if @level().place is :marked { @add_marked_rows() }
}

// The rows of unmarked files stay, so that the selection can stay on its file.
fn Browser.add_marked_rows(edit self) {
  selected = copy @selected_row()?.place
  var files = (@marks().files + @rows.value.flat_map(row => row.files)).sorted()
  files.dedup()
  @rows = Frozen.of(places.search(@atlas.value, files, :marked, Query(@level().search)))
  @trail().current.selected = @rows.value.find_where(row => row.place == selected) else 0
  @explain_selection()
}

// This isn't a change to the marks, so it's neither cleared nor undone with them.
pub fn Browser.toggle_skip(edit self) {
  some(:person(person)) = copy @selected_row()?.place else return
  @atlas.edit_value(atlas => atlas.toggle_skip(person))
  @answer_for(@marks(), @answer.form)
  @list_rows()
}

pub fn Browser.switch_form(edit self) { @answer_for(@marks(), @answer.form.other()) }
