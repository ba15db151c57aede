// What the screen shows, and what each key does.
import unicode
import extra/term_ui as ui
import extra/tui { Key, Run, Style }
import ./answer { Answer }
import ./atlas { Atlas }
import ./browser { Browser, Level, Tab }
import ./line { Line, Tone }
import ./marks { Marks }
import ./places { Row }

table style_of(tone: Tone) -> Style {
  :plain   => Style {}
  :heading => Style { bold: true }
  :pattern => Style { color: :cyan }
  :muted   => Style { dim: true }
  :warning => Style { color: :red }
}

const side_by_side_columns = 120
const nothing_marked = "No file is marked. Press Space on a file or a folder to mark it."
const marked_style = Style { color: :green, bold: true }

table Column | title: Str        | width: ui.Length | align: ui.Align {
  mark       | ""                | :fixed(3)        | :left
  label      | "Name"            | :weighted(3)     | :left
  files      | "Files"           | :fixed(7)        | :right
  unowned    | "Unowned"         | :fixed(7)        | :right
  note       | "Looked after by" | :weighted(2)     | :left
}

pub fn show(edit browser: Browser) {
  tab_bar(browser.tab)
  if browser.level().place is :report {
    report_pane(browser.answer.value)
  } else {
    panes(edit browser)
  }

  summary(browser.atlas.value, browser.answer.value)
  match browser.mode {
    :browsing => {
      tab_keys(edit browser)
      browsing_keys(edit browser)
      ui.key_help()
    }
    :typing_search => search_line(edit browser)
    :reading_help => help_dialog(edit browser)
  }
}

const help_text = """
  ↑ ↓ k j      move, as do Page Up, Page Down, Home and End
  → l Enter    open a folder, a subsystem or a person
  ← h Esc      clear the search, or go back
  1 to 6, Tab  switch tabs
  /            find, at any depth below this folder
  J K          scroll the details
  Space        mark or unmark a file, or a whole folder
  c            clear the marks
  u            undo the last change to the marks
  x            in People, skip a person or bring them back
  m            switch between the list and mail headers
  q            quit, and print the recipients
  Ctrl-C       quit, and print nothing
  """

fn help_dialog(edit browser: Browser) {
  ui.dialog("help", "Keys", width: :fixed(64), gap: 1, () => {
    ui.text(help_text)
    if ui.is_pressed(:escape, help: "close") or is_any_pressed([:enter, :char('?'), :char('q')]) {
      browser.mode = :browsing
    }

    ui.key_help()
  })
}

fn search_line(edit browser: Browser) {
  var typed = copy browser.level().search
  ui.row(() => {
    ui.label("/", style_of(:pattern))
    if ui.text_input("search", edit typed, placeholder: "words to find, then Enter") {
      browser.mode = :browsing
    }
  })

  if ui.is_pressed(:escape) {
    typed.clear()
    browser.mode = :browsing
  }

  browser.search(typed)
}

fn is_any_pressed(keys: [Key]) -> Bool { keys.any(key => ui.is_pressed(key)) }

fn tab_keys(edit browser: Browser) {
  for tab in Tab.all {
    if ui.is_pressed(:char(tab.key)) { browser.switch_to(tab) }
  }

  if ui.is_pressed(:tab) { browser.switch_by(1) }
  if ui.is_pressed(:tab, mods: :shift) { browser.switch_by(-1) }
}

fn tab_bar(shown: Tab) {
  runs = Tab.all.map(tab => {
    is_shown = tab == shown
    Run { text: " {tab.key} {tab.title} ", style: Style { reverse: is_shown, bold: is_shown } }
  })

  ui.styled_text(runs, wraps: false)
}

fn browsing_keys(edit browser: Browser) {
  if ui.is_pressed(:right, help: "open") or is_any_pressed([:enter, :char('l')]) {
    browser.descend()
  }

  if ui.is_pressed(:left, help: "back") or is_any_pressed([:backspace, :escape, :char('h')]) {
    browser.go_back()
  }

  if ui.is_pressed(:char(' '), help: "mark") { browser.toggle_mark() }
  if ui.is_pressed(:char('c')) { browser.clear_marks() }
  if ui.is_pressed(:char('u')) { browser.undo_marking() }
  if browser.level().place is :people and ui.is_pressed(:char('x'), help: "skip") {
    browser.toggle_skip()
  }

  if browser.level().place is not :report and ui.is_pressed(:char('/'), help: "find") {
    browser.mode = :typing_search
  }

  if ui.is_pressed(:char('m'), help: browser.answer.form.other().name) { browser.switch_form() }
  if ui.is_pressed(:char('?'), help: "keys") { browser.mode = :reading_help }
  if ui.is_pressed(:char('q'), help: "print and quit") { ui.quit() }
}

fn panes(edit browser: Browser) {
  ui.with_size((columns, _) => if columns >= side_by_side_columns {
    ui.row(height: :fill, () => {
      listing(edit browser)
      details_pane(browser.details.value, width: :percent(42), height: :fill)
    })
  } else {
    listing(edit browser)
    details_pane(browser.details.value, width: :fill, height: :percent(42))
  })
}

fn details_pane(lines: [Line], width: ui.Length, height: ui.Length) {
  ui.panel("Details (J and K scroll)", width: width, height: height, () => {
    // The list is named after its heading, so that each row's details start from the top.
    name = "details of {lines.first()?.text else ""}"
    if ui.is_pressed(:char('J')) { ui.scroll_by(name, 1) }
    if ui.is_pressed(:char('K')) { ui.scroll_by(name, -1) }
    ui.scroll_list(name, lines.size, takes_focus: false, at => show_line(lines[at]))
  })
}

fn report_pane(answer: Answer) {
  lines = answer.lines
  ui.panel("This is printed when you quit", width: :fill, height: :fill, () => {
    if answer.marks.files.is_empty() { return ui.text(nothing_marked, style_of(:muted)) }
    if lines.is_empty() {
      return ui.text("There's no address to write to.", style_of(:muted))
    }

    if ui.is_pressed(:char('j')) { ui.scroll_by("report", 1) }
    if ui.is_pressed(:char('k')) { ui.scroll_by("report", -1) }
    ui.scroll_list("report", lines.size, at => show_line(lines[at]))
  })
}

fn why_empty(level: Level) -> Str {
  if not level.search.is_blank() { return "Nothing matches." }
  match level.place {
    :marked => nothing_marked
    :folder(:unowned, "") => "Every file has a reviewer."
    :folder(:unowned, _) => "Every file in this folder has a reviewer."
    :subsystem(_) => "This section claims no file in the tree."
    else => "There's nothing here."
  }
}

const line_breaks = "\n\x0b\x0c\r\u{85}\u{2028}\u{2029}"

// `ui.text` would start a new row at a line break in a path, which a row's label draws as `?`.
fn show_line(line: Line) {
  var text = copy line.text
  for char in line_breaks.chars { text = text.replace("{char}", "?") }
  ui.text(text, style_of(line.tone))
}

fn listing(edit browser: Browser) {
  columns = Column.all.map(column => {
    title = if column is :note and browser.level().place is :people {
      "Looks after"
    } else {
      column.title
    }

    ui.TableColumn { title, width: column.width, align: column.align }
  })

  var heading = browser.titles().join(" › ")
  if not browser.level().search.is_empty() { heading += " › /{browser.level().search}" }
  ui.panel(heading, width: :fill, height: :fill, () => {
    rows = browser.rows.value
    if rows.is_empty() { return ui.text(why_empty(browser.level()), style_of(:muted)) }

    selected = ui.table_list(
      "rows",
      columns,
      rows.size,
      browser.level().selected,
      takes_focus: browser.mode is not :typing_search,
      (row, column) => { cell(rows[row], Column.all[column], browser.marks()) },
    )

    browser.select(selected)
    if ui.is_pressed(:char('j')) { browser.select(selected + 1) }
    if ui.is_pressed(:char('k')) { browser.select(selected - 1) }
  })
}

fn cell(row: Row, column: Column, marks: Marks) {
  is_file = row.place is :file(_)
  is_abandoned = 0 < row.unowned and row.unowned == row.files.size
  (text, style): (Text, Style) = match column {
    :mark if not row.place.can_be_marked() => ("", style_of(:plain))
    :mark => mark_box(marks.count_among(row.files), row.files.size)
    :label if is_file => return path_label(row.name)
    :label => (row.name, style_of(:heading))
    :files => (if is_file { "" } else { row.files.size.with_commas() }, style_of(:plain))
    :unowned if row.unowned == 0 => ("", style_of(:plain))
    :unowned => (row.unowned.with_commas(), style_of(:warning))
    :note => (row.note, style_of(if is_abandoned { :warning } else { :plain }))
  }

  ui.label(text, style, column.align)
}

// A path that doesn't fit loses its start, since its end is what tells it from its neighbors.
fn path_label(path: Str) {
  ui.with_size(height: :fixed(1), (columns, _) => {
    ui.label(unicode.truncate_start(path, columns))
  })
}

fn mark_box(marked: Size, total: Size) -> (Text, Style) {
  if marked == 0 { return ("[ ]", style_of(:muted)) }
  (if marked == total { "[x]" } else { "[-]" }, marked_style)
}

// The names come last, since they're cut off if there are many.
fn summary(atlas: Atlas, answer: Answer) {
  if answer.marks.files.is_empty() {
    return ui.label("Mark the files that you changed, to see who to write to.", style_of(:muted))
  }

  var runs: List<Run> = [
    Run { text: "{answer.marks.files.size.with_commas()} marked", style: marked_style },
  ]
  if not answer.list.unowned.is_empty() {
    text = ", {answer.list.unowned.size.with_commas()} unowned"
    runs.push(Run { text, style: style_of(:warning) })
  }

  people = answer.list.busiest_first().map(recipient => recipient.person)
  if not people.is_empty() {
    runs.push(Run { text: ". Write to {places.names_of(atlas, people)}" })
  }

  ui.styled_text(runs, wraps: false)
}
