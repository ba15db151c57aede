// What the screen shows, and what each key does.
import extra/term_ui as ui
import extra/tui { Style }
import ./marks { Marks }
import ./report { Tone }

table style_of(tone: Tone) -> Style {
  :plain   => Style {}
  :heading => Style { bold: true }
  :pattern => Style { color: :cyan }
  :muted   => Style { dim: true }
  :warning => Style { color: :red, bold: true }
}

pub fn show(marks: Marks) {
  ui.panel("Printed when you quit", () => {
    lines = marks.lines
    ui.scroll_list("report", lines.size, at => ui.text(lines[at].text, style_of(lines[at].tone)))
  })

  if ui.is_pressed(:char('q'), help: "quit") { ui.quit() }
  ui.key_help()
}
