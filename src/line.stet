// A line of text, as any pane shows it and as it's printed.
import printf

pub type Tone = plain | heading | pattern | muted | warning
pub data Line { tone: Tone, text: Text }

pub fn Line.new(tone: Tone, take text: Text) -> Line { Line { tone, text } }
pub fn Line.blank() -> Line { Line(:plain, "") }

// Names and paths come from other people's files, so they mustn't be able to control a terminal.
pub fn printable(lines: [Line]) -> Text {
  lines.map(line => "{printf.replace_control_chars(line.text)}\n").join("")
}
