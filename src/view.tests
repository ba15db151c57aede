// A Session runs the view with no terminal.
import ./answer { Form }
import ./details
import ./query { Query }
import ./samples

const down = "\x1b[B"
const right = "\x1b[C"
const left = "\x1b[D"

fn draw(edit browser: Browser, edit session: ui.Session) -> tui.Frame {
  session.render((edit provider) => with ui.View = edit provider { show(edit browser) })
}

fn browser_with(atlas: Atlas, marked: Str) -> Browser {
  Browser(atlas, Answer(atlas, Marks(atlas.tree, samples.files(atlas, marked))))
}

fn type_into(atlas: Atlas, keys: Str, size: (Int, Int) = (80, 30)) -> (Browser, tui.Frame) {
  var browser = browser_with(atlas, ""), session = ui.Session.new(size)
  session.send_keys(keys, uses_alt: false)
  frame = draw(edit browser, edit session)
  (browser, frame)
}

// Returns the words on the screen after these keys are typed, with one space between each two.
fn screen_after(keys: Str) -> Text {
  type_into(samples.example(), keys).1.text().words().list().join(" ")
}

fn names_after(keys: Str) -> Text {
  type_into(samples.example(), keys).0.rows.value.map(row => row.name).join(", ")
}

test "folders come first, each with its counts and who looks after it" {
  expect names_after("")
    == "docs/, drivers/, fs/, include/, net/, scripts/, MAINTAINERS, Makefile, README"
  expect screen_after("").contains("[ ] net/ 7 1 NETWORKING +2")
  expect screen_after("").contains("[ ] README 1 nobody")
}

test "descending and coming back keeps the selection" {
  expect screen_after("j{each("\r", "l", right)}{down}\r").contains("Folders › drivers › net")
  expect names_after("j\rj\r{each("h", "\x7f", left)}h\r") == "block/, net/"
}

test "there's nothing above the top, past the ends or inside a file" {
  expect names_after("hkk\r") == "net/, intro.md"
  expect names_after("\rjjjj\r") == "net/, intro.md"
}

test "marking a file names its reviewer, and shows on its folder" {
  expect screen_after("jj\rjj ").contains("[x] inode.c")
  expect screen_after("jj\rjj h").contains("[-] fs/")
  expect screen_after("jj\rjj h").contains("1 marked. Write to Femi Adler")
  expect screen_after("jj\rjj  ").contains("Mark the files")
}

test "marking a folder marks all that's in it" {
  expect screen_after("jj ").contains("4 marked, 1 unowned. Write to Femi Adler, Grace Oduya")
}

test "marking and clearing can be undone" {
  expect screen_after("jj\rjj h c").contains("Mark the files")
  expect screen_after("jj\rjj h ccu").contains("4 marked")
  expect screen_after("jj\rjj h cuu").contains("1 marked")
}

test "an empty tree can be browsed" {
  expect type_into(samples.atlas_of("", ""), "j \rhu").0.marks().files.is_empty()
}

test "the details follow the selection" {
  expect screen_after("jj").contains("FILE SYSTEMS (F: fs/*): 2 files")
  expect screen_after("jj\r{down}{down}").contains("1. FILE SYSTEMS (F: fs/*)")
}

test "long details scroll, and start from the top for the next row" {
  expect not screen_after("j").contains("Excluded from")
  expect screen_after("jJJJJJJJJJ").contains("Excluded from")
  expect screen_after("jJJJJJJJJJjjj").contains("│net/")
}

test "a subsystem shows its people and patterns" {
  expect screen_after("2jjj").contains("KESTREL ETHERNET 3 Chen Wei, Dana Ruiz")
  expect screen_after("2jjj").contains("R: Dana Ruiz <dana@example.org>")
  expect screen_after("2jjj").contains("X: drivers/net/kestrel/firmware/ (matches 1 file)")
  expect screen_after("2jj").contains("This section names nobody.")
}

test "an ignored subsystem says so" {
  var roster = copy samples.example().roster
  expect roster.ignore("WIRELESS")
  atlas = Atlas(roster, samples.example().tree)
  expect type_into(atlas, "2jjjjj").1.text().contains("│WIRELESS (ignored) ")
}

test "a subsystem holds what it claims and doesn't exclude, without the folders on the way" {
  expect names_after("2jjj\r") == "drivers/net/kestrel/, docs/net/kestrel.md"
  expect names_after("2jjj\r\r") == "main.c, ring.c"
}

test "a person leads to their subsystems, and on to files that can be marked" {
  expect names_after("3")
    == "Ann Lindqvist, Bo Okafor, Chen Wei, Dana Ruiz, Femi Adler, Grace Oduya"
  expect screen_after("3").contains("Claims 15 files, and ranks first for 9.")
  expect names_after("3jjj\r") == "KESTREL ETHERNET, WIRELESS"
  expect screen_after("3jjj\r\r\r ").contains("1 marked. Write to Chen Wei")
}

test "people and subsystems can't be marked" {
  expect screen_after(each("2 ", "3 ")).contains("Mark the files")
}

test "each tab keeps its place" {
  expect names_after("j\r2\r1") == "block/, net/"
  expect names_after("j\r\t\t") == names_after("3")
  expect names_after("j\r\t\x1b[Z") == "block/, net/"
}

test "the unowned tab has only what nobody looks after" {
  expect names_after("4")
    == "drivers/block/, MAINTAINERS, README, docs/intro.md, fs/oldfs/super.c, net/radio/ax25.c"
  expect screen_after("4\r").contains("FLOPPY DRIVER (F: drivers/block/floppy.[ch]) names nobody")
}

test "a file that's unmarked stays in the marked tab until it's left" {
  expect screen_after("5").contains("No file is marked")
  expect names_after(" 5jj ") == "docs/intro.md, docs/net/kestrel.md, docs/net/sockets.md"
  expect names_after("\r\r j 5j 15") == "docs/net/kestrel.md"
  expect screen_after("\r\r j 5j 15").contains("1. KESTREL ETHERNET")
}

test "marks that an undo brings back are shown in the marked tab" {
  expect names_after(" c5u") == "docs/intro.md, docs/net/kestrel.md, docs/net/sockets.md"
  expect screen_after(" c5u").contains("[x] docs/intro.md")
}

test "the recipients tab shows what will be printed" {
  expect screen_after("6 \r").contains("No file is marked")
  expect screen_after("jj 6").contains("maintains FILE SYSTEMS (F: fs/*)")
  expect not screen_after(" j j j j 6").contains("Nobody else")
  expect screen_after(" j j j j 6" + each("j", down).repeat(40)).contains("Nobody else")
}

test "a search finds files at any depth, by all of its words in any case" {
  expect names_after("/NET kes .c") == "drivers/net/kestrel/main.c, drivers/net/kestrel/ring.c"
  expect names_after("\r/kes") == "net/kestrel.md"
  expect names_after("4/net") == "net/radio/ax25.c"
  expect screen_after("/zzz").contains("Nothing matches")
}

test "a search finds people by name or address, and subsystems by title" {
  expect names_after("3/{each("ruiz", "dana@")}") == "Dana Ruiz"
  expect names_after("2/net") == "KESTREL ETHERNET, NETWORKING"
}

test "keys are text while a search is typed, and commands again after Enter" {
  expect screen_after(" /c2q u").contains("3 marked")
  expect screen_after("/ipv4{down}\r 6").contains("* net/ipv4/udp.c")
  expect screen_after("/ipv4\r{down} 6").contains("* net/ipv4/udp.c")
}

test "going back returns to a search, and then clears it" {
  expect names_after("2/net\r\rh") == "KESTREL ETHERNET, NETWORKING"
  expect names_after("\r/kes{each("\rh", "\x1b")}") == "net/, intro.md"
}

test "the help lists the keys, and closing it does nothing else" {
  expect screen_after("?").contains("undo") and screen_after("?").contains("x in People, skip")
  expect screen_after("\r? {each("?", "q", "\x1b")}") == screen_after("\r")
}

const mark_scan = "/scan\r "
const skip_bo_and_dana = "3jxjjx"

test "x skips the selected person, and brings them back" {
  expect screen_after("3jjjx").contains("Dana Ruiz 7 skipped: KESTREL")
  expect screen_after("3jjjx").contains("Dana Ruiz <dana@example.org> (skipped)")
  expect screen_after("3/dana\rx").contains("Dana Ruiz 7 skipped")
  expect screen_after("3jjjxx") == screen_after("3jjj")
}

test "x does nothing unless a person is selected" {
  keys = each("1", "2", "3\r", "3/zzz\r", "4", "5", "6")
  expect screen_after("{keys}x3") == screen_after("{keys}3")
}

test "every tab follows a skip at once" {
  keys = mark_scan + skip_bo_and_dana
  expect screen_after(keys).contains("1 marked, 1 unowned")
  expect screen_after(keys + each("1", "5")).contains("scan.c 1 nobody")
  expect screen_after("{keys}2").contains("WIRELESS 4 2 Bo Okafor (skipped)")
  expect names_after("{keys}4/wireless") == "net/wireless/core.c, net/wireless/scan.c"
  expect screen_after("{keys}6").contains("(F: net/wireless/) names only skipped people")
}

test "an unowned folder that's open says so once its people are back" {
  atlas = samples.atlas_of("A\nM: ann\nF: a/", "a/x\na/y\nb")
  expect type_into(atlas, "3x4\r3x4").1.text().contains("Every file in this folder has a reviewer.")
}

test "clearing and undoing leave skips alone" {
  expect screen_after("{mark_scan}3jxcu").contains("1 marked. Write to Dana Ruiz")
  expect screen_after("{mark_scan}3jx{each("c", "u")}").contains("Bo Okafor 4 skipped")
}

test "a skip changes the summary and the headers" {
  atlas = samples.example()
  var browser = browser_with(atlas, samples.example_changes)
  var session = ui.Session.new((80, 30))
  session.send_keys("3jjjx", uses_alt: false)
  screen = draw(edit browser, edit session).text()
  expect screen.lines().any(line => line.contains("Dana Ruiz") and line.contains("skipped: "))
  expect screen.contains("5 marked, 1 unowned. Write to Ann Lindqvist, Chen Wei, Bo Okafor")

  session.send_keys("m6", uses_alt: false)
  shown = draw(edit browser, edit session)
    .text()
    .lines()[2..9]
    .map(line => copy line.replace("│", "").trim_end())
  expect shown.join("\n") == """
    To: Ann Lindqvist <ann@example.org>,
        Chen Wei <chen@example.org>,
        Bo Okafor <bo@example.org>
    Cc: block@lists.example.org,
        net@lists.example.org,
        wireless@lists.example.org

    """
}

test "m switches back, and the headers start from the top of a list that was scrolled" {
  expect screen_after("jj 6mm") == screen_after("jj 6")
  expect screen_after(" j j j j 6" + "j".repeat(40) + "m").contains("To: ")
}

test "the recipients tab tells no marks from no addresses" {
  expect screen_after("m6").contains("No file is marked")
  expect screen_after("/readme\r m6").contains("There's no address to write to.")
}

test "the key help has x and m, and still fits in 80 columns" {
  expect screen_after("?").contains("m switch between the list and mail headers")
  expect screen_after("3").ends_with("x skip / find m mail ? keys q print and quit")
  expect screen_after("m").contains("m list")
}

fn preferring_dana(keys: Str, skipped: Str = "") -> Text {
  atlas = samples.atlas_of(
    samples.example_maintainers,
    samples.example_paths,
    skipped,
    preferred: "dana@example.org",
  )
  type_into(atlas, keys).1.text()
}

fn rows_saying(word: Str, screen: Str) -> Text {
  screen.lines().filter(line => line.contains(word)).join("\n")
}

test "a preferred person's row says so, unless they're skipped" {
  away = preferring_dana("/scan.c\r 3jjj", skipped: "dana@example.org")
  expect rows_saying("skipped:", away).contains("Dana Ruiz") and not away.contains("preferred")
  expect rows_saying("Write to", away).trim() == "1 marked. Write to Bo Okafor"

  back = preferring_dana("/scan.c\r 3jjjx", skipped: "dana@example.org")
  expect rows_saying("preferred", back).contains("Dana Ruiz") and back.count("preferred") == 1
  expect rows_saying("Write to", back).trim() == "1 marked. Write to Dana Ruiz"
}

test "a preference holds as the marks and the skips change" {
  screen = preferring_dana("/ring.c\r {each("", "cu", "  ", "m", "3jjjxx", "3jjxx")}")
  expect rows_saying("Write to", screen).trim() == "1 marked. Write to Dana Ruiz"
}

type Side = Int where 1 <= it <= 130
type Choices = List<u8> where it.size <= 40

test "whatever keys are pressed, the report accounts for just the marked files" (
  columns: Side,
  choices: Choices,
) {
  atlas = samples.example()
  var browser = browser_with(atlas, "")
  var session = ui.Session.new((columns, 1 + columns / 6))
  _ = draw(edit browser, edit session)
  for choice in choices {
    events = session.active_events().filter(event => event is not :key(:char('q'), _))
    session.send_event(events[choice % events.size])
    _ = draw(edit browser, edit session)

    expect browser.rows.value.is_empty() == (browser.selected_row() is none)

    // Headers name no files, so this looks at the list that `m` would bring back.
    var listed = copy browser
    if listed.answer.form is :mail { listed.switch_form() }
    reported = listed.answer.lines
      .filter(line => line.tone is :plain and line != Line.blank())
      .map(line => line.text[4..])
    expect Set.of(reported.map(path => copy path)).keys().sorted()
      == browser.marks().files.map(file => atlas.tree.paths[file])
  }
}

table Move   | keys: Str {
  next       | "j"
  open       | "l"
  back       | "h"
  mark       | " "
  clear      | "c"
  undo       | "u"
  find       | "/net\r"
  to_folders | "1"
  to_people  | "3"
  skip       | "x"
  other_form | "m"
  to_unowned | "4"
  to_marked  | "5"
}

type Moves = List<Move> where it.size <= 30

test "whatever is marked, undone or skipped, the rows and details are up to date" (moves: Moves) {
  atlas = samples.example()
  var browser = browser_with(atlas, "README net/ipv4")
  var session = ui.Session.new((80, 12))
  var form = Form.list
  for move in moves {
    if move is :other_form { form = form.other() }
    selected = copy browser.selected_row()?.name
    session.send_keys(move.keys, uses_alt: false)
    _ = draw(edit browser, edit session)

    // Only the marked tab has rows to spare, for files that have just been unmarked.
    level = browser.level()
    current = browser.rows.value.filter(row => {
      level.place is not :marked or browser.marks().files.has(row.files[0])
    })

    marks = Marks(atlas.tree, browser.marks().files)
    expect browser.answer.value == Answer(browser.atlas.value, marks, form)
    expect current
      == places.search(browser.atlas.value, browser.marks().files, level.place, Query(level.search))
    if browser.selected_row() is some(row) {
      expect browser.details.value == details.describe(browser.atlas.value, row)
    }

    // Space acts on the selected row, so a change of marks mustn't move the selection.
    if move is :mark | :clear | :undo | :skip and selected is some(name) {
      expect browser.selected_row()?.name == name
    }
  }
}

test "a long path loses its start, and keeps its file's name" {
  atlas = samples.atlas_of("", "drivers/net/ethernet/a_long_vendor/a_long_chip/netdev.c")
  row = type_into(atlas, "4").1.text().lines()[3]
  expect row.contains("[ ] …") and row.contains("/a_long_chip/netdev.c ")
}

test "a path with a newline takes one line in the details and the recipients" {
  atlas = samples.atlas_of("A\nM: Ann <ann@x.org>\nF: *", `"a\nb.c"`)
  screen = type_into(atlas, " ").1.text()
  expect screen.contains("[x] a?b.c ") and screen.contains("│a?b.c ")
  expect type_into(atlas, " 6").1.text().contains("│  * a?b.c ")
}

test "every pane draws a path's control character as one question mark" {
  code = each(each(0..32), each(0x7f..0xa0), 0x2028, 0x2029)
  if code == '\t' { return }  // A tab becomes spaces.

  sections = "A\nM: Ann <ann@x>\nF: */*.c"
  paths = `"a%b/c%d.c"` + "\n" + `"a%b/e%f.h"`
  char = Char.of(u32(code)) else panic("each code is a character")
  escaped = "{char}".bytes.map(byte => "\\{byte.to_radix(8, 3)}").join("")
  odd = samples.atlas_of(sections, paths.replace("%", escaped))
  plain = samples.atlas_of(sections, paths.replace("%", "?"))
  for keys in ["", "l", "/c", "2l", "3ll", "4", " 5", " 6"] {
    expect type_into(odd, keys).1.text() == type_into(plain, keys).1.text()
  }
}
