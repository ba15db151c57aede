// Who is picked with --prefer, and who is named for being left off.
import ../main { Outcome, run }
import ../samples { dana_for_ring, example_list, legend, ring }

const scan = "net/wireless/scan.c"
const three_files = "a/x\nb/x\nc/x"
const dana = "Dana Ruiz <dana@example.org>"

// Whether all that standard error says is that this person was left off.
fn Outcome.only_warns_of(self, person: Str) -> Bool {
  @errors == ["whoreviews: warning: {person} is preferred, but isn't on the list"]
}

// Who is picked

test "a preferred reviewer is picked ahead of the maintainer" {
  options = "--print" + " --prefer DANA@example.org".repeat(each(1, 2))
  expect run(options, ring).printed_quietly() == dana_for_ring
}

test "the maintainer whom a preference passes over is still copied" {
  expect run("--print --mail --prefer DANA@example.org", ring).printed_quietly() == """
    To: Dana Ruiz <dana@example.org>
    Cc: Chen Wei <chen@example.org>,
        net@lists.example.org

    """
}

test "preferences can make the list longer, in whichever order they're given" {
  (first, second) = each(("bo", "chen"), ("chen", "bo"))
  options = "--print --prefer {first}@example.org --prefer {second}@example.org"
  expect run(options).printed_quietly() == """
    Ann Lindqvist <ann@example.org>
      maintains NETWORKING (F: net/)
      * net/ipv4/tcp.c
      * net/socket.c

    Chen Wei <chen@example.org>
      maintains KESTREL ETHERNET (F: drivers/net/kestrel/)
      * {ring}

    Bo Okafor <bo@example.org>
      maintains WIRELESS (F: net/wireless/)
      * net/wireless/scan.c

    Unowned
      FLOPPY DRIVER (F: drivers/block/floppy.[ch]) names nobody
        drivers/block/floppy.c

    {legend}
    """
}

test "preferring an address that's no person's gets one warning, and changes nothing" {
  again = each("", "--prefer zed@example.org --prefer NET@lists.example.org")
  outcome = run("--print --prefer zed@example.org --prefer net@lists.example.org {again}")
  expect outcome.printed() == example_list and outcome.errors.size == 2
  expect outcome.errors.join("\n").count(each("zed@example.org", "net@lists.example.org")) == 1
}

test "a preference gives no file to an outranked claim" {
  outcome = run("--print --prefer ann@example.org", ring)
  expect outcome.people() == ["Chen Wei <chen@example.org>"]
  expect outcome.only_warns_of("Ann Lindqvist <ann@example.org>")
}

// With skips

test "a preferred person who gets a file through skips isn't warned of" {
  skips = "--skip chen@example.org --skip dana@example.org"
  outcome = run("--print --prefer ann@example.org {skips}", ring)
  expect outcome.people() == ["Ann Lindqvist <ann@example.org>"] and outcome.errors == []
}

test "a skip beats a preference" {
  (first, second) = each(("--prefer", "--skip"), ("--skip", "--prefer"))
  outcome = run("--print {first} dana@example.org {second} dana@example.org", scan)
  expect outcome.people() == ["Bo Okafor <bo@example.org>"] and outcome.only_warns_of(dana)
}

test "a preference holds again once x ends the skip" {
  outcome = run("--prefer dana@example.org --skip dana@example.org", scan, keys: ["3jjjx", "q"])
  expect outcome.people() == [dana] and outcome.errors == []
}

// Who is left off

test "a preferred person is named if the keys take them off the list" {
  outcome = run("--prefer dana@example.org", ring, keys: [each("3jjjx", "c"), "q"])
  expect not outcome.printed().contains("Dana") and outcome.only_warns_of(dana)
}

test "a preferred person is named once, even if nothing has changed" {
  more = each("", "--mail", "--prefer DANA@example.org")
  outcome = run("--print --prefer dana@example.org {more}", changed: "")
  expect outcome.printed() == "" and outcome.only_warns_of(dana)
}

test "nobody is named after Ctrl-C" {
  outcome = run("--prefer dana@example.org", "net/socket.c\n", keys: ["\x03"])
  expect outcome.code == 130 and outcome.errors == []
}

test "a preferred person who'd be spare is named, even if they're in Cc" {
  sections = "A\nM: al@x\nR: bea@x\nF: a/\nB\nM: bea@x\nF: */"
  outcome = run("--print --mail --prefer al@x", three_files, sections, three_files)
  expect outcome.printed() == "To: bea@x\nCc: al@x\n" and outcome.only_warns_of("al@x")
}

test "a preferred reviewer who'd be spare isn't in either header" {
  sections = "A\nM: chen@x\nR: dana@x\nF: a/\nB\nM: chen@x\nF: */"
  outcome = run("--print --mail --prefer dana@x", three_files, sections, three_files)
  expect outcome.printed() == "To: chen@x\n" and outcome.only_warns_of("dana@x")
}

test "a preferred person's name can't add a line to standard error" {
  sections = "A\nM: A\rl <al@x>\nB\nM: bea@x\nF: */"
  outcome = run("--print --mail --prefer al@x", three_files, sections, three_files)
  expect outcome.printed() == "To: bea@x\n" and outcome.only_warns_of(`A\x0dl <al@x>`)
}
