import ./samples

fn report_on(atlas: Atlas, paths: Str) -> Text {
  printable(describe(atlas, shortlist.pick(atlas, samples.files(atlas, paths))))
}

expect report_on(samples.example(), "") == ""

test "each person has a reason for each file" {
  paths = "net/socket.c net/wireless/scan.c drivers/net/kestrel/ring.c"
  expect report_on(samples.example(), paths) == """
    Dana Ruiz <dana@example.org>
      reviews WIRELESS (F: net/wireless/)
      * net/wireless/scan.c
      reviews KESTREL ETHERNET (F: drivers/net/kestrel/)
      * drivers/net/kestrel/ring.c

    Ann Lindqvist <ann@example.org>
      maintains NETWORKING (F: net/)
      * net/socket.c

    * Nobody else on this list reviews this file.

    """
}

test "a file that two of them review has no star" {
  atlas = samples.atlas_of("A\nM: ann\nF: [as]\nB\nM: bo\nF: [bs]", "a\nb\ns")
  expect report_on(atlas, "a b s").starts_with("ann\n  maintains A (F: [as])\n  * a\n    s\n\nbo\n")
}

test "each unowned file has its cause" {
  expect report_on(samples.example(), "README drivers/block net/radio") == """
    Unowned
      claimed by no section
        README
        drivers/block/ramdisk.c
      FLOPPY DRIVER (F: drivers/block/floppy.[ch]) names nobody
        drivers/block/floppy.c
        drivers/block/floppy.h
      excluded from NETWORKING (X: net/radio/)
        net/radio/ax25.c

    """
}

test "a name or a path can't control the terminal or add a line" {
  atlas = samples.atlas_of("A\nM: ann\x1b[2J\nF: a/", `"a/b\nc"`)
  expect report_on(atlas, "a").starts_with("ann�[2J\n  maintains A (F: a/)\n  * a/b�c\n")
}
