import ./samples

fn report_on(atlas: Atlas, paths: Str) -> Text {
  printable(describe(atlas, shortlist.pick(atlas, samples.files(atlas, paths))))
}

expect report_on(samples.example(), "") == ""

test "each person has a reason for each file" {
  paths = "net/socket.c net/wireless/scan.c drivers/net/kestrel/ring.c"
  expect report_on(samples.example(), paths) == """
    Dana Ruiz <dana@example.org>
      reviews WIRELESS (F: net/wireless/)
      * net/wireless/scan.c
      reviews KESTREL ETHERNET (F: drivers/net/kestrel/)
      * drivers/net/kestrel/ring.c

    Ann Lindqvist <ann@example.org>
      maintains NETWORKING (F: net/)
      * net/socket.c

    * Nobody else on this list reviews this file.

    """
}

test "a file that two of them review has no star" {
  atlas = samples.atlas_of("A\nM: ann\nF: [as]\nB\nM: bo\nF: [bs]", "a\nb\ns")
  expect report_on(atlas, "a b s").starts_with("ann\n  maintains A (F: [as])\n  * a\n    s\n\nbo\n")
}

test "the narrower pattern's maintainer is picked, whichever section comes first" {
  (narrow, wide, path) = each(
    ("fs/*.c", "fs/**/*.c", "fs/a.c"),
    ("net/tcp.[ch]", "net/tcp.*", "net/tcp.c"),
    ("arch/arm/mach-omap*/io.c", "arch/arm/mach-*/io.c", "arch/arm/mach-omap2/io.c"),
    ("net/ipv4/", "net/ip*/**/*", "net/ipv4/tcp.c"),
  )
  first = "WIDE\nM: ann\nF: {wide}\n"
  second = "NARROW\nM: bo\nF: {narrow}\n"
  atlas = samples.atlas_of(each(first + second, second + first), path)
  expect report_on(atlas, path).starts_with("bo\n  maintains NARROW (F: {narrow})\n  * {path}\n\n*")
}

test "each unowned file has its cause" {
  expect report_on(samples.example(), "README drivers/block net/radio") == """
    Unowned
      claimed by no section
        README
        drivers/block/ramdisk.c
      FLOPPY DRIVER (F: drivers/block/floppy.[ch]) names nobody
        drivers/block/floppy.c
        drivers/block/floppy.h
      excluded from NETWORKING (X: net/radio/)
        net/radio/ax25.c

    """
}

test "a name or a path can't control the terminal or add a line" {
  atlas = samples.atlas_of("A\nM: ann\x1b[2J\nF: a/", `"a/b\nc"`)
  expect report_on(atlas, "a").starts_with("ann�[2J\n  maintains A (F: a/)\n  * a/b�c\n")
}
