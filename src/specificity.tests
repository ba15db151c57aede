// These tests set the measure beside what the patterns really match.
import ./pattern { parsed }

fn measure(text: Str) -> Specificity { parsed(text).specificity }

test "a pattern outranks a wider one" {
  (narrow, wide) = each(
    ("fs/*.c", "fs/**/*.c"),
    ("net/tcp.[ch]", "net/tcp.*"),
    ("arch/arm/mach-omap*/io.c", "arch/arm/mach-*/io.c"),
    ("net/ipv4/", "net/ip*/**/*"),
    ("net/ipv4/**/*.[ch]", "net/ipv4/"),
    ("net/tcp.[ch]", "net/tcp.[chS]"),
    ("net/tcp.[[:lower:]]", "net/tcp.[!0-9]"),
    ("net/[t]cp*", "net/t?p*"),
    ("net/tcp*", "net/*tcp*"),
    ("fs/**/Makefile", "**/fs/**/Makefile"),
  )
  expect measure(narrow) > measure(wide)
}

test "how a pattern is written doesn't matter" {
  expect measure(each("net/**", "net/***", "net/**/", "net/**/**/?*", "[n]et/")) == measure("net/")
  expect measure("net/**/*/a?*") == measure("net/*/**/a*?")
  expect measure(".") == measure("**")
}

test "where neither is wider, a fixed depth and then the name nearer the file decide, or they tie" {
  expect measure("net/*/*.c") > measure("net/**/*/tcp*")
  expect measure("*/net/tun.c") > measure("drivers/*/tun.c")
  expect measure("net/tc*") == measure("net/*.c")
}

// Every way to join from one to `most` of the parts.
fn joinings(parts: Str, most: Size, separator: Str) -> List<Text> {
  singles = parts.words().map(part => copy part)
  var all = copy singles, longest = copy singles
  for _ in 1..most {
    longest = longest.flat_map(start => singles.map(part => "{start}{separator}{part}"))
    all.extend(longest)
  }

  all
}

// The paths have to be long and varied enough to show what any one pattern has that another lacks.
fn expect_narrower_first(texts: [Text], paths: [Text]) {
  patterns = texts.map(text => parsed(text))
  matched = patterns.map(pattern => {
    paths.chunks(64).map(chunk => {
      var bits: u64 = 0
      for path in chunk {
        bits = (bits <<% 1) | if pattern.matches(path) { 1 } else { 0 }
      }

      bits
    })
  })

  var nested = 0
  for narrow, some_files in matched {
    for wide, more_files in matched {
      if not is_part_of(some_files, more_files) { continue }
      if patterns[narrow].specificity <= patterns[wide].specificity {
        panic("{texts[narrow]} doesn't outrank {texts[wide]}")
      }

      nested += 1
    }
  }

  expect nested > texts.size
}

fn is_part_of(part: [u64], whole: [u64]) -> Bool {
  for at, bits in part {
    if (bits & ~whole[at]) != 0 { return false }
  }

  part != whole
}

// The `[d]` makes every one of these a wildcard pattern, so that none also stands for a folder.
test "in a small world of names, the narrower pattern always ranks first" {
  names = joinings("a b * ? [ab] [!a]", 4, "").filter(name => not name.contains("**"))
  expect_narrower_first(
    names.map(name => "[d]/{name}"),
    joinings("a b z", 6, "").map(name => "d/{name}"),
  )
}

// A plain path is only here as a folder. That it ranks first for a file is in pattern.tests.
test "in a small world of paths, the narrower pattern always ranks first" {
  texts = joinings("a a* [ab] * **", 3, "/")
  expect_narrower_first(
    texts.filter(text => text.contains("*") or text.contains("[")) + texts.map(text => "{text}/"),
    joinings("a b az z", 5, "/"),
  )
}
