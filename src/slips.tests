import ./maintainers

fn warnings(text: Str) -> List<(Int, Text)> {
  source = Tree(tree.parse_paths("a/x\napp/[id]/x\napp/i/x"))
  maintainers.parse(text).suspects.filter_map(suspect => {
    (suspect.number, (try suspect.slip.late_warning(source)).unquoted())
  })
}

fn warning_for(line: Str) -> Text { warnings("A\nF: a/\n{line}").map(one => one.1).join("; ") }

test warning_for {
  "f: doc/"       => "this line is read as a title (if it is a tag, write its letter as a capital)"
  "R: bindings"   => "this line is read as one person, bindings, who has no address"
  "M: A <none>"   => `this line is read as one person, "A <none>", who has no address`
  "M: b@x <a@x>"  => `this line is read as one person, "a@x", though it has several addresses`
  "M: <a@x> b@x"  => `this line is read as one person, "a@x", though it has several addresses`
  "M: a@x, b@x"   => `this line is read as one person, "a@x", though it has several addresses`
  "M: a@x <A@X>"  => ""
  "X: a/ # old"   => `this line is read as one pattern, "a/ # old", which matches no file`
  "F: app/[id]/x" => `the brackets in "app/[id]" are read as a set (write [[] for a plain bracket)`
  "F: */[id]/x"   => ""
}

fn warned_lines(text: Str) -> List<Int> { warnings(text).map(one => one.0) }

test warned_lines {
  "m: is for mail\nA\nF: a/"          => []
  "A\nm: Ann <ann@x>\nF: a/"          => [2]
  "A\nF: a/\nf: b/\n\nB\nF: b/"       => [3]
  "A\nF: a/\nw: web\nfs: core\nF: b/" => []
}

test "a doubtful line between a title in lowercase and its tag doesn't take that title's place" {
  var found = maintainers.parse("A\nF: a/\nf: b/\n X: c/\nF:README")
  expect found.ignore("A") and found.suspects.map(suspect => suspect.number) == [3, 4, 5]
  expect found.ignore("f: b/") and found.suspects.map(suspect => suspect.number) == [4, 5]
}

test "ignoring a section doesn't hide a slip under the next title" {
  var found = maintainers.parse("A\nM: ann\nf: a/\n\nB\nm: bo@x")
  expect found.ignore("A") and found.suspects.map(suspect => suspect.number) == [6]
}
