fn tree_of(paths: Str) -> Tree { Tree.new(parse_paths(paths.replace(" ", "\n"))) }

fn Tree.names(self, files: [FileId]) -> Text { files.map(file => @paths[file]).join(" ") }

expect parse_paths("\u{feff}./a//b\r\n\n  \n.\nmy file.c") == ["a/b", "my file.c"]

test "a path that git quoted is the same as one that it didn't" {
  expect parse_paths(`"caf\303\251/a\tb\"\\"`) == ["café/a\tb\"\\"]
  expect parse_paths(`"\377"`) == parse_paths([255])
}

test "a line that isn't quoted properly is taken as it stands" {
  line = each(`"`, `"a`, `"a\"`, `"\9"`, `"\777"`, `"\xyz"`)
  expect parse_paths(line) == [line]
}

test "names that aren't UTF-8 stay different files" {
  expect Tree.new(parse_paths([254, '\n', 255])).paths.size == 2
}

test "repeats and folders aren't files" {
  expect tree_of("net net/ b net.c net/a b").paths == ["b", "net.c", "net/a"]
}

test "a path finds its file or its folder, and not a longer name" {
  tree = tree_of("net.c net.cc net/a net/b/c network")
  expect tree.names(tree.files_at("net.c")) == "net.c"
  expect tree.names(tree.files_at("net")) == "net/a net/b/c"
  expect tree.files_at(each("ne", "zoo")).is_empty()
}

test "a folder's files are split by child" {
  tree = tree_of("top net/a.c net/a/x net/a/y/z net/b")
  children = tree.by_child("net/", tree.starting_with("net/"))
  expect children.map(((name, files)) => "{name} {files.size}") == ["a.c 1", "a/ 2", "b 1"]
}

test "what files have in common is whole names" {
  tree = tree_of("a/b/cé a/b/cè/d z")
  expect tree.common_path(tree.files_at("a")) == "a/b/"
  expect tree.common_path(tree.files_at("a/b/cè")) == "a/b/cè/d"
  expect tree.common_path(tree.starting_with("")) == ""
}

table Piece | text: Str {
  a         | "a"
  dot       | "."
  dash      | "-"
  slash     | "/"
  line      | "\n"
}

test "every path that was listed can be found" (pieces: List<Piece>) {
  paths = parse_paths(pieces.map(piece => piece.text).join(""))
  tree = Tree.new(paths)
  for path in paths {
    expected = tree.paths.filter(other => other == path or other.starts_with("{path}/"))
    expect not expected.is_empty() and tree.names(tree.files_at(path)) == expected.join(" ")
  }
}
