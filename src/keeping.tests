import ./fixtures { tree_of }

fn kept(patterns: [Text], lines: [Text]) -> List<Text> {
  find(tree_of(lines), patterns).keys().sorted()
}

test "a star stands for any run of characters in one name, even an empty one" {
  lines: List<Text> = ["a/app.png", "a/app-é.png", "a/app/x.png", "a/my-app.png", "b/.png", "c.png"]
  expect kept(["*/app*.png"], lines) == ["a/app-é.png", "a/app.png"]
  expect kept(["b/*"], lines) == ["b/.png"]
  expect kept([each("*.png", "**.png")], lines) == ["c.png"]
}

test "nothing else is special" {
  name = each("?", "[a]", `{a,b}`, `\a`, `\`, `\?`, "!b", "A")
  expect kept([name], ["a", "b", name]) == [copy name]
  expect kept([`a\*`], ["a*", `a\b`]) == [`a\b`]
}

test "a folder keeps all that's below it, and nothing beside it" {
  expect kept(["*/512"], ["a/512/pen", "a/512/apps/pen", "a/5120/pen", "b/c/512/pen"])
    == ["a/512/apps/pen", "a/512/pen"]
}

test "links to folders are followed, in the pattern and below it, even round in a circle" {
  lines: List<Text> = ["a/pen", "a/nib", "b -> a", "c/d -> ../b", "e/up -> ..", "logo"]
  expect kept(["b/pen"], lines) == ["a/pen"]
  expect kept([each("b", "c", "c/*/*")], lines) == ["a/nib", "a/pen"]
  expect kept(["e"], lines) == ["a/nib", "a/pen", "logo"]
  expect kept(["e/up/".repeat(3) + "l*"], lines) == ["logo"]
}

test "a link to a file is kept, and not the file that it leads to" {
  expect kept([each("b", "b/nib")], ["a/pen", "b/nib -> ../a/pen"]) == ["b/nib"]
}

test "a file goes by the first pattern that keeps it, and the later ones aren't mistakes" {
  expect find(tree_of(["a/pen", "a/nib", "b -> a"]), ["b/pen", "a", "a/pen", "a"])
    == Map.of_pairs([("a/pen", "b/pen"), ("a/nib", "a")])
}

test "nothing named .git is kept, and nor is a link to it" {
  lines: List<Text> = ["a/.git", "a/.gitignore", "a/history -> .git", "a/b/.git -> ../.gitignore"]
  expect kept([each("a", "a/*")], lines) == ["a/.gitignore"]
}

test "every pattern that keeps no file is named" {
  var tree = tree_of(["a/pen", "b/.git -> ../a", ".git/HEAD", "c/d -> ../empty", "c/up -> ."])
  tree.put("empty", :folder)
  typo = each("", ".", "/a", "a/", "./a", "a/../a", "a//pen", "pen", "a/pen/*", "empty", "c", "b")
  expect find(tree, [typo, "a", ".git"]) fails Unmatched { patterns }
    and patterns == [copy typo, ".git"]
}
