import ./fixtures { chain, three_themes, tree_of }
import ./pathname

fn fault_of(link: Str, target: Str) -> LinkFault? {
  tree_of(["light/16/a.png", "contrast/16/a.png", "{link} -> {target}"])
    .link_fault(three_themes(), link)
}

test "follows links to files and to folders, and says what it passed" {
  tree = tree_of(["light/32/a.png", "light/32/b.png -> ./a.png", "dark/16 -> ../light/32/"])
  expect tree.follow("dark/16/b.png") == Trail {
    end: "light/32/a.png",
    visited: ["dark", "dark/16", "light", "light/32", "light/32/b.png", "light/32/a.png"],
  }

  // The parent of a linked folder is the one that it's really in.
  expect tree.follow("dark/16/..").end == "light"
}

test "finds links that dangle, loop or leave" {
  expect fault_of("dark/16/a.png", "../../light/16/a.png") is none
  expect fault_of("dark/16/a.png", "../../light/16/b.png") == :dangles
  expect fault_of("dark/16/a.png", "../../light/16/a.png/") == :dangles
  expect fault_of("dark/16/a.png", "a.png") == :loops
  expect fault_of("dark/16/a.png", "../../../light/16/a.png") == :leaves
  expect fault_of("dark/16/a.png", "/light/16/a.png") == :leaves
}

test "a link may only depend on an optional theme from inside it" {
  expect fault_of("dark/16/a.png", "../../contrast/16/a.png") == :enters_optional
  expect fault_of("dark/16/a.png", "../../contrast/../light/16/a.png") == :enters_optional
  expect fault_of("logo.png", "contrast/16/a.png") == :enters_optional
  expect fault_of("contrast/16/b.png", "a.png") is none
  expect fault_of("contrast/16/b.png", "../../light/16/a.png") is none
}

test "a chain of 40 links is the longest that the system follows" {
  tree = tree_of(chain("link", "end", 41) + ["end"])
  expect tree.bad_links(three_themes()) == [BadLink { path: "link", fault: :loops }]
}

test "a relative target is short, and leads to the file" {
  expect pathname.relative_target("light/16/a.png", "light/16/b.png") == "b.png"
  expect pathname.relative_target("light/16/a.png", "light/160/a.png") == "../160/a.png"

  from = each("x", "a/x", "a/b/x", "a/bb/x", "c/b/x")
  to = each("y", "a/y", "a/b/y", "a/b/c/y")
  expect tree_of([to, "{from} -> {pathname.relative_target(from, to)}"]).follow(from).end == to
}

test "what's named .git can be reached by a path, but is never given as part of the tree" {
  tree = tree_of(["a/pen", "a/.git", "a/history -> .git", ".git -> a", "b/.git -> gone"])
  expect tree.entries().map(((path, _)) => "{path}") == ["a", "a/pen", "a/history", "b"]
  expect tree.node(each(".git", "a/.git", "b/.git")) is none
  expect tree.files_in(tree.listing(), [""]) == ["a/pen"]
  expect tree.follow(".git/history").end == "a/.git"
  expect tree.links() == ["a/history", ".git"]
}
