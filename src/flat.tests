import ./fixtures { flat_world, three_themes, tree_of, world_of }

fn copies(lines: [Text]) -> List<Text> {
  find_sources(tree_of(lines)).map((path, source) => "{path} from {source}").sorted()
}

fn problem(lines: [Text]) -> Text {
  world = world_of(three_themes(), lines)
  _ = flat_world(world) catch catalog.Unusable(e) { return e.problems.join("\n") }
  "none"
}

test "a link to a file or a folder is replaced by a copy of what it leads to" {
  expect copies(["a/pen", "a/nib -> pen", "b -> a", "c/d -> ../b"]) == [
    "a from a",
    "a/nib from a/pen",
    "a/pen from a/pen",
    "b from a",
    "b/nib from a/pen",
    "b/pen from a/pen",
    "c from c",
    "c/d from a",
    "c/d/nib from a/pen",
    "c/d/pen from a/pen",
  ]
}

test "nothing named .git is copied, even under a link's name" {
  expect copies([".git/HEAD", "a/.git", "b/.git -> ../a"]) == ["a from a", "b from b"]
  expect problem([".git = a", "history -> .git"])
    == "the link history can't be copied, since it leads to a .git file"
  expect problem([".git/HEAD = a", "history -> .git"])
    == "the link history can't be copied, since it leads to a .git folder"
}

test "a folder link whose copy would never end is named" {
  endless = "the link a/b/up can't be copied, since its copy would never end"
  expect problem([each("a/b/up -> .", "a/b/up -> ..", "a/b/up -> ../..")]) == endless
  expect problem(["a/b/up -> ../../c", "c/down -> ../a"]) == endless
  expect problem(["a/b/up -> ../../a-b", "a-b/down -> ../a/bb", "a/bb/pen = a"]) == "none"
}

test "a pipe is named" {
  var tree = tree_of(["a/pen", "alias -> a/pipe"])
  tree.put("a/pipe", :special)
  expect find_sources(tree) fails catalog.Unusable { problems }
    and problems == ["a/pipe can't be copied, since it isn't a regular file"]
}

test "what a plan refuses is refused, though a copy would have no such link" {
  expect problem(["contrast/16/brush.png = a", "light/16 -> ../contrast/16"])
    == "the link light/16 points into an optional theme"
  expect problem(["light/16/brush.png -> gone.png"]) == "the link light/16/brush.png dangles"
}

test "the survey has an icon for each path that a lookup tries, with its full size" {
  world = world_of(three_themes(), [
    "art.png = a",
    "light/16/brush.png -> ../../art.png",
    "light/32 -> 16",
  ])
  survey = flat_world(world).survey
  expect survey.ids().map(id => "{survey.path(id)} {survey.size(id)} {survey.pictures[id]}")
    == ["light/16/brush.png 100 0", "light/32/brush.png 100 0"]
}
