// Finds the files that the configuration's `keep` patterns protect.
import glob
import ./tree as trees { Listing, Tree }

// By the real path of each kept file or link to one, the first pattern that keeps it.
pub type Kept = Map<Text, Text>

// These patterns keep no file, so they're probably mistyped.
pub data Unmatched { patterns: List<Text> }

// The tree's links have to have been checked.
pub fn find(tree: Tree, patterns: [Text]) -> Kept {
  if patterns.is_empty() { return Map() }

  // No pack can have what's named .git, or a link to that, so neither is kept.
  var listing = tree.listing()
  for _, edit entries in listing {
    entries.retain(entry => not (trees.is_git(entry) or trees.is_git(tree.source_of(entry))))
  }

  var kept = Map<Text, Text>(), unmatched = List<Text>()
  for pattern in patterns {
    files = files_in(tree, listing, matches(tree, listing, pattern))
    if files.is_empty() { unmatched.push(pattern) }
    for file in files {
      if not kept.has(file) { kept[file] = pattern }
    }
  }

  if not unmatched.is_empty() { fail Unmatched { patterns: unmatched } }
  kept
}

// Returns the real paths of the files, folders and links that the whole pattern matches.
fn matches(tree: Tree, listing: Listing, pattern: Str) -> List<Text> {
  var found: List<Text> = [""]
  for part in pattern.split('/') {
    // Only * is special to us, so the library's other two signs are escaped.
    wildcard = part.replace(`\`, `\\`).replace("?", `\?`)
    folders = Set.of(found.map(path => tree.source_of(path)))
    found.clear()
    for folder in folders {
      entries = listing.get(folder) else continue
      for entry in entries {
        if glob.matches_wildcard(wildcard, trees.last_part(entry)) { found.push(entry) }
      }
    }
  }

  found
}

// Returns the files among these paths, and all those below the folders among them.
fn files_in(tree: Tree, listing: Listing, take paths: List<Text>) -> List<Text> {
  var waiting = paths, files = List<Text>(), entered = Set<Text>()
  while waiting.pop() is some(path) {
    source = tree.source_of(path)
    if not tree.is_folder(source) {
      files.push(path)
    } else if not entered.has(source) and listing.get(source) is some(entries) {
      entered.add(source)  // A link may lead back to a folder above it.
      for entry in entries { waiting.push(entry) }
    }
  }

  files
}
