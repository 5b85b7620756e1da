// Finds the files that the configuration's `keep` patterns protect.
import glob
import ./tree { Listing, Tree }
import ./pathname

// By the real path of each kept file or link to one, the first pattern that keeps it.
pub type Kept = Map<Text, Text>

// These patterns keep no file, so they're probably mistyped.
pub data Unmatched { patterns: List<Text> }

// The tree's links have to have been checked.
pub fn find(tree: Tree, patterns: [Text]) -> Kept {
  if patterns.is_empty() { return Map() }

  listing = tree.listing()
  var kept = Map<Text, Text>(), unmatched = List<Text>()
  for pattern in patterns {
    files = tree.files_in(listing, matches(tree, listing, pattern))
    if files.is_empty() { unmatched.push(pattern) }
    for file in files {
      if not kept.has(file) { kept[file] = pattern }
    }
  }

  if not unmatched.is_empty() { fail Unmatched { patterns: unmatched } }
  kept
}

// Returns the real paths of the files, folders and links that the whole pattern matches.
fn matches(tree: Tree, listing: Listing, pattern: Str) -> List<Text> {
  var found: List<Text> = [""]
  for part in pattern.split('/') {
    // Only * is special to us, so the library's other two signs are escaped.
    wildcard = part.replace(`\`, `\\`).replace("?", `\?`)
    folders = Set.of(found.map(path => tree.resolve(path)))
    found.clear()
    for folder in folders {
      entries = listing.get(folder) else continue
      for entry in entries {
        if glob.matches_wildcard(wildcard, pathname.last_part(entry)) { found.push(entry) }
      }
    }
  }

  found
}
