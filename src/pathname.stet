// Works on the text of paths and links, without looking at what's there. Paths are relative to the
// icon folder, which is itself "".
import system

pub fn join(folder: Str, name: Str) -> Text {
  if folder == "" { name } else { "{folder}/{name}" }
}

pub fn parent(path: Str) -> Str { path[..path.find_last('/') else 0] }

pub fn last_part(path: Str) -> Str { path.cut_last('/').1 else path }

// For a path in a theme, this is the theme's name.
pub fn top_folder(path: Str) -> Str { path.cut('/').0 }

// The bytes that a link with this text takes up. A byte that isn't UTF-8 is longer in the text.
pub fn link_size(target: Str) -> Size { system.raw_name_bytes(target).size }

// The path that a link in `folder` names, where its text climbs some levels and then descends. It's
// none if that climbs out of the tree.
pub spec fn named_by(folder: [u8], text: [u8]) -> [u8]? {
  if text.starts_with("../") {
    if folder.is_empty() { none } else { named_by(above(folder), text[3..]) }
  } else if folder.is_empty() {
    text
  } else {
    folder + ['/'] + text
  }
}

pub spec fn above(path: [u8]) -> [u8] { path[..path.find_last('/') else 0] }

// No part of the path is "..", which holds for every path in a tree.
pub spec fn never_climbs(path: [u8]) -> Bool {
  every at in 0..=path.size {
    if at == 0 or path[at - 1] == '/' { not path[at..].starts_with("../") }
  }
}

// Returns the text that a link at `from` has to hold to lead to `to`.
pub fn relative_target(from: Str, to: Str) -> Text {
  claim if never_climbs(to) { named_by(above(from), result) == to.bytes }

  var folder = parent(from), climb = ""
  while folder != "" {
    // The text so far leads from the link's own folder up to `folder`.
    invariant climbs(above(from), climb, folder)

    if to.strip_prefix("{folder}/") is some(below) {
      proof descend(above(from), climb, folder, below)
      return climb + below
    }

    proof climb_again(above(from), climb, folder)
    climb.add("../")
    folder = parent(folder)
  }

  climb + to
}

// `climb` is nothing but ../ several times, and leads from `start` up to `end`.
spec fn climbs(start: [u8], climb: [u8], end: [u8]) -> Bool {
  if climb.is_empty() { return start == end }
  climb.starts_with("../") and not start.is_empty() and climbs(above(start), climb[3..], end)
}

proof fn climb_again(start: [u8], climb: [u8], end: [u8]) {
  require climbs(start, climb, end) and not end.is_empty()
  claim climbs(start, climb + "../".bytes, above(end))

  if not climb.is_empty() { climb_again(above(start), climb[3..], end) }
}

proof fn descend(start: [u8], climb: [u8], end: [u8], rest: [u8]) {
  require climbs(start, climb, end)
  claim named_by(start, climb + rest) == named_by(end, rest)

  if not climb.is_empty() { descend(above(start), climb[3..], end, rest) }
}
