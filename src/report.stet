// Words the results for the user, as lines of text.
import ./catalog { Catalog, Icon }

// Shows the answer to a catalog's only lookup, and what's behind it.
pub fn lookup(catalog: Catalog) -> List<Text> {
  var lines = List<Text>()
  for at, id in catalog.searches[0] {
    lines.push("{if at == 0 { "uses" } else { "then" }} {path_and_file(catalog.icons[id])}")
  }

  if lines.is_empty() { ["finds nothing"] } else { lines }
}

fn path_and_file(icon: Icon) -> Text {
  if icon.file == icon.path { icon.path } else { "{icon.path} -> {icon.file}" }
}
