// Lists the lookups, and for each one the existing files that it would try, in order.
import ./config { Config, Measure }
import ./search { Place }
import ./tree { Tree }
import ./pathname

// A position in `Catalog.icons`. There are millions of these in a large catalog, so it's small.
pub type IconId = u32

// A file or a link that some lookup tries.
pub data Icon {
  path: Text,
  file: Text,    // the file that holds its bytes, which is `path` unless that's a link
  place: Place,  // where it was first found
}

// A lookup without its name. `missing` has the optional themes that aren't installed.
pub data Request { theme: Text, size: Measure, scale: Measure, missing: List<Text> = [] }

pub data Lookup { name: Text, request: Request }

// `searches` has one entry for each name with each request.
pub data Catalog {
  names: List<Text>,
  requests: List<Request>,
  icons: List<Icon>,
  searches: List<List<IconId>>,
  linked_folders: Map<Text, List<Text>>,  // by a real folder, the searched paths that link to it
}

// Why it's not known what the lookups give. Each problem is a sentence for the user.
pub data Unusable { problems: List<Text> }

pub fn Catalog.lookup(self, search: Size) -> Lookup {
  Lookup { name: @names[search / @requests.size], request: @requests[search % @requests.size] }
}

// Returns the other paths by which lookups reach an icon's folder, such as a dark/16 that's a link.
pub fn Catalog.linked_folders_of(self, id: IconId) -> List<Text> {
  @linked_folders.get(pathname.parent(@icons[id].path)) else []
}

// Builds the catalog of every listed combination.
pub fn listed(config: Config, tree: Tree) -> Catalog {
  var requests = List<Request>()
  for theme, _ in config.themes {
    for missing in absences(config, theme) {
      for size in config.sizes {
        for scale in config.scales { requests.push(Request { theme, size, scale, missing }) }
      }
    }
  }

  build(config, tree, config.names.map(name => "{name}"), requests)
}

// Returns the sets of optional themes whose absence has to be checked, the empty one first.
//
// Not every subset is needed. If an answer changes in some installation, the old and the new answer
// come from at most two themes, and it changes too when those are the only optional ones installed.
fn absences(config: Config, theme: Str) -> List<List<Text>> {
  // Without the theme itself, the search is its parent's, which is listed too, unless it has
  // several.
  tried = search.themes_tried(config, theme)
  joins_parents = tried.size > 1 and config.themes[theme].parents.size > 1
  optional = tried.filter(name => config.is_optional(name) and (name != theme or joins_parents))
  var sets = Set<List<Text>>()
  sets.add([])
  for first in optional {
    for second in optional {
      sets.add(optional.filter(name => name != first and name != second))
    }
  }

  sets.add(optional)
  sets.keys().sorted_by(missing => missing.size)
}

pub fn build(config: Config, tree: Tree, names: [Text], requests: [Request]) -> Catalog {
  check_usable(config, tree)
  themes = config.themes.keys()
  most_forms = names.map(name => search.names_tried(config, name).size).max() else 0
  routes = requests.map(request => {
    search.route(config, request.theme, request.size, request.scale, most_forms)
      .filter(place => not request.missing.has(themes[place.theme]))
  })

  var finder = Finder.new(config, tree, routes), searches = List<List<IconId>>()
  for name in names {
    // Every request tries the same few places, so each place is only examined once for a name.
    forms = search.names_tried(config, name)
    found = finder.find_all(config, tree, forms)
    for route in routes {
      var tried = List<IconId>()
      for place in route {
        if place.name < forms.size { tried.extend(found[place.name][place.theme][place.folder]) }
      }

      searches.push(tried)
    }
  }

  linked_folders = finder.linked_folders(config)
  Catalog { names, requests, icons: take finder.icons, searches, linked_folders }
}

pub fn check_usable(config: Config, tree: Tree) {
  // A misspelled theme would otherwise go unchecked, and a linked one could hide an optional theme.
  var problems = config.themes.keys()
    .filter(theme => not tree.is_folder(theme))
    .map(theme => "the theme {theme} needs a folder of its own, even if that's empty")
  for link in tree.bad_links(config) {
    problems.push("the link {link.path} {link.fault.description}")
  }

  // After a link to the top of the icon folder, the rest of a folder's path can name any theme.
  if problems.is_empty() {
    for theme, _ in config.themes {
      for folder in config.folders {
        path = "{theme}/{folder.path}"
        if tree.link_fault(config, path) is some(:enters_optional) {
          problems.push("the folder {path} points into an optional theme")
        }
      }
    }
  }

  if not problems.is_empty() { fail Unusable { problems } }
}

// Numbers the icons as it finds them.
type Finder {
  // By theme and folder, the real path of each one that exists and is on some route.
  real_folders: List<List<Text?>>,
  ids: Map<Text, IconId> = Map(),
  icons: List<Icon> = [],
}

fn Finder.new(config: Config, tree: Tree, routes: [List<Place>]) -> Finder {
  searched = Set.of(routes.flat_map(route => route.map(place => (place.theme, place.folder))))
  themes = config.themes.keys()
  Finder {
    real_folders: List.filled_by(themes.size, theme => {
      List.filled_by(config.folders.size, folder => {
        if not searched.has((theme, folder)) { return none }

        // Every link has been checked, so this only fails if the theme has no such folder.
        trail = tree.follow("{themes[theme]}/{config.folders[folder].path}") catch _ { return none }
        some(trail.end)
      })
    }),
  }
}

fn Finder.linked_folders(self, config: Config) -> Map<Text, List<Text>> {
  var linked = Map<Text, List<Text>>()
  for at, theme in config.themes.keys() {
    for index, folder in config.folders {
      path = "{theme}/{folder.path}"
      if @real_folders[at][index] is some(real) and real != path {
        linked.get_or_insert(real, []).push(path)
      }
    }
  }

  linked
}

// Returns the icons in each place, by its name, theme and folder.
fn Finder.find_all(
  edit self,
  config: Config,
  tree: Tree,
  forms: [Text],
) -> List<List<List<List<IconId>>>> {
  List.filled_by(forms.size, name => {
    List.filled_by(config.themes.size, theme => {
      List.filled_by(config.folders.size, folder => {
        @find(config, tree, forms[name], Place { name, theme, folder })
      })
    })
  })
}

fn Finder.find(edit self, config: Config, tree: Tree, name: Str, place: Place) -> List<IconId> {
  folder = @real_folders[place.theme][place.folder] else return []
  var found = List<IconId>()
  for extension in config.extensions {
    path = pathname.join(folder, "{name}.{extension}")
    if not tree.has(path) { continue }
    if not @ids.has(path) {
      @ids[path] = u32(@icons.size)
      @icons.push(Icon { path, file: file_behind(tree, path), place })
    }

    found.push(@ids.get(path) else panic("it has just been numbered"))
  }

  found
}

fn file_behind(tree: Tree, path: Str) -> Text {
  file = tree.resolve(path)
  if tree.node(file) is not some(:file(_)) {
    fail Unusable { problems: ["{path} is named like an icon, but isn't a regular file"] }
  }

  file
}
