// One version of the icon folder, as the paint program sees it.
import ./config { Config }
import ./pruning { Picture }
import ./search { Place }
import ./tree { Tree }
import ./pathname

// A file that hasn't been read is only known to be the same as itself.
pub type Content = picture(Picture) | unread(file: Text)

pub type Snapshot {
  tree: read Tree,
  pictures: read Map<Text, Picture>,  // by the path of a regular file
  real_folders: List<List<Text?>>,    // by theme and folder
}

pub fn Snapshot.new(config: Config, tree: Tree, pictures: Map<Text, Picture>) -> Snapshot {
  real_folders = config.themes.keys()
    .map(theme => config.folders.map(folder => { tree.destination("{theme}/{folder.path}") }))

  Snapshot { tree, pictures, real_folders }
}

// Returns what the program finds in one place, if that theme is installed.
pub fn Snapshot.open(self, config: Config, forms: [Text], place: Place) -> Content? {
  real_folder = try @real_folders[place.theme][place.folder]
  for extension in config.extensions {
    name = "{forms[place.name]}.{extension}"
    var file = pathname.join(real_folder, name)
    node = @tree.node(file) else continue
    if node is :link(_) {
      // The whole path is followed, since the links in its folders count toward the system's limit.
      theme = config.themes.entry_list()[place.theme].key
      file = @tree.destination("{theme}/{config.folders[place.folder].path}/{name}") else continue
    }

    return if @pictures.get(file) is some(picture) { :picture(picture) } else { :unread(file) }
  }

  none
}

// What the program shows for a name, if it tries these places and these themes aren't installed.
// Themes go by their positions in the configuration.
pub spec fn Snapshot.shown(
  self,
  config: Config,
  forms: [Text],
  route: [Place],
  missing: [Size],
) -> Content? {
  place = route.first_where(place => {
    @open(config, forms, place) is not none and not missing.has(place.theme)
  }) else return none

  @open(config, forms, place)
}

// What each place holds for one name, by the name's form, the theme and the folder.
pub type Contents = List<List<List<Content?>>>

pub spec fn held(contents: Contents, place: Place) -> Content? {
  try (try (try contents.get(place.name)).get(place.theme)).get(place.folder)
}

pub fn Snapshot.open_all(self, config: Config, forms: [Text]) -> Contents {
  claim every place: Place {
    if search.is_place(config, forms.size, place) {
      held(result, place) == @open(config, forms, place)
    }
  }

  List.filled_by(forms.size, name => {
    List.filled_by(config.themes.size, theme => {
      List.filled_by(config.folders.size, folder => {
        @open(config, forms, Place { name, theme, folder })
      })
    })
  })
}
