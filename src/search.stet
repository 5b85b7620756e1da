// The order in which the paint program looks for an icon. Nothing here depends on which files
// exist.
import ./config { Config, Fallback, Measure }

// One place to look. `name` is a position in `names_tried`, and the others are positions in the
// configuration's themes and folders.
pub data Place { name: Size, theme: Size, folder: Size }

pub spec fn is_place(config: Config, name_count: Int, place: Place) -> Bool {
  place.name < name_count
    and place.theme < config.themes.size
    and place.folder < config.folders.size
}

// Returns the name and then its shorter forms, as in edit-copy-all, edit-copy and edit.
pub fn names_tried(config: Config, name: Str) -> List<Text> {
  var names: List<Text> = [name]
  if not config.order.has(:name) { return names }
  for at, byte in reverse name.bytes {
    if byte == '-' and at > 0 { names.push(name[..at]) }
  }

  names
}

pub fn themes_tried(config: Config, theme: Str) -> List<Text> {
  if config.order.has(:theme) { config.lineage(theme) } else { [theme] }
}

// Returns the folders in the order they're tried, grouped into steps. The first step has the exact
// size and then the scalable icons. Each later one has the folders of one nearby size and scale.
fn size_steps(config: Config, size: Measure, scale: Measure) -> List<List<Size>> {
  claim every step in result {
    every folder in step { folder < config.folders.size }
  }

  var exact = List<Size>(), scalable = List<Size>(), nearby = Map<Rank, List<Size>>()
  for index, folder in config.folders {
    invariant every _, step in nearby {
      every earlier in step { earlier < index }
    }

    invariant exact.all(earlier => earlier < index) and scalable.all(earlier => earlier < index)

    if folder.size is some(folder_size) {
      if folder_size == size and folder.scale == scale {
        exact.push(index)
      } else if nearby_rank(config, size, scale, folder_size, folder.scale) is some(rank) {
        nearby.get_or_insert(rank, []).push(index)
      }
    } else {
      scalable.push(index)
    }
  }

  var steps: List<List<Size>> = [exact + scalable]
  for entry in nearby.entry_list().sorted_by(entry => entry.key) { steps.push(entry.value) }

  steps
}

// The lowest is tried first. Two folders only tie if they have the same size and scale.
data Rank { is_on_wrong_side: Bool, distance: Int, is_smaller: Bool, is_rescaled: Bool, scale: Int }
Rank is Ordered

// Sizes are compared in screen pixels, so 32 is a perfect stand-in for 16 at scale 2. Returns none
// if the program doesn't try that folder at all.
fn nearby_rank(
  config: Config,
  size: Measure,
  scale: Measure,
  folder_size: Measure,
  folder_scale: Measure,
) -> Rank? {
  excess = folder_size * folder_scale - size * scale
  if not config.order.has(:size) { return none }
  if config.max_distance is some(limit) and excess.abs() > limit { return none }
  Rank {
    is_on_wrong_side: match config.nearby {
      :closest => false
      :larger => excess < 0
      :smaller => excess > 0
    },
    distance: excess.abs(),
    is_smaller: excess < 0,
    is_rescaled: folder_scale != scale,
    scale: folder_scale,
  }
}

// How many times the search has fallen back in each way.
data Progress { size: Size, name: Size, theme: Size }

// The search runs like an odometer whose fastest wheel is the first in `order`.
fn Progress.sort_key(self, order: [Fallback]) -> List<Int> {
  order.reversed().map(fallback => match fallback {
    :size => Int(@size)
    :name => Int(@name)
    :theme => Int(@theme)
  })
}

// Returns every place that's tried, in order, for a name that has `name_count` forms.
pub fn route(
  config: Config,
  theme: Str,
  size: Measure,
  scale: Measure,
  name_count: Size,
) -> List<Place> {
  claim every place in result { is_place(config, name_count, place) }

  all_themes = config.themes.keys()
  steps = size_steps(config, size, scale)
  var places = List<(Progress, Place)>()
  for theme_step, tried in themes_tried(config, theme) {
    theme_index = all_themes.find(tried) else panic("ancestors are themes")
    for name in 0..name_count {
      for size_step, folders in steps {
        progress = Progress { size: size_step, name, theme: theme_step }
        for folder in folders {
          places.push((progress, Place { name, theme: theme_index, folder }))
        }
      }
    }
  }

  places.sort_by(((progress, _)) => progress.sort_key(config.order))
  places.map(((_, place)) => place)
}
