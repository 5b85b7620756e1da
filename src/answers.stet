// Compares what the paint program shows in two versions of the icon folder. It uses neither the
// catalog's lookups nor its short list of installations, so a slip in those can't hide from it.
import ./catalog { Lookup, Request }
import ./config { Config, Measure }
import ./installations
import ./search { Place }
import ./snapshot { Snapshot }

pub data ChangedAnswer { lookup: Lookup }

// The snapshots have to share a numbering of pictures.
pub fn compare(config: Config, before: Snapshot, after: Snapshot) {
  // Every listed name, theme, size and scale gives the same answer in every installation.
  claim if succeeds {
    every name in config.names {
      always_agree(config, before, after, search.names_tried(config, name))
    }
  }

  var by_form_count = Map<Size, List<Search>>()
  for name in config.names {
    invariant every count, all in by_form_count { are_all_searches(all, config, count) }

    forms = search.names_tried(config, name)
    if not by_form_count.has(forms.size) {
      by_form_count[forms.size] = searches(config, forms.size)
    }

    compare_name(config, before, after, name, forms, by_form_count[forms.size])
  }
}

spec fn always_agree(config: Config, before: Snapshot, after: Snapshot, forms: List<Text>) -> Bool {
  every theme, _ in config.themes {
    every size in config.sizes {
      every scale in config.scales {
        if search.route(config, theme, size, scale, forms.size) returns route {
          agree(config, before, after, forms, route)
        }
      }
    }
  }
}

// The route gives the same answer in both snapshots, whichever optional themes are installed.
spec fn agree(
  config: Config,
  before: Snapshot,
  after: Snapshot,
  forms: [Text],
  route: [Place],
) -> Bool {
  every missing: List<Size> {
    if every other in missing { may_be_missing(config, other) } {
      before.shown(config, forms, route, missing) == after.shown(config, forms, route, missing)
    }
  }
}

// Any optional theme may be missing, even the one that's asked for.
spec fn may_be_missing(config: Config, theme: Int) -> Bool {
  config.themes.entry_list().get(theme) is some(entry) and entry.value.optional
}

// The places that are tried for a theme, size and scale.
data Search { theme: Text, size: Measure, scale: Measure, route: List<Place> }

spec fn Search.is_right_for(self, config: Config, form_count: Int) -> Bool {
  every place in @route { search.is_place(config, form_count, place) }
}

fn optional_positions(config: Config) -> List<Size> {
  claim every theme: Size { result.has(theme) == may_be_missing(config, theme) }

  var positions = List<Size>()
  for at, theme in config.themes.entry_list() {
    if theme.value.optional { positions.push(at) }
  }

  positions
}

spec fn are_all_searches(all: [Search], config: Config, form_count: Size) -> Bool {
  (every each in all { each.is_right_for(config, form_count) })
    and every theme, _ in config.themes {
      every size in config.sizes {
        every scale in config.scales {
          if search.route(config, theme, size, scale, form_count) returns route {
            any each in all { each.theme == theme and each.route == route }
          }
        }
      }
    }
}

fn searches(config: Config, form_count: Size) -> List<Search> {
  claim are_all_searches(result, config, form_count)

  var all = List<Search>()
  for theme, _ in config.themes {
    for size in config.sizes {
      for scale in config.scales {
        route = search.route(config, theme, size, scale, form_count)
        all.push(Search { theme, size, scale, route })
      }
    }
  }

  all
}

fn compare_name(
  config: Config,
  before: Snapshot,
  after: Snapshot,
  name: Str,
  forms: [Text],
  all: [Search],
) {
  proved require are_all_searches(all, config, forms.size)
  claim succeeds == every each in all { agree(config, before, after, forms, each.route) }
  claim if succeeds { always_agree(config, before, after, forms) }

  (was, now) = (before.open_all(config, forms), after.open_all(config, forms))
  optional = optional_positions(config)
  for each in all {
    if installations.difference(each.route, was, now, [], optional) is some(absent) {
      missing = absent.map(theme => config.themes.keys()[theme])
      request = Request { theme: each.theme, size: each.size, scale: each.scale, missing }
      fail ChangedAnswer { lookup: Lookup { name, request } }
    }
  }
}
