// Looks for a set of missing themes with which one lookup would give another answer.
import ./search { Place }
import ./snapshot { Content, Contents, held }

spec fn first_hit(route: [Place], contents: Contents, missing: [Size]) -> Place? {
  route.first_where(place => held(contents, place) is not none and not missing.has(place.theme))
}

spec fn answer(route: [Place], contents: Contents, missing: [Size]) -> Content? {
  held(contents, try first_hit(route, contents, missing))
}

data Hit { theme: Size, content: Content }

fn find(route: [Place], contents: Contents, missing: [Size]) -> Hit? {
  claim (result is none) == (first_hit(route, contents, missing) is none)
  claim if result is some(hit) {
    first_hit(route, contents, missing)?.theme == hit.theme
      and answer(route, contents, missing) == hit.content
  }

  for place in route {
    if contents[place.name][place.theme][place.folder] is some(content)
        and not missing.has(place.theme) {
      return Hit { theme: place.theme, content }
    }
  }

  none
}

// `gone` has all of `missing`, and otherwise only themes in `undecided`.
spec fn is_between(missing: [Size], gone: [Size], undecided: [Size]) -> Bool {
  (every theme in missing { gone.has(theme) })
    and every theme in gone { missing.has(theme) or undecided.has(theme) }
}

// Returns an installation in which the route gives another answer, as its missing themes. Those
// are all of `missing`, and any of `undecided`.
//
// Only a theme that gives one of the two answers can make a difference by being absent. So with n
// optional themes, this tries about n * n installations at most, and not every one.
pub fn difference(
  route: [Place],
  before: Contents,
  after: Contents,
  missing: [Size],
  undecided: [Size],
) -> List<Size>? {
  claim if result is some(gone) {
    is_between(missing, gone, undecided)
      and answer(route, before, gone) != answer(route, after, gone)
  }

  claim if result is none {
    every gone: List<Size> {
      if is_between(missing, gone, undecided) {
        answer(route, before, gone) == answer(route, after, gone)
      }
    }
  }

  was = find(route, before, missing)
  now = find(route, after, missing)
  if was?.content != now?.content { return copy missing }
  theme = try undecided.first_where(theme => was?.theme == theme or now?.theme == theme)
  rest = undecided.filter(other => other != theme)
  difference(route, before, after, missing + [theme], rest)
    else difference(route, before, after, missing, rest)
}
