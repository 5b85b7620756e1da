// Says why each file meets its fate.
import ./catalog { IconId, Lookup }
import ./linking { Obstacle }
import ./packing { Pack }
import ./plan { Plan }
import ./pruning { Need }
import ./removing { Hold }
import ./survey { Survey }
import ./pathname

pub data NoSuchFile { path: Text }

pub fn describe(lookup: Lookup) -> Text {
  request = lookup.request
  without = if request.missing.is_empty() { "" } else { " without {request.missing.join(" or ")}" }
  "{lookup.name} in {request.theme} at {request.size}@{request.scale}x{without}"
}

// Explains the files that stay although they look redundant: those with a twin that they don't link
// to, and those that no lookup needs.
pub fn surprises(survey: Survey, plan: Plan) -> List<Text> {
  var ids = survey.ids().filter(id => match plan.fates[id] {
    :stays(:linked_from(_), _) => true
    :stays(_, :all_optional(_) | :has_dependent(_, _) | :too_small(_)) => true
    :stays(_, :already_a_link | :only_copy | :chosen_target) => false
    :removed(_) | :linked(_, _) | :kept(_) => false
  })

  ids.sort_by(id => survey.path(id))
  ids.flat_map(id => icon(survey, plan, id))
}

// `path` is relative to the icon folder, and may pass through linked folders.
pub fn file(survey: Survey, plan: Plan, path: Str) -> List<Text> {
  any_file(survey, path, id => icon(survey, plan, id))
}

// `survey` is of the copy with no links.
pub fn file_in_pack(survey: Survey, pack: Pack, path: Str) -> List<Text> {
  any_file(survey, path, id => icon_in_pack(survey, pack, id))
}

fn any_file(survey: Survey, path: Str, explain_icon: fn(IconId) -> List<Text>) -> List<Text> {
  (folder, name) = if path.cut_last('/') is (before, some(after)) {
    (before, after)
  } else {
    ("", path)
  }

  trail = survey.tree.follow(folder) catch _ { fail NoSuchFile { path } }
  real_path = pathname.join(trail.end, name)
  if not survey.tree.has(real_path) or survey.tree.is_folder(real_path) { fail NoSuchFile { path } }

  id = survey.catalog.icons.find_where(icon => icon.path == real_path)
    else return ["{real_path} is left alone.", "  {why_left_alone(survey, real_path)}"]
  explain_icon(u32(id))
}

fn why_left_alone(survey: Survey, path: Str) -> Text {
  if survey.tree.destination(path) is some(end) and survey.tree.is_folder(end) {
    "It's a link to a folder, and those are never changed."
  } else if survey.behind_links.get(path) is some(link) {
    "Lookups only try it through a link, {survey.path(link)}."
  } else {
    "No listed lookup tries it."
  }
}

fn icon(survey: Survey, plan: Plan, id: IconId) -> List<Text> {
  path = survey.path(id)
  match plan.fates[id] {
    :removed(stand_in) => gone(survey, path, stand_in)
    :linked(hold, target) => [
      "{path} becomes a link to {survey.path(target)}.",
      "  {why_held(survey, hold)}",
    ]
    :stays(hold, obstacle) => [
      "{path} stays.",
      "  {why_held(survey, hold)}",
      "  {why_not_linked(survey, obstacle)}",
    ]
    :kept(pattern) => kept(path, pattern)
  }
}

fn icon_in_pack(survey: Survey, pack: Pack, id: IconId) -> List<Text> {
  path = survey.path(id)
  match pack.fates[id] {
    :left_out(stand_in) => gone(survey, path, stand_in)
    :kept(pattern) => kept(path, pattern)
    :packed(need) => {
      sets = pack.sets.filter(set => set.members.has(id))
      ["{path} stays.", "  {why_held(survey, :needed(need))}"] + sets.map(
        set => "  If all of {set.name} in {set.theme} went, {outcome(survey, set.need)}."
      )
    }
  }
}

fn kept(path: Str, pattern: Str) -> List<Text> { ["{path} stays.", "  It's kept by {pattern}."] }

fn gone(survey: Survey, path: Str, stand_in: IconId?) -> List<Text> {
  reason = stand_in.map(id => "{survey.path(id)} stands in, with the same bytes.")
    else "Every lookup that tries it finds another file first."
  ["{path} goes.", "  {reason}"]
}

fn why_held(survey: Survey, hold: Hold) -> Text {
  match hold {
    :linked_from(link) => "No lookup needs it, but the link {link} would dangle without it."
    :needed(need) => "If it went, {outcome(survey, need)}."
  }
}

fn outcome(survey: Survey, need: Need) -> Text {
  found = need.fallback.map(id => "{survey.path(id)}, which is another picture") else "nothing"
  "{describe(survey.catalog.lookup(need.search))} would find {found}"
}

fn why_not_linked(survey: Survey, obstacle: Obstacle) -> Text {
  match obstacle {
    :already_a_link => "It's already a link."
    :only_copy => "Of the files that lookups try, no other that stays has the same bytes."
    :chosen_target => "It's the copy of this picture that the others may link to."
    :all_optional(twin) => "{survey.path(twin)} has the same bytes, but the copies that lookups try only stay in optional themes."
    :has_dependent(twin, link) =>
      "{survey.path(twin)} has the same bytes, but {link} links to this copy."
    :too_small(twin) =>
      "{survey.path(twin)} has the same bytes, but a link to it would be no smaller."
  }
}
