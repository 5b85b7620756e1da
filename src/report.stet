// Words the results for the user, as lines of text.
import ./audit
import ./catalog { Catalog, Icon, IconId }
import ./explain
import ./packing { Pack }
import ./plan { Plan }
import ./pruning { Picture }
import ./survey { Survey }
import ./pathname

// Shows the answer to a catalog's only lookup, and what's behind it.
pub fn lookup(catalog: Catalog) -> List<Text> {
  var lines = List<Text>()
  for at, id in catalog.searches[0] {
    lines.push("{if at == 0 { "uses" } else { "then" }} {path_and_file(catalog.icons[id])}")
  }

  if lines.is_empty() { ["finds nothing"] } else { lines }
}

fn path_and_file(icon: Icon) -> Text {
  if icon.file == icon.path { icon.path } else { "{icon.path} -> {icon.file}" }
}

// `lost` has the pictures that the plan leaves no copy of.
pub fn preview(survey: Survey, plan: Plan, lost: Set<Picture>) -> List<Text> {
  section("Changes:", steps(survey, plan, lost))
    + section("Surprising survivors:", explain.surprises(survey, plan))
    + left_alone(survey)
    + section(
      "Needed but left empty, so add a file if git has to keep them:",
      emptied(survey, plan),
    )
}

fn left_alone(survey: Survey) -> List<Text> {
  section("Left alone, since no listed lookup tries them:", untried(survey))
}

fn section(title: Str, lines: [Text]) -> List<Text> {
  if lines.is_empty() { return [] }
  [copy title] + lines.map(line => "  {line}") + [""]
}

fn steps(survey: Survey, plan: Plan, lost: Set<Picture>) -> List<Text> {
  plan.steps().map(id => {
    is_last_copy = not survey.is_link(id) and lost.has(survey.pictures[id])
    match plan.fates[id] {
      :removed(some(stand_in)) => "remove {survey.path(id)}: {survey.path(stand_in)} stands in"
      :removed(none) if is_last_copy =>
        "remove {survey.path(id)}: no lookup reaches it, and NO COPY of its picture stays"
      :removed(none) => "remove {survey.path(id)}: no lookup reaches it"
      :linked(_, target) => "link   {survey.path(id)} to {survey.path(target)}"
      :stays(_, _) | :kept(_) => panic("a step changes its icon")
    }
  })
}

// Returns the files that look like icons, and may be missing from the configuration. They're in the
// themes, or in a folder that a link leads to from there.
fn untried(survey: Survey) -> List<Text> {
  config = survey.config
  tried = Set.of(survey.catalog.icons.map(icon => icon.path))
  survey.tree.files_in(survey.tree.listing(), config.themes.keys())
    .filter(path => {
      config.extensions.any(extension => path.ends_with(".{extension}"))
        and not tried.has(path)
        and not survey.behind_links.has(path)
    })
    .sorted()
}

// Git drops an empty folder, so a link to or through one would dangle in the next checkout, and a
// theme would be missing.
fn emptied(survey: Survey, plan: Plan) -> List<Text> {
  after = audit.rehearse(survey.tree, plan.changes(survey))
  var needed = Set.of(survey.config.themes.keys()), filled = Set<Text>()
  for (path, node) in after.entries() {
    if node is :folder { continue }
    if node is :link(_) {
      trail = after.follow(path) catch _ { panic("the plan has passed the audit") }
      needed.extend(trail.visited.filter(passed => after.is_folder(passed)))
    }

    for at, byte in path.bytes {
      if byte == '/' { filled.add(path[..at]) }
    }
  }

  needed.difference(filled).keys().sorted()
}

fn bytes_saved(survey: Survey, plan: Plan, id: IconId) -> Int {
  match plan.fates[id] {
    :removed(_) => survey.size(id)
    :linked(_, target) => survey.size(id)
      - pathname.link_size(pathname.relative_target(survey.path(id), survey.path(target)))
    :stays(_, _) | :kept(_) => 0
  }
}

fn count_lookups(survey: Survey) -> Text {
  lookups = survey.catalog.searches.size
  unanswered = survey.catalog.searches.count(search => search.is_empty())
  "Checked {lookups.with_noun("lookup")}, of which {unanswered.with_commas()} found nothing."
}

fn describe_saving(survey: Survey, saved: Int) -> Text {
  total = survey.ids().sum(id => survey.size(id))
  percent = if total == 0 { 0 } else { saved * 100 / total }
  "saving {saved.with_commas()} of {total.with_noun("byte")} ({percent}%)"
}

pub fn totals(survey: Survey, plan: Plan, is_done: Bool) -> List<Text> {
  checked = count_lookups(survey)
  if plan.steps().is_empty() { return [checked, "There's nothing to slim."] }

  linked = plan.links.size.with_commas()
  icons = "{plan.removals.size.with_commas()} of {plan.fates.size.with_noun("icon")}"
  saving = describe_saving(survey, plan.steps().sum(id => bytes_saved(survey, plan, id)))
  [
    "{checked} No answer changes.",
    if is_done {
      "Removed {icons} and linked {linked}, {saving}."
    } else {
      "Would remove {icons} and link {linked}, {saving}."
    },
  ]
}

// `survey` is of the copy with no links.
pub fn of_pack(survey: Survey, pack: Pack, is_done: Bool) -> List<Text> {
  left_out = pack.left_out.sorted_by(id => survey.path(id)).map(id => match pack.fates[id] {
    :left_out(some(stand_in)) => "{survey.path(id)}: {survey.path(stand_in)} stands in"
    :left_out(none) => "{survey.path(id)}: no lookup reaches it"
    :packed(_) | :kept(_) => panic("an icon that's left out has that fate")
  })

  packed = pack.fates.count(fate => fate is :packed(_) | :kept(_))
  icons = "{packed.with_commas()} of {pack.fates.size.with_noun("icon")}"
  saving = describe_saving(survey, pack.left_out.sum(id => survey.size(id)))
  section("Left out:", left_out) + left_alone(survey) + [
    "{count_lookups(survey)} No answer changes.",
    "{if is_done { "Packed" } else { "Would pack" }} {icons}, {saving}.",
  ]
}
