// Decides what happens to each icon.
import ./catalog { IconId }
import ./linking { Obstacle }
import ./pruning
import ./removing { Hold }
import ./survey { Survey }
import ./pathname

// A stand-in answers a lookup that the removed icon used to. There's none if no lookup reached it.
pub type Fate =
  | removed(stand_in: IconId?)
  | linked(Hold, target: IconId)
  | stays(Hold, Obstacle)
  | kept(pattern: Text)

// The order matters: every lookup is right after each step, so the work can stop anywhere, but a
// removal may only be safe because of an earlier one.
pub data Plan { fates: List<Fate>, removals: List<IconId>, links: List<IconId> }

// Returns the icons that change, in order.
pub fn Plan.steps(self) -> List<IconId> { @removals + @links }

// A step as the disk sees it. A link replaces the file at `path`.
pub type Change = remove(path: Text) | link(path: Text, target: Text)

pub fn Change.path(self) -> Str {
  match self {
    :remove(path) | :link(path, _) => path
  }
}

pub fn Plan.changes(self, survey: Survey) -> List<Change> {
  // The removals come first, and then the links, each with a text that names its target.
  claim result.size == @removals.size + @links.size
  claim every at, id in @removals { result[at] is :remove(path) and path == survey.path(id) }
  claim every at, id in @links {
    result[@removals.size + at] is :link(path, text)
      and path == survey.path(id)
      and @fates[id] is :linked(_, target)
      and (not pathname.never_climbs(survey.path(target))
        or pathname.named_by(pathname.above(path), text) == survey.path(target).bytes)
  }

  removals: List<Change> = @removals.map(id => :remove(survey.path(id)))
  links: List<Change> = @links.map(id => {
    :linked(_, target) = @fates[id] else panic("a link's fate names its target")
    :link(survey.path(id), pathname.relative_target(survey.path(id), survey.path(target)))
  })

  removals + links
}

spec fn Fate.is_true(self, survey: Survey, removals: [IconId], id: IconId) -> Bool {
  match self {
    :removed(_) => removals.has(id)
    :linked(hold, target) =>
      hold.is_true(survey, removals, id) and linking.may_link(survey, removals, id, target)
    :stays(hold, obstacle) => not removals.has(id)
      and hold.is_true(survey, removals, id)
      and obstacle.is_true(survey, removals, id)
    :kept(pattern) => not removals.has(id) and survey.kept.get(survey.path(id)) == pattern
  }
}

pub fn make(survey: Survey) -> Plan {
  claim pruning.keeps_answers(survey.catalog.searches, survey.pictures, result.removals)
  claim removing.leaves_no_link_dangling(survey, result.removals)

  // No step touches a kept icon, or any that a kept link leads to or through.
  claim every id in result.steps() { not survey.is_kept(id) }
  claim every id in result.steps() {
    every link in survey.dependents[id] { link.id is some(own) and not survey.is_kept(own) }
  }

  // Each icon has a fate, whose reasons are true, and the links are just those that the fates name.
  claim result.fates.size == survey.catalog.icons.size
  claim every id: IconId {
    if result.fates.get(id) is some(fate) { fate.is_true(survey, result.removals, id) }
  }

  claim every id: IconId {
    result.links.has(id) == (result.fates.get(id) is some(:linked(_, _)))
  }

  // Every kept icon is said to be kept, so it's no surprise, and no other is.
  claim every id: IconId {
    if result.fates.get(id) is some(fate) { (fate is :kept(_)) == survey.is_kept(id) }
  }

  // A target stays as it is. It has the same picture as its links, so they change no lookup.
  claim every fate in result.fates {
    if fate is :linked(_, target) {
      result.fates.get(target) is some(:stays(_, :chosen_target) | :kept(_))
    }
  }

  ranking = ranked(survey)

  // Icons only go singly, since `apply` can't remove several at once and may be stopped at any
  // step.
  pruned = removing.remove_all(survey, ranking.map(id => [id]))
  groups = linking.Groups.new(survey, pruned, ranking)
  stand_ins = removing.find_stand_ins(survey, pruned)
  fates: List<Fate> = survey.ids().map(id => {
    if pruned.is_removed[id] { return :removed(stand_ins[id]) }
    if survey.kept.get(survey.path(id)) is some(pattern) { return :kept(pattern) }
    match groups.verdict(survey, pruned, id) {
      :link_to(target) => :linked(removing.hold(survey, pruned, id), target)
      :stay(obstacle) => :stays(removing.hold(survey, pruned, id), obstacle)
    }
  })

  links = ranking.filter(id => fates[id] is :linked(_, _))
  Plan { fates, removals: pruned.removals, links }
}

// The lowest is the first to be given up, where there's a choice.
data Worth { is_required: Bool, generality: Int, brevity: Int, plainness: Int, path: Text }
Worth is Ordered

// Puts the icons that others fall back on last: those in base themes, with short names, at scale 1.
pub fn ranked(survey: Survey) -> List<IconId> {
  claim every id: IconId { result.has(id) == (id < survey.catalog.icons.size) }

  config = survey.config
  depths = config.themes.keys().map(theme => config.lineage(theme).size)
  worths = survey.ids().map(id => {
    icon = survey.catalog.icons[id]
    Worth {
      is_required: not survey.is_optional(id),
      generality: -depths[icon.place.theme],
      brevity: -icon.path[pathname.parent(icon.path).size..].count("-"),
      plainness: -config.folders[icon.place.folder].scale,
      path: icon.path,
    }
  })

  var ids = survey.ids()
  ids.sort_with((a, b) => worths[a] < worths[b])
  ids
}
