// Decides what happens to each icon.
import ./catalog { IconId }
import ./linking { Obstacle, Twin, Verdict }
import ./pruning { Need, Picture, Pruning }
import ./survey { Dependent, Survey }
import ./tree

// Why an icon can't be removed.
pub type Hold = needed(Need) | linked_from(path: Text)

// A stand-in answers a lookup that the removed icon used to. There's none if no lookup reached it.
pub type Fate = removed(stand_in: IconId?) | linked(Hold, target: IconId) | kept(Hold, Obstacle)

// The order matters: every lookup is right after each step, so the work can stop anywhere, but a
// removal may only be safe because of an earlier one.
pub data Plan { fates: List<Fate>, removals: List<IconId>, links: List<IconId> }

// Returns the icons that change, in order.
pub fn Plan.steps(self) -> List<IconId> { @removals + @links }

// A step as the disk sees it. A link replaces the file at `path`.
pub type Change = remove(path: Text) | link(path: Text, target: Text)

pub fn Plan.changes(self, survey: Survey) -> List<Change> {
  claim result.size == @removals.size + @links.size
  claim every at, id in @removals { result[at] is :remove(path) and path == survey.path(id) }

  removals: List<Change> = @removals.map(id => :remove(survey.path(id)))
  links: List<Change> = @links.map(id => {
    :linked(_, target) = @fates[id] else panic("a link's fate names its target")
    :link(survey.path(id), tree.relative_target(survey.path(id), survey.path(target)))
  })

  removals + links
}

// An icon is only removed after every link that leads to it or through it.
spec fn leaves_no_link_dangling(survey: Survey, removals: [IconId]) -> Bool {
  every at, id in removals {
    survey.dependents.get(id) is some(links)
      and every link in links { is_gone(link, removals[..at]) }
  }
}

spec fn is_gone(link: Dependent, removals: [IconId]) -> Bool {
  link.id is some(id) and removals.has(id)
}

spec fn Hold.is_true(self, survey: Survey, removals: [IconId], id: IconId) -> Bool {
  match self {
    :needed(need) => need.is_true(survey.catalog.searches, survey.pictures, removals, id)
    :linked_from(path) => stays_linked_from(survey, removals, id, path)
  }
}

spec fn stays_linked_from(survey: Survey, removals: [IconId], id: IconId, path: Str) -> Bool {
  survey.dependents.get(id) is some(links)
    and any link in links { link.path == path and not is_gone(link, removals) }
}

pub fn make(survey: Survey) -> Plan {
  claim pruning.keeps_answers(survey.catalog.searches, survey.pictures, result.removals)
  claim leaves_no_link_dangling(survey, result.removals)

  ranking = ranked(survey)
  pruned = remove_all(survey, ranking)

  // A link has the same bytes as the file that it replaces, so it changes no lookup.
  verdicts = link_verdicts(survey, pruned, ranking)
  stand_ins = find_stand_ins(survey, pruned)
  fates: List<Fate> = survey.ids().map(id => match verdicts.get(id) {
    none => :removed(stand_ins[id])
    some(:link_to(target)) => :linked(hold(survey, pruned, id), target)
    some(:keep(obstacle)) => :kept(hold(survey, pruned, id), obstacle)
  })

  links = ranking.filter(id => fates[id] is :linked(_, _))
  Plan { fates, removals: pruned.removals, links }
}

// Returns a verdict for each icon that hasn't been removed.
fn link_verdicts(survey: Survey, pruned: Pruning, ranking: [IconId]) -> Map<IconId, Verdict> {
  var verdicts = Map<IconId, Verdict>(), groups = Map<Picture, List<Twin>>()
  for _, id in reverse ranking {
    if pruned.is_removed[id] { continue }
    if survey.is_link(id) {
      verdicts[id] = :keep(:already_a_link)
      continue
    }

    groups.get_or_insert(survey.pictures[id], []).push(Twin {
      id,
      path: survey.path(id),
      size: survey.size(id),
      is_optional: survey.is_optional(id),
      dependent: dependent(survey, pruned, id)?.path,
    })
  }

  for _, twins in groups {
    target = linking.choose_target(twins)
    for at, twin in twins { verdicts[twin.id] = linking.verdict(twins, target, at) }
  }

  verdicts
}

// The lowest is the first to be given up, where there's a choice.
data Worth { is_required: Bool, generality: Int, brevity: Int, plainness: Int, path: Text }
Worth is Ordered

// Puts the icons that others fall back on last: those in base themes, with short names, at scale 1.
fn ranked(survey: Survey) -> List<IconId> {
  config = survey.config
  depths = config.themes.keys().map(theme => config.lineage(theme).size)
  worths = survey.ids().map(id => {
    icon = survey.catalog.icons[id]
    Worth {
      is_required: not survey.is_optional(id),
      generality: -depths[icon.place.theme],
      brevity: -icon.path[tree.parent(icon.path).size..].count("-"),
      plainness: -config.folders[icon.place.folder].scale,
      path: icon.path,
    }
  })

  var ids = survey.ids()
  ids.sort_with((a, b) => worths[a] < worths[b])
  ids
}

// Returns a link that depends on the icon and hasn't been removed.
fn dependent(survey: Survey, pruned: Pruning, id: IconId) -> Dependent? {
  claim (result is none) == every link in survey.dependents[id] { is_gone(link, pruned.removals) }
  claim if result is some(link) { stays_linked_from(survey, pruned.removals, id, link.path) }

  survey.dependents[id].first_where(link => not (link.id is some(own) and pruned.is_removed[own]))
}

// Removes icons until no more can go. The next is always the first in `ranked` that can go, so a
// run that picks up after an interruption reaches the same end.
fn remove_all(survey: Survey, ranked: [IconId]) -> Pruning {
  claim result.searches == survey.catalog.searches and result.pictures == survey.pictures
  claim leaves_no_link_dangling(survey, result.removals)

  var pruned = Pruning.new(survey.catalog.searches, survey.pictures)
  var untried = Heap.of(List.filled_by(ranked.size, rank => rank), (a, b) => a < b)
  var waiting_for = List.filled(ranked.size, List<Int>())
  while untried.pop((a, b) => a < b) is some(rank) {
    id = ranked[rank]
    if dependent(survey, pruned, id) is some(link) {
      if link.id is some(blocker) { waiting_for[blocker].push(rank) }
    } else if pruned.remove_unless_needed(id) is some(need) {
      // It may only be needed to hide that fallback, which may yet go itself.
      if need.fallback is some(blocker) { waiting_for[blocker].push(rank) }
    } else {
      for freed in waiting_for[id] { untried.push(freed, (a, b) => a < b) }
    }
  }

  pruned
}

// Returns, for each icon, what now answers a lookup that it used to, directly or through a link.
fn find_stand_ins(survey: Survey, pruned: Pruning) -> List<IconId?> {
  var direct: List<IconId?> = List.filled(survey.pictures.size, none)
  for index, search in reverse pruned.searches {
    if search.first() is some(id) { direct[id] = pruned.answer(index) }
  }

  List.filled_by(direct.size, id => {
    direct[id] else survey.dependents[id].filter_map(link => direct[try link.id]).first()
  })
}

// This is worked out afresh, so that it describes the tree as the plan leaves it.
fn hold(survey: Survey, pruned: Pruning, id: IconId) -> Hold {
  proved require pruned.searches == survey.catalog.searches and pruned.pictures == survey.pictures
  claim result.is_true(survey, pruned.removals, id)

  if pruned.need(id) is some(need) { return :needed(need) }
  link = dependent(survey, pruned, id) else panic("an icon that nothing holds has been removed")
  :linked_from(link.path)
}
