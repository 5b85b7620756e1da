// Decides what happens to each icon.
import ./catalog { IconId }
import ./linking { Obstacle, Twin, Verdict }
import ./pruning { Need, Picture, Pruning }
import ./survey { Survey }
import ./tree

// Why an icon can't be removed.
pub type Hold = needed(Need) | linked_from(path: Text)

// A stand-in answers a lookup that the removed icon used to. There's none if no lookup reached it.
pub type Fate = removed(stand_in: IconId?) | linked(Hold, target: IconId) | kept(Hold, Obstacle)

// `steps` has the icons that change. The order matters: every lookup is right after each step, so
// the work can stop anywhere, but a removal may only be safe because of an earlier one.
pub data Plan { fates: List<Fate>, steps: List<IconId> }

// A step as the disk sees it. A link replaces the file at `path`.
pub type Change = remove(path: Text) | link(path: Text, target: Text)

pub fn Plan.changes(self, survey: Survey) -> List<Change> {
  @steps.map(id => match @fates[id] {
    :removed(_) => :remove(survey.path(id))
    :linked(_, target) =>
      :link(survey.path(id), tree.relative_target(survey.path(id), survey.path(target)))
    :kept(_, _) => panic("a step changes its icon")
  })
}

pub fn make(survey: Survey) -> Plan {
  ranking = ranked(survey)
  var remover = Remover.new(survey)
  removals = remover.remove_all(ranking)

  // A link has the same bytes as the file that it replaces, so it changes no lookup.
  verdicts = link_verdicts(survey, remover, ranking)
  stand_ins = remover.stand_ins()
  fates: List<Fate> = survey.ids().map(id => match verdicts.get(id) {
    none => :removed(stand_ins[id])
    some(:link_to(target)) => :linked(remover.hold(id), target)
    some(:keep(obstacle)) => :kept(remover.hold(id), obstacle)
  })

  links = ranking.filter(id => fates[id] is :linked(_, _))
  Plan { fates, steps: removals + links }
}

// Returns a verdict for each icon that hasn't been removed.
fn link_verdicts(survey: Survey, remover: Remover, ranking: [IconId]) -> Map<IconId, Verdict> {
  var verdicts = Map<IconId, Verdict>(), groups = Map<Picture, List<Twin>>()
  for _, id in reverse ranking {
    if remover.pruning.is_removed[id] { continue }
    if survey.is_link(id) {
      verdicts[id] = :keep(:already_a_link)
      continue
    }

    groups.get_or_insert(survey.pictures[id], []).push(Twin {
      id,
      path: survey.path(id),
      size: survey.size(id),
      is_optional: survey.is_optional(id),
      dependent: remover.dependent(id),
    })
  }

  for _, twins in groups {
    target = linking.choose_target(twins)
    for at, twin in twins { verdicts[twin.id] = linking.verdict(twins, target, at) }
  }

  verdicts
}

// The lowest is the first to be given up, where there's a choice.
data Worth { is_required: Bool, generality: Int, brevity: Int, plainness: Int, path: Text }
Worth is Ordered

// Puts the icons that others fall back on last: those in base themes, with short names, at scale 1.
fn ranked(survey: Survey) -> List<IconId> {
  config = survey.config
  depths = config.themes.keys().map(theme => config.lineage(theme).size)
  worths = survey.ids().map(id => {
    icon = survey.catalog.icons[id]
    Worth {
      is_required: not survey.is_optional(id),
      generality: -depths[icon.place.theme],
      brevity: -icon.path[tree.parent(icon.path).size..].count("-"),
      plainness: -config.folders[icon.place.folder].scale,
      path: icon.path,
    }
  })

  var ids = survey.ids()
  ids.sort_with((a, b) => worths[a] < worths[b])
  ids
}

type Remover {
  pruning: Pruning,
  ids: Map<Text, IconId>,
  dependents: List<List<Text>>,  // for each icon, the links that lead to it or through it
}

fn Remover.new(survey: Survey) -> Remover {
  ids = Map.of(survey.ids(), id => (copy survey.path(id), id))
  var dependents = List.filled(ids.size, List<Text>())
  for link in survey.tree.links() {
    trail = survey.tree.follow(link) catch _ { panic("a survey has no bad links") }
    for path in trail.visited {
      if path != link and ids.get(path) is some(id) { dependents[id].push(link) }
    }
  }

  Remover { pruning: Pruning.new(survey.catalog.searches, survey.pictures), ids, dependents }
}

// Returns a link that depends on the icon and hasn't been removed.
fn Remover.dependent(self, id: IconId) -> Text? {
  @dependents[id].first_where(
    link => not (@ids.get(link) is some(own) and @pruning.is_removed[own])
  )
}

// Removes icons until no more can go, and returns them in order. The next is always the first in
// `ranked` that can go, so a run that picks up after an interruption reaches the same end.
fn Remover.remove_all(edit self, ranked: [IconId]) -> List<IconId> {
  var removed = List<IconId>()
  var untried = Heap.of(List.filled_by(ranked.size, rank => rank), (a, b) => a < b)
  var waiting_for = List.filled(ranked.size, List<Int>())
  while untried.pop((a, b) => a < b) is some(rank) {
    id = ranked[rank]
    if @dependent(id) is some(link) {
      if @ids.get(link) is some(blocker) { waiting_for[blocker].push(rank) }
    } else if @pruning.remove_unless_needed(id) is some(need) {
      // It may only be needed to hide that fallback, which may yet go itself.
      if need.fallback is some(blocker) { waiting_for[blocker].push(rank) }
    } else {
      removed.push(id)
      for freed in waiting_for[id] { untried.push(freed, (a, b) => a < b) }
    }
  }

  removed
}

// Returns, for each icon, what now answers a lookup that it used to, directly or through a link.
fn Remover.stand_ins(self) -> List<IconId?> {
  var direct: List<IconId?> = List.filled(@ids.size, none)
  for index, search in reverse @pruning.searches {
    if search.first() is some(id) { direct[id] = @pruning.answer(index) }
  }

  List.filled_by(direct.size, id => {
    direct[id] else @dependents[id].filter_map(link => direct[try @ids.get(link)]).first()
  })
}

// This is worked out afresh, so that it describes the tree as the plan leaves it.
fn Remover.hold(self, id: IconId) -> Hold {
  if @pruning.need(id) is some(need) { return :needed(need) }
  :linked_from(@dependent(id) else panic("an icon that nothing holds has been removed"))
}
