// Chooses the icons that a plan removes or a pack leaves out, in an order that keeps every answer
// and leaves no link dangling.
import ./catalog { IconId }
import ./pruning { Need, Pruning }
import ./survey { Dependent, Survey }

// Why an icon that isn't kept can't be removed.
pub type Hold = needed(Need) | linked_from(path: Text)

// An icon is only removed after every link that leads to it or through it.
pub spec fn leaves_no_link_dangling(survey: Survey, removals: [IconId]) -> Bool {
  every at, id in removals {
    survey.dependents.get(id) is some(links)
      and every link in links { is_gone(link, removals[..at]) }
  }
}

pub spec fn is_gone(link: Dependent, removals: [IconId]) -> Bool {
  link.id is some(id) and removals.has(id)
}

pub spec fn Hold.is_true(self, survey: Survey, removals: [IconId], id: IconId) -> Bool {
  match self {
    :needed(need) => need.is_true(survey.catalog.searches, survey.pictures, removals, [id])
    :linked_from(path) => stays_linked_from(survey, removals, id, path)
  }
}

pub spec fn stays_linked_from(survey: Survey, removals: [IconId], id: IconId, path: Str) -> Bool {
  survey.dependents.get(id) is some(links)
    and any link in links { link.path == path and not is_gone(link, removals) }
}

// Returns a link that depends on the icon and hasn't been removed.
pub fn dependent(survey: Survey, pruned: Pruning, id: IconId) -> Dependent? {
  claim (result is none) == every link in survey.dependents[id] { is_gone(link, pruned.removals) }
  claim if result is some(link) { stays_linked_from(survey, pruned.removals, id, link.path) }

  survey.dependents[id].first_where(link => not (link.id is some(own) and pruned.is_removed[own]))
}

// Removes groups of icons until no more can go. A group goes whole or not at all, and never if it
// has a kept icon. The next is always the first in `groups` that can go, so a run that picks up
// after an interruption reaches the same end.
pub fn remove_all(survey: Survey, groups: [List<IconId>]) -> Pruning {
  claim result.searches == survey.catalog.searches and result.pictures == survey.pictures
  claim leaves_no_link_dangling(survey, result.removals)
  claim every id in result.removals { not survey.is_kept(id) }

  // Any Pruning has the right answers at its end. If icons go singly, it has them at each step too.
  claim if every group in groups { group.size == 1 } {
    pruning.keeps_answers(result.searches, result.pictures, result.removals)
  }

  // Both hold positions in `groups`. A group that's held back is only tried again once the icon
  // that held it has gone.
  var queue = Heap.of(List.filled_by(groups.size, turn => turn), (a, b) => a < b)
  var waiting_for = List.filled(survey.pictures.size, List<Int>())
  var pruned = Pruning.new(survey.catalog.searches, survey.pictures)
  while queue.pop((a, b) => a < b) is some(turn) {
    group = groups[turn].filter(id => not pruned.is_removed[id])
    if group.any(id => survey.is_kept(id)) { continue }
    if group.filter_map(id => dependent(survey, pruned, id)).first() is some(link) {
      if link.id is some(blocker) { waiting_for[blocker].push(turn) }
    } else if pruned.remove_unless_needed(group) is some(need) {
      // It may only be needed to hide that fallback, which may yet go itself.
      if need.fallback is some(blocker) { waiting_for[blocker].push(turn) }
    } else {
      for id in group {
        for freed in waiting_for[id] { queue.push(freed, (a, b) => a < b) }
      }
    }
  }

  pruned
}

// Returns, for each icon, what now answers a lookup that it used to, directly or through a link.
pub fn find_stand_ins(survey: Survey, pruned: Pruning) -> List<IconId?> {
  direct = pruned.stand_ins()
  List.filled_by(direct.size, id => {
    direct[id] else survey.dependents[id].filter_map(link => direct[try link.id]).first()
  })
}

// This is worked out afresh, so that it describes the tree as the plan leaves it.
pub fn hold(survey: Survey, pruned: Pruning, id: IconId) -> Hold {
  proved require pruned.searches == survey.catalog.searches and pruned.pictures == survey.pictures
  claim result.is_true(survey, pruned.removals, id)

  if pruned.need([id]) is some(need) { return :needed(need) }
  link = dependent(survey, pruned, id) else panic("an icon that nothing holds has been removed")
  :linked_from(link.path)
}
