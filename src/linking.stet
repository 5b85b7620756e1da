// Decides which of the files that have to stay, and that have the same bytes, become links.
import ./catalog { IconId }
import ./pruning { Picture, Pruning }
import ./removing { is_gone, stays_linked_from }
import ./survey { Survey }
import ./pathname

pub data Twin {
  id: IconId,
  path: Text,
  size: Size,
  is_optional: Bool,
  is_kept: Bool,
  dependent: Text?,  // a link that already leads to it
}

// Why an icon that stays isn't turned into a link.
pub type Obstacle =
  | already_a_link
  | only_copy
  | chosen_target  // its twins link to it, as far as they can
  | all_optional(twin: IconId)
  | has_dependent(twin: IconId, link: Text)  // links to links aren't made, so none can loop
  | too_small(twin: IconId)

pub type Verdict = link_to(IconId) | stay(Obstacle)

// Returns the twin that stays a file for the others to link to. The best choices come first in
// `twins`, but one that's kept, or that links already lead to, has to stay a file anyway.
pub fn choose_target(twins: [Twin]) -> Size? {
  claim if result is some(at) { at < twins.size and not twins[at].is_optional }
  claim (result is none) == twins.all(twin => twin.is_optional)
  claim if twins.any(twin => twin.is_kept and not twin.is_optional) {
    result is some(at) and twins[at].is_kept
  }

  twins.find_where(twin => not twin.is_optional and twin.is_kept and twin.dependent is not none)
    else twins.find_where(twin => not twin.is_optional and twin.is_kept)
    else twins.find_where(twin => not twin.is_optional and twin.dependent is not none)
    else twins.find_where(twin => not twin.is_optional)
}

// `twin` is one of `twins`, and `target` is what `choose_target` gave for them.
pub fn verdict(twins: [Twin], target: Size?, twin: Twin) -> Verdict {
  another = twins.first_where(other => other.id != twin.id) else return :stay(:only_copy)
  chosen = twins[target else return :stay(:all_optional(another.id))]
  if chosen.id == twin.id { return :stay(:chosen_target) }
  if twin.dependent is some(link) { return :stay(:has_dependent(chosen.id, link)) }
  if pathname.link_size(pathname.relative_target(twin.path, chosen.path)) >= twin.size {
    return :stay(:too_small(chosen.id))
  }

  :link_to(chosen.id)
}

// The icon is a regular file, and isn't removed.
spec fn is_file_left(survey: Survey, removals: [IconId], id: Int) -> Bool {
  survey.catalog.icons.get(id) is some(icon)
    and icon.file == icon.path
    and not removals.any(gone => gone == id)
}

// They are two regular files with the same picture, and neither is removed.
spec fn are_twins(survey: Survey, removals: [IconId], id: Int, other: Int) -> Bool {
  id != other
    and is_file_left(survey, removals, id)
    and is_file_left(survey, removals, other)
    and survey.pictures.get(id) == survey.pictures.get(other)
}

// The target is a twin that's always installed, and no link that stays leads through the new one.
// It's a kept one, if there's such a twin.
pub spec fn may_link(survey: Survey, removals: [IconId], id: IconId, target: IconId) -> Bool {
  are_twins(survey, removals, id, target)
    and not survey.is_optional(target)
    and (survey.is_kept(target) or every other: IconId {
      if are_twins(survey, removals, id, other) and survey.is_kept(other) {
        survey.is_optional(other)
      }
    })
    and every link in survey.dependents[id] { is_gone(link, removals) }
}

// The sizes behind `too_small` are only tested.
pub spec fn Obstacle.is_true(self, survey: Survey, removals: [IconId], id: IconId) -> Bool {
  match self {
    :already_a_link => survey.catalog.icons.get(id) is some(icon) and icon.file != icon.path
    :only_copy => every other: IconId { not are_twins(survey, removals, id, other) }
    :chosen_target => is_file_left(survey, removals, id) and not survey.is_optional(id)
    :all_optional(twin) => are_twins(survey, removals, id, twin)
      and survey.is_optional(id)
      and every other: IconId {
        if are_twins(survey, removals, id, other) { survey.is_optional(other) }
      }
    :has_dependent(twin, link) =>
      are_twins(survey, removals, id, twin) and stays_linked_from(survey, removals, id, link)
    :too_small(twin) => are_twins(survey, removals, id, twin)
  }
}

spec fn Twin.is_true(self, survey: Survey, removals: [IconId]) -> Bool {
  is_file_left(survey, removals, @id)
    and @is_optional == survey.is_optional(@id)
    and @is_kept == survey.is_kept(@id)
    and match @dependent {
      some(link) => stays_linked_from(survey, removals, @id, link)
      none => every link in survey.dependents[@id] { is_gone(link, removals) }
    }
}

fn twin_of(survey: Survey, pruned: Pruning, id: IconId) -> Twin {
  claim result.id == id
  claim if is_file_left(survey, pruned.removals, id) { result.is_true(survey, pruned.removals) }

  Twin {
    id,
    path: survey.path(id),
    size: survey.size(id),
    is_optional: survey.is_optional(id),
    is_kept: survey.is_kept(id),
    dependent: removing.dependent(survey, pruned, id)?.path,
  }
}

// By picture, the files that aren't removed, best first, and the one that they link to.
pub type Groups { twins: Map<Picture, List<Twin>>, targets: Map<Picture, Size?> }

pub spec fn Groups.is_true(self, survey: Survey, removals: [IconId]) -> Bool {
  only_has_twins(@twins, survey, removals)
    and (every id: IconId { is_grouped(@twins, survey, removals, id) })
    and every picture, twins in @twins {
      @targets.has(picture) and @targets[picture] == choose_target(twins)
    }
}

spec fn only_has_twins(
  groups: Map<Picture, List<Twin>>,
  survey: Survey,
  removals: [IconId],
) -> Bool {
  every picture, twins in groups {
    every twin in twins {
      twin.is_true(survey, removals) and survey.pictures[twin.id] == picture
    }
  }
}

spec fn is_grouped(
  groups: Map<Picture, List<Twin>>,
  survey: Survey,
  removals: [IconId],
  id: IconId,
) -> Bool {
  if is_file_left(survey, removals, id) {
    groups.get(survey.pictures[id]) is some(twins) and any twin in twins { twin.id == id }
  } else {
    true
  }
}

pub fn Groups.new(survey: Survey, pruned: Pruning, ranking: [IconId]) -> Groups {
  proved require every id: IconId { ranking.has(id) == (id < survey.catalog.icons.size) }
  claim result.is_true(survey, pruned.removals)

  var groups = Map<Picture, List<Twin>>(), targets = Map<Picture, Size?>()
  for at, id in reverse ranking {
    invariant only_has_twins(groups, survey, pruned.removals)
    invariant every done in ranking[at..] { is_grouped(groups, survey, pruned.removals, done) }

    if pruned.is_removed[id] or survey.is_link(id) { continue }
    groups.get_or_insert(survey.pictures[id], []).push(twin_of(survey, pruned, id))
  }

  for picture, twins in groups { targets[picture] = choose_target(twins) }
  Groups { twins: groups, targets }
}

// Decides whether an icon that's neither removed nor kept becomes a link.
pub fn Groups.verdict(self, survey: Survey, pruned: Pruning, id: IconId) -> Verdict {
  proved require @is_true(survey, pruned.removals) and not pruned.removals.has(id)
  claim match result {
    :link_to(target) => may_link(survey, pruned.removals, id, target)
    :stay(obstacle) => obstacle.is_true(survey, pruned.removals, id)
  }

  if survey.is_link(id) { return :stay(:already_a_link) }
  picture = survey.pictures[id]
  verdict(@twins[picture], @targets[picture], twin_of(survey, pruned, id))
}
