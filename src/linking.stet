// Decides which of the files that have to stay, and that have the same bytes, become links.
import ./catalog { IconId }
import ./tree

pub data Twin {
  id: IconId,
  path: Text,
  size: Size,
  is_optional: Bool,
  dependent: Text?,  // a link that already leads to it
}

// Why an icon that stays isn't turned into a link.
pub type Obstacle =
  | already_a_link
  | only_copy
  | chosen_target  // its twins link to it, as far as they can
  | all_optional(twin: IconId)
  | has_dependent(twin: IconId, link: Text)  // links to links aren't made, so none can loop
  | too_small(twin: IconId)

pub type Verdict = link_to(IconId) | keep(Obstacle)

// Returns the twin that stays a file for the others to link to. The best choices come first in
// `twins`, but one that links already lead to has to stay a file anyway.
pub fn choose_target(twins: [Twin]) -> Size? {
  claim if result is some(at) { at < twins.size and not twins[at].is_optional }
  claim (result is none) == twins.all(twin => twin.is_optional)

  twins.find_where(twin => not twin.is_optional and twin.dependent is not none)
    else twins.find_where(twin => not twin.is_optional)
}

// `target` is what `choose_target` gave for these twins.
pub fn verdict(twins: [Twin], target: Size?, at: Size) -> Verdict {
  if twins.size == 1 { return :keep(:only_copy) }
  if target == at { return :keep(:chosen_target) }
  twin = twins[at]
  other = twins[target else return :keep(:all_optional(twins[if at == 0 { 1 } else { 0 }].id))]
  if twin.dependent is some(link) { return :keep(:has_dependent(other.id, link)) }
  if tree.relative_target(twin.path, other.path).size >= twin.size {
    return :keep(:too_small(other.id))
  }

  :link_to(other.id)
}
