// Decides which icons a pack leaves out. The survey has to be of a tree with no links.
import ./catalog { IconId }
import ./plan
import ./pruning { Need, Pruning }
import ./removing
import ./search
import ./survey { Survey }
import ./pathname

// A stand-in answers a lookup that the icon used to. There's none if no lookup reached it.
pub type Fate = left_out(stand_in: IconId?) | packed(Need) | kept(pattern: Text)

// The icons of one name in one theme, across folders and extensions.
data IconSet { name: Text, theme: Text, members: List<IconId> }

// What's left of a set, and a lookup that would change if it all went.
pub data HeldSet { name: Text, theme: Text, members: List<IconId>, need: Need }

// `fates` has an entry for each icon, and `sets` for each set with several that are packed, and no
// kept one.
pub data Pack { fates: List<Fate>, left_out: List<IconId>, sets: List<HeldSet> }

spec fn Fate.is_true(self, survey: Survey, left_out: [IconId], id: IconId) -> Bool {
  searches = survey.catalog.searches
  match self {
    :left_out(stand_in) =>
      left_out.has(id) and pruning.is_stand_in(searches, survey.pictures, left_out, id, stand_in)
    :packed(need) =>
      not left_out.has(id) and need.is_true(searches, survey.pictures, left_out, [id])
    :kept(pattern) => not left_out.has(id) and survey.kept.get(survey.path(id)) == pattern
  }
}

pub fn make(survey: Survey) -> Pack {
  claim pruning.ends_with_same_answers(survey.catalog.searches, survey.pictures, result.left_out)
  claim every id in result.left_out { not survey.is_kept(id) }

  // Each icon has a fate, whose reason is true. So none could go alone, unless it's kept.
  claim result.fates.size == survey.catalog.icons.size
  claim every id: IconId {
    if result.fates.get(id) is some(fate) { fate.is_true(survey, result.left_out, id) }
  }

  claim every set in result.sets {
    set.need.is_true(survey.catalog.searches, survey.pictures, result.left_out, set.members)
      and every id in set.members { not survey.is_kept(id) }
  }

  sets = find_sets(survey)
  pruned = removing.remove_all(survey, take_turns(plan.ranked(survey), sets))
  stand_ins = pruned.stand_ins()
  fates: List<Fate> = survey.ids().map(id => {
    if pruned.is_removed[id] { return :left_out(stand_ins[id]) }
    if survey.kept.get(survey.path(id)) is some(pattern) { return :kept(pattern) }
    :packed(pruned.need([id]) else panic("an icon that nothing holds has been removed"))
  })

  Pack { fates, sets: sets.filter_map(set => hold(survey, pruned, set)), left_out: pruned.removals }
}

// An extension may have a dot in it, so one file can have two names, and be in two sets.
fn find_sets(survey: Survey) -> List<IconSet> {
  config = survey.config
  names = Set.of(config.names.flat_map(name => search.names_tried(config, name)))
  endings = config.extensions.map(extension => ".{extension}")
  var sets = Map<(Text, Text), List<IconId>>()
  for id in survey.ids() {
    path = survey.path(id)
    for ending in endings {
      if pathname.last_part(path).strip_suffix(ending) is some(name) and names.has(name) {
        sets.get_or_insert((copy name, copy pathname.top_folder(path)), []).push(id)
      }
    }
  }

  sets.map(((name, theme), members) => IconSet { name, theme, members })
}

// Returns the groups of icons that may go, in the order to try them: each icon alone, and each set
// just before its first. So the ranking decides between two sets, as it does between two icons.
fn take_turns(ranking: [IconId], sets: [IconSet]) -> List<List<IconId>> {
  var ranks = List.filled(ranking.size, 0)
  for rank, id in ranking { ranks[id] = rank }
  var turns = sets.map(set => set.members).filter(members => members.size > 1)
  for id in ranking { turns.push([id]) }
  turns.sort_by_int(group => group.map(id => ranks[id]).min() else panic("no group is empty"))
  turns
}

// Names the first lookup that holds the set. It's none unless several of its icons remain, and no
// kept one does.
fn hold(survey: Survey, pruned: Pruning, set: IconSet) -> HeldSet? {
  claim if result is some(held) {
    held.need.is_true(pruned.searches, pruned.pictures, pruned.removals, held.members)
      and every id in held.members { not survey.is_kept(id) }
  }

  members = set.members.filter(id => not pruned.is_removed[id])
  if members.size < 2 or members.any(id => survey.is_kept(id)) { return none }
  need = pruned.need(members) else panic("a set that nothing holds has been removed")
  HeldSet { name: set.name, theme: set.theme, members, need }
}
