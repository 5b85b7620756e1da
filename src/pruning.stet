// Removes icons, alone or together, and only if no search would then show another picture.
import ./catalog { IconId }

// Two icons have the same number just when they have the same bytes.
pub type Picture = Int

// The search that needs an icon or a group of them, and what it would find instead.
pub data Need { search: Size, fallback: IconId? }

pub type Pruning {
  pub readonly searches: [List<IconId>],
  pub readonly pictures: [Picture],
  pub readonly removals: List<IconId>,  // in order
  pub readonly is_removed: List<Bool>,
  tried_by: List<List<Size>>,  // for each icon, the searches that have it, in order
  answers: List<IconId?>,      // what each search finds now, which saves passing over removed icons
}
  claim @is_removed.size == @pictures.size and @tried_by.size == @pictures.size
  claim every search in @searches {
    every id in search { id < @pictures.size }
  }
  claim every listed in @tried_by {
    every index in listed { index < @searches.size }
  }
  claim every index, search in @searches {
    every id in search { @tried_by[id].has(index) }
  }

  claim every id in @removals { id < @pictures.size }
  claim are_marked(@is_removed, @removals)
  claim are_current(@answers, @searches, @removals)

  claim ends_with_same_answers(@searches, @pictures, @removals)

spec fn are_marked(is_removed: [Bool], removals: [IconId]) -> Bool {
  every id, is_marked in is_removed { is_marked == removals.any(gone => gone == id) }
}

spec fn are_current(answers: [IconId?], searches: [List<IconId>], removals: [IconId]) -> Bool {
  answers.size == searches.size
    and every index, search in searches { answers[index] == first_left(search, removals) }
}

// After all of the removals, every search shows what it did at first, or else still nothing.
pub spec fn ends_with_same_answers(
  searches: [List<IconId>],
  pictures: [Picture],
  removals: [IconId],
) -> Bool {
  every search in searches {
    picture(pictures, first_left(search, removals)) == picture(pictures, search.first())
  }
}

// After each of the removals, every search shows what it did at first, or else still nothing.
pub spec fn keeps_answers(
  searches: [List<IconId>],
  pictures: [Picture],
  removals: [IconId],
) -> Bool {
  every done in 0..=removals.size {
    every search in searches {
      picture(pictures, first_left(search, removals[..done])) == picture(pictures, search.first())
    }
  }
}

// The search uses one of these icons now, and would show something else if they all went too.
pub spec fn Need.is_true(
  self,
  searches: [List<IconId>],
  pictures: [Picture],
  removals: [IconId],
  icons: [IconId],
) -> Bool {
  searches.get(@search) is some(search)
    and first_left(search, removals) is some(used)
    and icons.has(used)
    and first_left(search, removals + icons) == @fallback
    and picture(pictures, @fallback) != picture(pictures, used)
}

// The stand-in stays, has the same picture, and answers a search that the icon used to. If there's
// none, no search ever reached the icon.
pub spec fn is_stand_in(
  searches: [List<IconId>],
  pictures: [Picture],
  removals: [IconId],
  icon: Int,
  stand_in: IconId?,
) -> Bool {
  match stand_in {
    some(other) => not removals.has(other)
      and pictures.get(other) == pictures.get(icon)
      and any search in searches {
        starts_at(search, icon) and first_left(search, removals) == other
      }
    none => every search in searches { not starts_at(search, icon) }
  }
}

spec fn starts_at(search: [IconId], icon: Int) -> Bool { search.first() is some(id) and id == icon }

// What a search finds once these icons are gone.
spec fn first_left(search: [IconId], gone: [IconId]) -> IconId? {
  search.first_where(id => not gone.has(id))
}

spec fn picture(pictures: [Picture], found: IconId?) -> Picture? {
  if found is some(id) { pictures.get(id) } else { none }
}

pub fn Pruning.new(searches: [List<IconId>], pictures: [Picture]) -> Pruning {
  require every search in searches {
    every id in search { id < pictures.size }
  }

  claim result.searches == searches and result.pictures == pictures
  claim result.removals == []

  var tried_by = List.filled(pictures.size, List<Size>())
  for index, search in searches {
    for id in search { tried_by[id].push(index) }
  }

  Pruning {
    searches,
    pictures,
    removals: [],
    is_removed: List.filled(pictures.size, false),
    tried_by,
    answers: searches.map(search => search.first().map(id => id)),
  }
}

// Returns the icon that a search finds now.
pub fn Pruning.answer(self, search: Size) -> IconId? { @answers[search] }

// Returns, for each icon, what now answers the first search that it used to.
pub fn Pruning.stand_ins(self) -> List<IconId?> {
  claim result.size == @pictures.size
  claim every id, stand_in in result { is_stand_in(@searches, @pictures, @removals, id, stand_in) }

  var found: List<IconId?> = List.filled(@pictures.size, none)
  for index, search in reverse @searches {
    invariant every id, stand_in in found {
      is_stand_in(@searches[index..], @pictures, @removals, id, stand_in)
    }

    if search.first() is some(id) { found[id] = @answer(index) }
  }

  found
}

// Returns the first search that would change if all of these icons went too.
pub fn Pruning.need(self, icons: [IconId]) -> Need? {
  claim if result is some(need) { need.is_true(@searches, @pictures, @removals, icons) }
  claim if result is none {
    every search in @searches {
      picture(@pictures, first_left(search, @removals + icons))
        == picture(@pictures, first_left(search, @removals))
    }
  }

  going = Set.of(icons)
  prove every search in @searches {
    first_left(search, @removals + icons) == first_left(search, @removals + going.keys())
  } by {
    same_icons_gone(search, @removals + icons, @removals + going.keys())
  }

  prove every search in @searches {
    first_left(search, @removals + icons) == first_left(search, @removals)
      or (first_left(search, @removals) is some(id) and icons.has(id))
  } by {
    answer_stays(search, @removals, icons)
  }

  var first: Need? = none
  for at, icon in icons {
    invariant first is not none or every done in icons[..at] { @can_do_without(done, going) }

    first = @earlier_need(icon, going, first) else first
  }

  first
}

// Each search that uses the icon would show the same picture if all of `going` went.
spec fn Pruning.can_do_without(self, icon: IconId, going: Set<IconId>) -> Bool {
  every search in @searches {
    if first_left(search, @removals) == icon {
      picture(@pictures, first_left(search, @removals + going.keys())) == picture(@pictures, icon)
    }
  }
}

// Returns the first search that uses this icon and would change if all of `going` went. It gives up
// once it's past the `known` one, which saves much of the work for a large group.
fn Pruning.earlier_need(self, icon: IconId, going: Set<IconId>, known: Need?) -> Need? {
  proved require going.has(icon)
  claim if result is some(need) { need.is_true(@searches, @pictures, @removals, going.keys()) }
  claim if result is none and known is none { @can_do_without(icon, going) }

  for search in @tried_by[icon] {
    if known is some(need) and need.search < search { return none }
    if @answer(search) != icon { continue }
    fallback = find(@searches[search], @is_removed, going)
    is_same = fallback is some(other) and @pictures[other] == @pictures[icon]
    if not is_same { return Need { search, fallback } }
  }

  none
}

// Removes all of the icons, or else none of them, and returns the need if there is one. Several may
// be able to go together where none could go alone, so the answers are only right again once the
// last has gone.
pub fn Pruning.remove_unless_needed(edit self, icons: [IconId]) -> Need? {
  require every icon in icons { icon < @pictures.size }
  claim result == (old self).need(icons)
  claim @searches == old @searches and @pictures == old @pictures
  claim @removals == if result is none { old @removals + icons } else { old @removals }
  claim if icons.size <= 1 and keeps_answers(@searches, @pictures, old @removals) {
    keeps_answers(@searches, @pictures, @removals)
  }

  need = @need(icons)
  if need is none { @remove(icons) }
  need
}

fn Pruning.remove(edit self, icons: [IconId]) {
  proved require every icon in icons { icon < @pictures.size }
  proved require ends_with_same_answers(@searches, @pictures, @removals + icons)
  claim @searches == old @searches and @pictures == old @pictures
  claim @removals == old @removals + icons

  for icon in icons {
    invariant @is_removed.size == @pictures.size and are_marked(@is_removed, @removals)

    // The answers are current after each icon, though they may differ from the first until the
    // last.
    invariant are_current(@answers, @searches, @removals)

    spec before = @removals
    @is_removed[icon] = true
    @removals.push(icon)
    prove every search in @searches {
      first_left(search, @removals) == first_left(search, before)
        or first_left(search, before) == icon
    } by {
      answer_stays(search, before, [icon])
    }

    for done, search in @tried_by[icon] {
      invariant @answers.size == @searches.size
      invariant every index, tried in @searches {
        @answers[index] == first_left(tried, @removals)
          or (@answers[index] == icon and @tried_by[icon][done..].has(index))
      }

      if @answers[search] == icon {
        @answers[search] = find(@searches[search], @is_removed, Set())
      }
    }
  }
}

// Returns the first icon of the search that's neither removed nor going.
fn find(search: [IconId], is_removed: [Bool], going: Set<IconId>) -> IconId? {
  claim result == search.first_where(id => is_removed.get(id) == false and not going.has(id))

  for id in search {
    if not is_removed[id] and not going.has(id) { return id }
  }

  none
}

proof fn same_icons_gone(search: [IconId], gone: [IconId], same: [IconId]) {
  require every id: IconId { gone.has(id) == same.has(id) }
  claim first_left(search, gone) == first_left(search, same)
}

// A search is only affected if the icon that it uses goes.
proof fn answer_stays(search: [IconId], gone: [IconId], going: [IconId]) {
  claim first_left(search, gone + going) == first_left(search, gone)
    or (first_left(search, gone) is some(id) and going.has(id))
}
