// Removes icons one at a time, and only if no search would then show another picture.
import ./catalog { IconId }

// Two icons have the same number just when they have the same bytes.
pub type Picture = Int

// The search that needs an icon, and what it would find instead.
pub data Need { search: Size, fallback: IconId? }

pub type Pruning {
  pub readonly searches: [List<IconId>],
  pub readonly pictures: [Picture],
  pub readonly is_removed: List<Bool>,
  tried_by: List<List<Size>>,  // for each icon, the searches that have it
}
  claim @is_removed.size == @pictures.size and @tried_by.size == @pictures.size
  claim every search in @searches {
    every id in search { id < @pictures.size }
  }
  claim every listed in @tried_by {
    every index in listed { index < @searches.size }
  }
  claim every index, search in @searches {
    every id in search { @tried_by[id].has(index) }
  }

  // With all the removals made, every search shows what it did at first, or else still nothing.
  claim every search in @searches {
    picture(@pictures, first_left(search, @is_removed, none)) == picture(@pictures, search.first())
  }

// What a search finds once the removed icons are gone, along with `also_gone`.
spec fn first_left(search: [IconId], is_removed: [Bool], also_gone: IconId?) -> IconId? {
  id = search.first() else return none
  if is_removed.get(id) == true or also_gone == id {
    first_left(search[1..], is_removed, also_gone)
  } else {
    id
  }
}

spec fn picture(pictures: [Picture], found: IconId?) -> Picture? {
  if found is some(id) { pictures.get(id) } else { none }
}

pub fn Pruning.new(searches: [List<IconId>], pictures: [Picture]) -> Pruning {
  require every search in searches {
    every id in search { id < pictures.size }
  }

  claim result.searches == searches and result.pictures == pictures
  claim every is_removed in result.is_removed { not is_removed }

  var tried_by = List.filled(pictures.size, List<Size>())
  for index, search in searches {
    for id in search { tried_by[id].push(index) }
  }

  Pruning { searches, pictures, is_removed: List.filled(pictures.size, false), tried_by }
}

fn find(search: [IconId], is_removed: [Bool], also_gone: IconId?) -> IconId? {
  claim result == first_left(search, is_removed, also_gone)

  for id in search {
    if not is_removed[id] and also_gone != id { return id }
  }

  none
}

// Returns the icon that a search finds now.
pub fn Pruning.answer(self, search: Size) -> IconId? { find(@searches[search], @is_removed, none) }

// Returns the first search that would change if this icon went too.
pub fn Pruning.need(self, icon: IconId) -> Need? {
  // A reason is always true: that search uses this icon, and would show something else without it.
  claim if result is some(need) {
    first_left(@searches[need.search], @is_removed, none) == icon
      and first_left(@searches[need.search], @is_removed, icon) == need.fallback
      and picture(@pictures, need.fallback) != picture(@pictures, icon)
  }

  claim if result is none {
    every search in @searches {
      picture(@pictures, first_left(search, @is_removed, icon))
        == picture(@pictures, first_left(search, @is_removed, none))
    }
  }

  for search in @tried_by[icon] {
    if @answer(search) != icon { continue }
    fallback = find(@searches[search], @is_removed, icon)
    is_same = fallback is some(other) and @pictures[other] == @pictures[icon]
    if not is_same { return Need { search, fallback } }
  }

  none
}

// Removes the icon unless it's needed, and returns the need if it is.
pub fn Pruning.remove_unless_needed(edit self, icon: IconId) -> Need? {
  claim result == (old self).need(icon)
  claim @searches == old @searches and @pictures == old @pictures
  claim every id, is_removed in @is_removed {
    is_removed == ((old @is_removed)[id] or (id == icon and result is none))
  }

  need = @need(icon)
  if need is none {
    spec before = @is_removed
    @is_removed[icon] = true
    prove every search in @searches {
      first_left(search, @is_removed, none) == first_left(search, before, icon)
    } by {
      removal_is_as_foreseen(search, before, @is_removed, icon)
    }
  }

  need
}

proof fn removal_is_as_foreseen(search: [IconId], before: [Bool], after: [Bool], icon: IconId) {
  require icon < before.size and after.size == before.size
  require every id in 0..after.size { after[id] == (before[id] or id == icon) }
  claim first_left(search, after, none) == first_left(search, before, icon)

  if search.size > 0 { removal_is_as_foreseen(search[1..], before, after, icon) }
}
