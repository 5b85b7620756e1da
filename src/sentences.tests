// Reads what `plan` and `why` print for random icon folders, and asks the model whether each
// sentence is true. A sentence that isn't known here fails the test.
import ./explain
import ./fixtures { after, survey_world }
import ./losses
import ./model { Query, World }
import ./packing { Pack }
import ./plan { Plan }
import ./report
import ./survey { Survey }

// A lookup, and the paths that it tries which exist at the start.
data Search { query: Query, paths: List<Text> }

// `tried` has the files and links that some lookup tries.
data Run {
  start: World,
  end: World,
  survey: Survey,
  plan: Plan,
  searches: List<Search>,
  tried: Set<Text>,
  kept: Map<Text, Text>,
}

fn run(start: World) -> Run {
  survey = survey_world(start)
  plan = plan.make(survey)
  var end = copy start
  for change in plan.changes(survey) { end = after(end, change) }
  searches = model.queries(start.config).map(query => {
    paths = model.paths_tried(start.config, query)
    Search { query, paths: paths.filter(path => start.open(path, query.missing) is not none) }
  })

  paths = Set.of(searches.flat_map(search => search.paths))
  Run {
    start,
    end,
    survey,
    plan,
    searches,
    tried: Set.of(paths.map(path => start.chain(path, [])[0])),
    kept: start.kept(),
  }
}

// Returns what stands for each * of the pattern, or none if the line has another form.
fn blanks(line: Str, pattern: Str) -> List<Text>? {
  pieces = pattern.split('*').list()
  var rest = try line.trim().strip_prefix(pieces[0]), found = List<Text>()
  rest = try rest.strip_suffix(pieces[pieces.size - 1])
  for piece in pieces[1..pieces.size - 1] {
    (blank, later) = rest.cut_text(piece)
    found.push(blank)
    rest = try later
  }

  found + [copy rest]
}

// Returns the links and the file that give a lookup its answer.
fn Search.answer(self, world: World) -> List<Text> {
  path = @paths.first_where(path => world.open(path, []) is not none) else return []
  world.chain(path, [])
}

fn Query.text(self) -> Text { "{@name} in {@theme} at {@size}@{@scale}x" }

fn Run.search_named(self, lookup: Str) -> Search {
  (wanted, without) = lookup.cut_text(" without ")
  missing = Set.of(without?.split_text(" or ").map(theme => "{theme}") else [])
  @searches.first_where(search => {
    search.query.text() == wanted and Set.of(search.query.missing) == missing
  }) else panic("{lookup} isn't listed")
}

fn Run.is_reached(self, path: Str) -> Bool {
  @searches.any(search => search.answer(@start).has(path))
}

fn Run.stands_in(self, stand_in: Str, path: Str) -> Bool {
  @end.show([stand_in], []) == @start.show([path], []) and @searches.any(search => {
    search.answer(@start).has(path) and search.answer(@end).first() == stand_in
  })
}

fn Run.is_optional(self, path: Str) -> Bool {
  model.optional_themes(@start.config).has(path.cut('/').0)
}

// The other files that lookups try which have the same bytes, and stay as files or as links.
fn Run.twins(self, path: Str) -> List<Text> {
  @start.files.keys().filter(other => {
    other != path and @tried.has(other) and @end.show([other], []) == @start.files.get(path)
  })
}

fn Run.expect_hold(self, path: Str, line: Str) {
  without = after(@end, :remove(path))
  if blanks(line, "No lookup needs it, but the link * would dangle without it.") is some([link]) {
    expect @end.open(link, []) is not none and without.open(link, []) is none
    return
  }

  some([lookup, found]) = blanks(line, "If it went, * would find *.") else panic("unknown: {line}")
  expect @search_named(lookup).answer(@end).first() == path
  @expect_outcome(without, lookup, found)
}

fn Run.expect_outcome(self, without: World, lookup: Str, found: Str) {
  search = @search_named(lookup)
  expect without.show(search.paths, []) != @end.show(search.paths, [])
  expect found
    == (search.answer(without).first().map(it => "{it}, which is another picture") else "nothing")
}

// The shortest text that a link at `from` could hold to lead to `to`.
fn link_size(from: Str, to: Str) -> Int {
  (above, below) = (from.split('/').list(), to.split('/').list())
  var shared = 0
  while shared < above.size - 1 and above[shared] == below[shared] { shared += 1 }
  "../".size * (above.size - 1 - shared) + below[shared..].join("/").size
}

fn Run.expect_obstacle(self, path: Str, line: Str) {
  if line == "  It's already a link." {
    expect @start.links.has(path)
    return
  }

  expect @start.files.has(path)
  twins = @twins(path)
  if line == "  Of the files that lookups try, no other that stays has the same bytes." {
    expect twins == []
  } else if line == "  It's the copy of this picture that the others may link to." {
    expect not twins.is_empty() and not @is_optional(path)
    expect twins.all(twin => @end.files.has(twin) or @end.open(twin, []) == path)
  } else {
    some([twin, reason]) =
      blanks(line, "* has the same bytes, but *.") else panic("unknown: {line}")
    expect twins.has(twin)
    if reason == "the copies that lookups try only stay in optional themes" {
      expect @is_optional(path) and twins.all(other => @is_optional(other))
    } else if reason == "a link to it would be no smaller" {
      expect link_size(path, twin) >= @start.size(path)
    } else {
      some([link]) = blanks(reason, "* links to this copy") else panic("unknown: {line}")
      expect @start.links.has(link) and @end.open(link, []) == path
    }
  }
}

fn Run.expect_link(self, path: Str, target: Str) {
  expect @end.chain(path, []) == [copy path, copy target] and not @is_optional(target)
  expect @end.files.get(target) == @start.files.get(path)
  expect @end.size(path) == link_size(path, target) and @end.size(path) < @start.size(path)
  expect @kept.has(target) or @twins(path).all(twin => not @kept.has(twin) or @is_optional(twin))
}

// Every path that a lookup tries would still open without it.
fn Run.is_unused(self, path: Str) -> Bool {
  without = after(@start, :remove(path))
  Set.of(@searches.flat_map(search => search.paths))
    .all(tried => without.open(tried, []) is not none)
}

fn Run.expect_left_alone(self, path: Str, line: Str) {
  if line == "  No listed lookup tries it." {
    expect @is_unused(path)
  } else if line == "  It's a link to a folder, and those are never changed." {
    expect path.ends_with("@2") and @start.links.has(path)
  } else {
    some([link]) =
      blanks(line, "Lookups only try it through a link, *.") else panic("unknown: {line}")
    expect @tried.has(link) and @start.chain(link, [])[1..].has(path)
  }
}

fn Run.expect_explanation(self, path: Str, lines: [Text]) {
  is_unchanged = @end.files.get(path) == @start.files.get(path)
    and @end.links.get(path) == @start.links.get(path)
  if @tried.has(path) and @kept.get(path) is some(pattern) {
    expect is_unchanged and lines == ["{path} stays.", "  It's kept by {pattern}."]
  } else if lines[0] == "{path} is left alone." {
    expect is_unchanged and not @tried.has(path) and lines.size == 2
    @expect_left_alone(path, lines[1])
  } else if lines[0] == "{path} stays." {
    expect is_unchanged and lines.size == 3
    @expect_hold(path, lines[1])
    @expect_obstacle(path, lines[2])
  } else if blanks(lines[0], "{path} becomes a link to *.") is some([target]) {
    @expect_link(path, target)
    @expect_hold(path, lines[1])
  } else {
    expect lines[0] == "{path} goes." and @end.open(path, []) is none
    if blanks(lines[1], "* stands in, with the same bytes.") is some([stand_in]) {
      expect @stands_in(stand_in, path)
    } else {
      expect lines[1] == "  Every lookup that tries it finds another file first."
      expect @tried.has(path) and not @is_reached(path)
    }
  }
}

fn Run.paths(self) -> List<Text> {
  @start.files.keys() + @start.links.keys().filter(link => not link.ends_with("@2"))
}

fn with_and_without_patterns(world: World, seed: u64) -> World {
  each(world, world.with_patterns(seed))
}

test "all that why says of a file is true" (seed: u64) {
  world = if seed % 4 == 0 { model.random_lineage(seed) } else { model.random_world(seed) }
  run = run(with_and_without_patterns(world, seed))
  for path in run.start.files.keys() + run.start.links.keys() {
    run.expect_explanation(path, explain.file(run.survey, run.plan, path))
  }
}

// Returns the path that a line of the preview's changes is about.
fn Run.expect_change(self, line: Str) -> Text {
  if blanks(line, "link   * to *") is some([path, target]) {
    @expect_link(path, target)
    return path
  }

  some([path, reason]) = blanks(line, "remove *: *") else panic("unknown: {line}")
  expect @end.open(path, []) is none
  if blanks(reason, "* stands in") is some([stand_in]) {
    expect @stands_in(stand_in, path)
  } else {
    is_lost = @start.files.get(path) is some(bytes) and not @end.files.values().has(bytes)
    warning = if is_lost { ", and NO COPY of its picture stays" } else { "" }
    expect reason == "no lookup reaches it{warning}" and not @is_reached(path)
  }

  path
}

fn section(preview: [Text], title: Str) -> List<Text> {
  start = preview.find_where(line => line.starts_with(title)) else return []
  rest = preview[start + 1..]
  rest[..rest.find("") else rest.size].map(line => "{line[2..]}")
}

test "the preview names just what changes, and all that it says is true" (seed: u64) {
  run = run(with_and_without_patterns(model.random_world(seed), seed))
  (start, end, survey) = (run.start, run.end, run.survey)
  lost = losses.find(survey, run.plan, path => some(copy start.files[path].bytes))
  preview = report.preview(survey, run.plan, lost)
  changed = run.paths().filter(path => end.size(path) != start.size(path))
  expect section(preview, "Changes").map(line => run.expect_change(line)).sorted()
    == changed.sorted()

  surprises = section(preview, "Surprising survivors")
  for lines in surprises.chunks(3) {
    run.expect_explanation(lines[0].trim_suffix(" stays."), lines)
  }

  // Apart from the kept ones, only one file with each picture may stay without an explanation.
  expect run.kept.keys().all(path => not surprises.has("{path} stays."))
  unexplained = run.tried.keys()
    .filter(path => not surprises.has("{path} stays.") and not run.kept.has(path))
    .filter_map(path => end.files.get(path).map(bytes => "{bytes}"))
  expect Set.of(unexplained).size == unexplained.size

  expect section(preview, "Left alone")
    == run.paths()
      .filter(path => start.config.themes.has(path.cut('/').0))
      .filter(path => run.is_unused(path))
      .sorted()

  if changed.is_empty() { return }
  removed = changed.count(path => end.size(path) == 0)
  total = run.tried.keys().sum(path => start.size(path))
  saved = run.paths().sum(path => start.size(path) - end.size(path))
  expect report.totals(survey, run.plan, is_done: false)[1]
    == "Would remove {removed} of {run.tried.size.with_noun("icon")} and link {changed.size - removed}, "
      + "saving {saved.with_commas()} of {total.with_commas()} bytes ({saved * 100 / total}%)."
}

// A pack starts from the folder with no links, and ends with what it doesn't leave out.
fn run_pack(seed: u64) -> (Run, Pack) {
  plain = if seed % 2 == 0 { model.random_world(seed) } else { model.random_sets(seed) }
  world = with_and_without_patterns(plain, seed)
  survey = fixtures.flat_world(world).survey
  pack = packing.make(survey)
  var end = world.without_links()
  for id in pack.left_out { end = after(end, :remove(survey.path(id))) }
  (Run { ..run(world.without_links()), end, survey }, pack)
}

test "all that why says of a file in a pack is true" (seed: u64) {
  (run, pack) = run_pack(seed)
  for path in run.paths() {
    lines = explain.file_in_pack(run.survey, pack, path)
    if lines[0] != "{path} stays." or run.kept.has(path) {
      run.expect_explanation(path, lines)
      continue
    }

    run.expect_hold(path, lines[1])
    set = run.tried.keys()
      .filter(other => run.end.files.has(other) and model.set_of(other) == model.set_of(path))
    is_explained = set.size > 1 and not set.any(member => run.kept.has(member))
    expect set.has(path) and lines.size == if is_explained { 3 } else { 2 }
    if lines.get(2) is some(line) {
      some([lookup, found]) = blanks(line, "If all of {model.set_of(path)} went, * would find *.")
        else panic("unknown: {line}")
      var without = copy run.end
      for member in set { without = after(without, :remove(member)) }
      run.expect_outcome(without, lookup, found)
    }
  }
}

test "a pack's report names just what's left out, and all that it says is true" (seed: u64) {
  (run, pack) = run_pack(seed)
  lines = report.of_pack(run.survey, pack, is_done: true)
  left_out = run.paths().filter(path => not run.end.files.has(path)).sorted()
  listed = section(lines, "Left out")
  expect listed.size == left_out.size
  for at, path in left_out {
    if blanks(listed[at], "{path}: * stands in") is some([stand_in]) {
      expect run.stands_in(stand_in, path)
    } else {
      expect listed[at] == "{path}: no lookup reaches it" and not run.is_reached(path)
    }
  }

  in_themes = run.paths().filter(path => run.start.config.themes.has(path.cut('/').0))
  expect section(lines, "Left alone") == in_themes.filter(path => not run.tried.has(path)).sorted()

  total = run.tried.keys().sum(path => run.start.size(path))
  saved = left_out.sum(path => run.start.size(path))
  expect lines.last()
    == "Packed {run.tried.size - left_out.size} of {run.tried.size.with_noun("icon")}, saving "
      + "{saved.with_commas()} of {total.with_commas()} bytes ({saved * 100 / max(total, 1)}%)."
}
