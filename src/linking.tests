fn twin(id: IconId, path: Str, size: Size = 100, dependent: Text? = none) -> Twin {
  Twin {
    id,
    path,
    size,
    is_optional: path.starts_with("contrast/"),
    is_kept: path.ends_with("kept"),
    dependent,
  }
}

fn verdicts(twins: [Twin]) -> List<Verdict> {
  twins.map(twin => verdict(twins, choose_target(twins), twin))
}

test "twins link to the first that isn't optional" {
  expect verdicts([twin(5, "light/a")]) == [:stay(:only_copy)]
  expect verdicts([twin(5, "contrast/a"), twin(6, "light/a"), twin(7, "dark/a")])
    == [:link_to(6), :stay(:chosen_target), :link_to(6)]
  expect verdicts([twin(5, "contrast/a"), twin(6, "contrast/b")])
    == [:stay(:all_optional(6)), :stay(:all_optional(5))]
}

test "a file that a link leads to stays a file, and is the preferred target" {
  twins = [twin(5, "light/a"), twin(6, "dark/a", dependent: "x"), twin(7, "dark/b", dependent: "y")]
  expect verdicts(twins) == [:link_to(6), :stay(:chosen_target), :stay(:has_dependent(6, "y"))]
}

test "a kept file is preferred even to that, unless it's optional" {
  linked_to = twin(5, "light/a", dependent: "x")
  expect choose_target([linked_to, twin(6, "dark/kept"), twin(7, "ink/kept")]) == 1
  expect choose_target([linked_to, twin(6, "dark/kept"), twin(7, "ink/kept", dependent: "y")]) == 2
  expect choose_target([twin(6, "contrast/kept"), twin(7, "light/b"), linked_to]) == 2
  expect choose_target([twin(6, "contrast/kept"), twin(7, "contrast/b")]) is none
}

test "a link is only made if it's smaller than the file" {
  // The link would hold ../light/a, which has 10 bytes.
  expect verdicts([twin(5, "light/a", 10), twin(6, "dark/a", 10)])[1] == :stay(:too_small(5))
  expect verdicts([twin(5, "light/a", 11), twin(6, "dark/a", 11)])[1] == :link_to(5)
}
