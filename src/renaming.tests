fn sorted_families(listed: [Text], pairs: [(Str, Str)]) -> List<Text> {
  renames = pairs.map(((name, former)) => Rename { name, former })
  families(listed, renames).map(family => family.sorted().join("")).sorted()
}

test "names are joined through a chain, a fork or a circle, from whichever end" {
  listed: List<Text> = each(["a", "b", "c", "d"], ["d", "c", "b", "a"], ["b", "d", "a", "c"])
  expect sorted_families(listed, []) == ["a", "b", "c", "d"]
  expect sorted_families(listed, [("c", "b"), ("b", "a")]) == ["abc", "d"]
  expect sorted_families(listed, [("b", "a"), ("d", "c")]) == ["ab", "cd"]
  expect sorted_families(listed, [("b", "a"), ("d", "c"), ("d", "a")]) == ["abcd"]
  expect sorted_families(listed, [("b", "a"), ("c", "a"), ("b", "a")]) == ["abc", "d"]
  expect sorted_families(listed, [("b", "a"), ("c", "b"), ("a", "c")]) == ["abc", "d"]
}

type Letter = a | b | c | d | e | f | g

test "the families are those that merging two groups for each rename gives" (
  pairs: List<(Letter, Letter)>,
) {
  listed = Letter.all.map(letter => Text(letter.name))
  var groups = copy listed
  for (name, former) in pairs {
    merged = groups.filter(group => group.contains(name.name) or group.contains(former.name))
    groups = groups.filter(group => not merged.has(group)) + [merged.join("")]
  }

  expected = groups.map(group => listed.filter(name => group.contains(name)).join("")).sorted()
  expect sorted_families(listed, pairs.map(it => (it.0.name, it.1.name))) == expected
}
