// Which names are one variety's. Every name here is a key, from `names.key`.

// A season listed `name`, and said that it was formerly called `former`.
pub data Rename { name: Text, former: Text }

// All the names that one variety has gone by.
pub type Family = List<Text>

pub fn families(listed: [Text], renames: [Rename]) -> List<Family> {
  var found = List<Family>(), placed = Set<Text>()
  for name in listed {
    if placed.has(name) { continue }
    family = family_of(name, renames)
    placed.extend(family)
    found.push(family)
  }

  found
}

// Renames are followed both ways, and may go round in a circle.
fn family_of(first: Str, renames: [Rename]) -> Family {
  var family: Family = [first], at = 0
  while at < family.size {
    name = copy family[at]
    for rename in renames {
      other = rename.other_than(name) else continue
      if not family.has(other) { family.push(other) }
    }

    at += 1
  }

  family
}

// This is none unless it's about that name.
fn Rename.other_than(self, name: Str) -> Text? {
  if @name == name { @former } else if @former == name { @name } else { none }
}
