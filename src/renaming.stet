// Which names are one variety's. Every name here is a key, from `names.key`.

// A season listed `name`, and said that it was formerly called `former`.
pub data Rename { name: Text, former: Text }

// All the names that one variety has gone by.
pub type Family = List<Text>

pub fn families(listed: [Text], renames: [Rename]) -> List<Family> {
  claim every family in result { is_family(renames, family) }
  claim every name in listed { result.count(family => family.has(name)) == 1 }

  var found = List<Family>(), placed = Set<Text>()
  for at, name in listed {
    invariant every family in found { is_family(renames, family) }
    invariant every other: Text {
      found.count(family => family.has(other)) == if placed.has(other) { 1 } else { 0 }
    }

    invariant every rename in renames { placed.has(rename.name) == placed.has(rename.former) }
    invariant every earlier in listed[..at] { placed.has(earlier) }

    if placed.has(name) { continue }
    family = family_of(name, renames)
    placed.extend(family)
    found.push(family)
  }

  found
}

// Renames are followed both ways, and may go round in a circle.
fn family_of(first: Str, renames: [Rename]) -> Family {
  claim result.has(first) and is_family(renames, result)

  var family: Family = [first], at = 0
  while at < family.size {
    invariant 0 <= at <= family.size and family.has(first) and family.all_distinct(it => it)
    invariant every group: Family {
      if keeps_together(renames, group) {
        every it in family { group.has(it) == group.has(first) }
      }
    }

    invariant every rename in renames {
      if family[..at].has(rename.name) or family[..at].has(rename.former) {
        family.has(rename.name) and family.has(rename.former)
      }
    }

    name = copy family[at]
    for rename in renames {
      other = rename.other_than(name) else continue
      if not family.has(other) { family.push(other) }
    }

    at += 1
  }

  family
}

// This is none unless it's about that name.
fn Rename.other_than(self, name: Str) -> Text? {
  if @name == name { @former } else if @former == name { @name } else { none }
}

// ## For the claims

// No rename leads out of the family, and it can't be split without cutting through one. So it has
// just the names that a chain of renames links, each once.
pub spec fn is_family(renames: [Rename], family: [Text]) -> Bool {
  family.all_distinct(name => name) and keeps_together(renames, family) and every group: Family {
    if keeps_together(renames, group) {
      every a in family {
        every b in family { group.has(a) == group.has(b) }
      }
    }
  }
}

spec fn keeps_together(renames: [Rename], group: [Text]) -> Bool {
  every rename in renames { group.has(rename.name) == group.has(rename.former) }
}

// However the rest were renamed, a variety that had no part in it never takes on another's results.
pub proof fn is_left_alone(renames: [Rename], family: [Text], name: Text) {
  require is_family(renames, family), family.has(name)
  require every rename in renames { rename.name != name and rename.former != name }
  claim every other in family { other == name }

  spec alone: Family = [name]
  prove keeps_together(renames, alone)
}
