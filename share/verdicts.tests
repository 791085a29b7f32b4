const question = Question {
  variety_id: "new",
  standards: Standards { first: "a", second: "b" },
  hard_below: 5,
}

// Each field has the two standards' ratings and then the variety's, with 0 for a blank.
fn assessed(fields: [(Int, Int, Int)]) -> Assessment {
  cards = fields.map(((first, second, own)) => {
    var card: Scorecard = Map()
    for (id, given) in [("a", first), ("b", second), ("new", own)] {
      if Rating.of(given) is some(rating) { card[id] = rating }
    }

    card
  })

  assess(cards, question)
}

test "the third hard field makes a variety dependable, and kind ones can't stand in for it" {
  expect assessed([]).verdict == :too_early
  expect assessed([(2, 3, 9), (4, 4, 9), (5, 5, 9), (7, 7, 9), (8, 7, 9)]).verdict == :too_early
  expect assessed([(2, 3, 9), (4, 4, 9), (5, 4, 9)]).verdict == :dependable
}

test "a field doesn't count without both standards and the variety" {
  found = assessed([(2, 3, 9), (4, 4, 9), each((0, 2, 9), (2, 0, 9), (2, 2, 0))])
  expect found.verdict == :too_early and found.hard.fields == 2 and found.kind.fields == 0
}

test "failing along with the standards isn't dependable" {
  expect assessed([(1, 1, 1), (1, 1, 1), (1, 1, 1)]).verdict == :too_early
}

test "level isn't ahead, and half of the hard fields isn't most" {
  expect assessed([(3, 3, 9), (3, 3, 3), (2, 4, 3)]).verdict == :hit_and_miss
  expect assessed([(3, 3, 9), (3, 3, 3), (2, 3, 3)]).verdict == :dependable
  expect assessed([(3, 3, 9), (3, 3, 3), (2, 3, 3), (3, 4, 3)]).verdict == :hit_and_miss
}

test "needing a good year takes a lead in kind fields only on average" {
  expect assessed([(3, 3, 2), (3, 3, 2), (3, 3, 2), (6, 6, 9), (6, 6, 5), (6, 6, 5)]).verdict
    == :needs_good_year
}

test "a variety that trails in hard fields is judged by three kind ones" {
  expect assessed([(3, 3, 2), (3, 3, 2), (3, 3, 4), (6, 6, 9), (6, 6, 9)]).verdict == :too_early
  expect assessed([(3, 3, 2), (3, 3, 2), (3, 3, 4), (6, 6, 6), (6, 6, 6), (6, 7, 7)]).verdict
    == :needs_good_year
  expect assessed([(3, 3, 2), (3, 3, 2), (3, 3, 4), (6, 6, 6), (6, 6, 6), (7, 7, 7)]).verdict
    == :no_better
}

test "the standards are averaged over just the fields where the variety was rated" {
  found = assessed([(2, 3, 5), (1, 1, 0), (4, 5, 4)])
  expect found.hard.averages() == Averages { variety: 4.5, standards: 3.5, lead: 1.0 }
  expect found.kind.averages() is none
}

test "the averages stay on the scale, and a lead's sign never contradicts the verdict" (
  fields: List<(Rating, Rating, Rating)>,
) {
  found = assessed(fields.map(((first, second, own)) => (Int(first), Int(second), Int(own))))
  for shown in [found.hard, found.kind].filter_map(total => total.averages()) {
    expect 1.0 <= shown.variety <= 9.0 and 1.0 <= shown.standards <= 9.0
    expect (shown.lead - (shown.variety - shown.standards)).abs() < 1e-9
  }

  hard = found.hard.averages() else return
  expect hard.standards < 5.0
  expect (found.verdict is :dependable | :hit_and_miss)
    == (found.hard.fields >= 3 and hard.lead > 0.0)
}
