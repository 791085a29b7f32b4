import ./scoring { Rating, Scorecard }
import ./trial { Standards }
import ./verdicts { Question }

const question = Question {
  variety_id: "new",
  standards: Standards { first: "a", second: "b" },
  hard_below: 5,
}

// A season with a field for each rating, whose growers are the letters of `growers` in turn. Both
// standards are rated `standards` in all of them.
fn season(ratings: [Rating], growers: Str = "abc", standards: Rating = 3) -> Showing {
  cards = ratings.map(rating => {
    var card: Scorecard = Map()
    card["a"] = standards
    card["b"] = standards
    card["new"] = rating
    card
  })

  assessment = verdicts.assess(cards, question)
  hard_growers = List.filled_by(assessment.hard.fields, at => "{growers[at % growers.size]}")
  Showing { assessment, hard_growers }
}

test "a variety that's just on all four limits is proven" {
  judgment = judge([season([5, 4, 4]), season([4, 4, 3])])
  expect judgment.assessment.verdict == :proven and judgment.missed() == []
  expect judgment.assessment.hard
    == Tally { fields: 6, ahead_in: 5, points: 24, standard_points: 36 }
}

test "each test is enough to keep a variety only dependable" {
  cases: [(Showing, Showing, Hurdle)] = [
    (season([5, 4, 4]), season([4, 4]), :fields),
    (season([5, 4, 4], "abb"), season([4, 4, 3], "abb"), :growers),
    (season([7, 7, 7]), season([4, 3, 2]), :seasons),
    (season([4, 4, 4]), season([4, 4, 3]), :lead),
  ]
  for (earlier, later, hurdle) in cases {
    judgment = judge([copy earlier, copy later])
    expect judgment.assessment.verdict == :dependable and judgment.missed() == [hurdle]
  }
}

test "a lead that would be rounded up to 1 isn't enough" {
  expect judge([season(List.filled(24, Rating(4))), season([4, 4, 3])]).missed() == [:lead]
}

test "one hard field is enough to be ahead in a season, and kind ones aren't" {
  strong = season([5, 5, 5, 5, 5, 5])
  expect judge([copy strong, season([4])]).assessment.verdict == :proven
  expect judge([copy strong, season([9, 9, 9], standards: 6)]).missed() == [:seasons]
}

test "passing all four tests doesn't help a variety that's hit and miss" {
  judgment = judge([season([9, 3, 3]), season([9, 3, 3])])
  expect judgment.assessment.verdict == :hit_and_miss and judgment.missed() == []
}

test "each field weighs the same, however many its season had" {
  judgment = judge([season([2, 2, 2, 2]), season([6])])
  expect judgment.assessment.hard.averages()?.lead == -0.2
  expect judgment.assessment.verdict == :too_early
}

test "no seasons give no verdict" {
  expect judge([]).assessment == Assessment { hard: Tally {}, kind: Tally {}, verdict: :too_early }
}
