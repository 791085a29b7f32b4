// How a variety is judged on several seasons' fields together.
import ./verdicts { Assessment, Tally }

// The least that a proven variety has in its hard fields.
pub const proven_fields = 6
pub const proven_growers = 3
pub const proven_seasons = 2
pub const proven_lead = 1

// The four tests that a dependable variety has to pass to be proven.
pub type Hurdle = fields | growers | seasons | lead

// How a variety did in one season, with the id of the grower of each of its hard fields.
pub data Showing { assessment: Assessment, hard_growers: List<Text> }

// `growers` and `seasons_ahead` are about its hard fields.
pub data Judgment { assessment: Assessment, growers: Int, seasons_ahead: Int }

pub fn judge(showings: [Showing]) -> Judgment {
  spec hard = result.assessment.hard
  spec kind = result.assessment.kind
  spec verdict = result.assessment.verdict

  claim is_sum(hard, showings.map(showing => showing.assessment.hard))
  claim is_sum(kind, showings.map(showing => showing.assessment.kind))
  claim result.growers == Set.of(showings.flat_map(showing => showing.hard_growers)).size
  claim result.seasons_ahead == showings.count(showing => is_ahead(showing.assessment.hard))

  claim (verdict == :proven) == (is_dependable(hard) and passes_all(result))
  claim (verdict == :dependable) == (is_dependable(hard) and not passes_all(result))
  claim (verdict == :hit_and_miss)
    == (hard.fields >= 3 and is_ahead(hard) and not is_dependable(hard))
  claim (verdict == :needs_good_year)
    == (hard.fields >= 3 and not is_ahead(hard) and kind.fields >= 3 and is_ahead(kind))
  claim (verdict == :no_better)
    == (hard.fields >= 3 and not is_ahead(hard) and kind.fields >= 3 and not is_ahead(kind))

  // One lucky year proves nothing, and nor does one grower's word, however good the ratings.
  claim if showings.size <= 1 { verdict != :proven }
  claim every grower: Text {
    if every showing in showings { showing.hard_growers.all(id => id == grower) } {
      verdict != :proven
    }
  }

  var judgment = Judgment {
    assessment: verdicts.weigh(
      sum_tallies(showings.map(showing => showing.assessment.hard)),
      sum_tallies(showings.map(showing => showing.assessment.kind)),
    ),
    growers: Set.of(showings.flat_map(showing => showing.hard_growers)).size,
    seasons_ahead: showings.count(showing => double_lead(showing.assessment.hard) > 0),
  }

  if judgment.assessment.verdict == :dependable and judgment.missed().is_empty() {
    judgment.assessment.verdict = :proven
  }

  judgment
}

// The tests that keep a dependable variety from being proven. With any other verdict, there are
// none.
pub fn Judgment.missed(self) -> List<Hurdle> {
  claim every hurdle: Hurdle {
    result.has(hurdle) == (@assessment.verdict == :dependable and not passes(self, hurdle))
  }

  if @assessment.verdict != :dependable { return [] }
  Hurdle.all.filter(hurdle => not @clears(hurdle))
}

fn Judgment.clears(self, hurdle: Hurdle) -> Bool {
  hard = @assessment.hard
  match hurdle {
    :fields => hard.fields >= proven_fields
    :growers => @growers >= proven_growers
    :seasons => @seasons_ahead >= proven_seasons
    :lead => double_lead(hard) >= 2 * proven_lead * hard.fields
  }
}

fn sum_tallies(tallies: [Tally]) -> Tally {
  Tally {
    fields: tallies.sum(tally => tally.fields),
    ahead_in: tallies.sum(tally => tally.ahead_in),
    points: tallies.sum(tally => tally.points),
    standard_points: tallies.sum(tally => tally.standard_points),
  }
}

// Twice the sum of the leads in its fields, so that nothing is rounded.
fn double_lead(tally: Tally) -> Int { 2 * tally.points - tally.standard_points }

// ## The rules as NOTES.md gives them, for the claims
// These share no code with the functions that they check.

spec fn is_sum(total: Tally, parts: [Tally]) -> Bool {
  total.fields == parts.sum(part => part.fields)
    and total.ahead_in == parts.sum(part => part.ahead_in)
    and total.points == parts.sum(part => part.points)
    and total.standard_points == parts.sum(part => part.standard_points)
}

spec fn is_ahead(tally: Tally) -> Bool { 2 * tally.points > tally.standard_points }

spec fn is_dependable(hard: Tally) -> Bool {
  hard.fields >= 3 and is_ahead(hard) and 2 * hard.ahead_in > hard.fields
}

spec fn passes(judgment: Judgment, hurdle: Hurdle) -> Bool {
  Tally { fields, points, standard_points, .. } = judgment.assessment.hard
  match hurdle {
    :fields => fields >= 6
    :growers => judgment.growers >= 3
    :seasons => judgment.seasons_ahead >= 2
    // It's at least level with a point off each rating.
    :lead => 2 * (points - fields) >= standard_points
  }
}

spec fn passes_all(judgment: Judgment) -> Bool {
  every hurdle: Hurdle { passes(judgment, hurdle) }
}
