// How a variety is judged on several seasons' fields together.
import ./verdicts { Assessment, Tally }

// The least that a proven variety has in its hard fields.
pub const proven_fields = 6
pub const proven_growers = 3
pub const proven_seasons = 2
pub const proven_lead = 1

// The four tests that a dependable variety has to pass to be proven.
pub type Hurdle = fields | growers | seasons | lead

// How a variety did in one season, with the id of the grower of each of its hard fields.
pub data Showing { assessment: Assessment, hard_growers: List<Text> }

// `growers` and `seasons_ahead` are about its hard fields.
pub data Judgment { assessment: Assessment, growers: Int, seasons_ahead: Int }

pub fn judge(showings: [Showing]) -> Judgment {
  var judgment = Judgment {
    assessment: verdicts.weigh(
      add_up(showings.map(showing => showing.assessment.hard)),
      add_up(showings.map(showing => showing.assessment.kind)),
    ),
    growers: Set.of(showings.flat_map(showing => showing.hard_growers)).size,
    seasons_ahead: showings.count(showing => double_lead(showing.assessment.hard) > 0),
  }

  if judgment.assessment.verdict == :dependable and judgment.missed().is_empty() {
    judgment.assessment.verdict = :proven
  }

  judgment
}

// The tests that keep a dependable variety from being proven. With any other verdict, there are
// none.
pub fn Judgment.missed(self) -> List<Hurdle> {
  if @assessment.verdict != :dependable { return [] }
  Hurdle.all.filter(hurdle => not @clears(hurdle))
}

fn Judgment.clears(self, hurdle: Hurdle) -> Bool {
  hard = @assessment.hard
  match hurdle {
    :fields => hard.fields >= proven_fields
    :growers => @growers >= proven_growers
    :seasons => @seasons_ahead >= proven_seasons
    :lead => double_lead(hard) >= 2 * proven_lead * hard.fields
  }
}

fn add_up(tallies: [Tally]) -> Tally {
  Tally {
    fields: tallies.sum(tally => tally.fields),
    ahead_in: tallies.sum(tally => tally.ahead_in),
    points: tallies.sum(tally => tally.points),
    standard_points: tallies.sum(tally => tally.standard_points),
  }
}

// Twice the sum of the leads in its fields, so that nothing is rounded.
fn double_lead(tally: Tally) -> Int { 2 * tally.points - tally.standard_points }
