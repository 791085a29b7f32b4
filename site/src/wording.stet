// The words and figures in which results are given.
import ../../share/pooling { Judgment, proven_fields, proven_growers, proven_lead, proven_seasons }
import ../../share/verdicts { Assessment, Tally, Verdict, enough_fields }
import ../../src/adding_up { PooledVariety }
import ../../src/records { Years }

pub table verdict_title(verdict: Verdict) -> Str {
  :proven          => "Proven"
  :dependable      => "Dependable"
  :hit_and_miss    => "Hit and miss"
  :needs_good_year => "Needs a good year"
  :no_better       => "No better than the standards"
  :too_early       => "Too few fields to say"
}

pub fn verdict_reason(verdict: Verdict) -> Text {
  match verdict {
    :proven => "Dependable, with a lead of at least {proven_lead} point across {proven_fields} or more hard fields from {proven_growers} or more growers, and ahead in the hard fields of {proven_seasons} or more seasons."
    :dependable => "Ahead of the standards on average across {enough_fields} or more hard fields, and in more than half of them."
    :hit_and_miss =>
      "Ahead of the standards on average in hard fields, but in only half of them or fewer."
    :needs_good_year => "Ahead of the standards on average in kind fields, but not in hard ones."
    :no_better => "Ahead of the standards on average in neither kind of field."
    :too_early => "More fields are needed for a verdict."
  }
}

pub fn record_title(crop: Str) -> Text { "{crop} across the years" }

pub fn years(chosen: Years) -> Text {
  Years { first, last } = chosen
  if first == last { "{first}" } else { "{first} to {last}" }
}

// This is none for a variety that has had just one name.
pub fn also_listed_as(variety: PooledVariety) -> Text? {
  var seen = Set.of([variety.name_key]), others = List<Text>()
  for own in variety.by_season {
    if seen.add(own.name_key) { others.push(own.name) }
  }

  earliest = try others.pop()
  if others.is_empty() { return "Also listed as {earliest}" }
  "Also listed as {others.join(", ")} and {earliest}"
}

// This is none for a variety that has its verdict.
pub fn lack(assessment: Assessment) -> Text? {
  Assessment { hard, kind, verdict } = assessment
  if verdict != :too_early { return none }
  if hard.fields < enough_fields {
    return "Lacks {(enough_fields - hard.fields).with_noun("hard field", "hard fields")}."
  }

  "Lacks {(enough_fields - kind.fields).with_noun("kind field", "kind fields")}."
}

// A sentence for each test that keeps a dependable variety from being proven.
pub fn misses(judgment: Judgment) -> List<Text> {
  Judgment { assessment, growers, seasons_ahead } = judgment
  judgment.missed().map(hurdle => match hurdle {
    :fields => "It has {assessment.hard.fields} hard fields, and needs {proven_fields}."
    :growers => "Its hard fields come from {growers.with_noun("grower", "growers")}, and it needs {proven_growers}."
    :seasons => "It was ahead in the hard fields of {seasons_ahead.with_noun("season", "seasons")}, and needs {proven_seasons}."
    :lead => "Its exact lead in hard fields is under {proven_lead} point."
  })
}

pub fn lead(points: F64) -> Text {
  if points == 0.0 { return "level" }
  sign = if points > 0.0 { "+" } else { "−" }
  "{sign}{size_of_lead(points)}"
}

// A spreadsheet can do sums with this.
pub fn lead_as_number(points: F64) -> Text {
  if points == 0.0 { return "0.0" }
  "{if points < 0.0 { "-" } else { "" }}{size_of_lead(points)}"
}

// A verdict turns on the sign, so a narrow lead is never rounded to nothing.
fn size_of_lead(points: F64) -> Text { max(points.abs(), 0.1).to_fixed(1) }

expect lead(1.66) == "+1.7" and lead(-0.5) == "−0.5"
expect lead(0.0) == "level" and lead(0.02) == "+0.1"
expect [1.66, -0.02, 0.0].map(lead_as_number) == ["1.7", "-0.1", "0.0"]

pub fn times_ahead(tally: Tally) -> Text { "ahead in {tally.ahead_in} of {tally.fields}" }

pub fn evidence(tally: Tally) -> Text {
  averages = tally.averages() else return "No fields"
  fields = tally.fields.with_noun("field", "fields")
  "{averages.variety.to_fixed(1)} against {averages.standards.to_fixed(1)} in {fields}"
}
