// How a variety is judged against the standards that grew beside it.
import ./scoring { Condition, Rating, Scorecard, Yardstick }
import ./trial { HardLine, Standards }

// It takes this many fields of one kind to say how a variety does in that kind.
pub const enough_fields = 3

// Only a record gives `proven` (share/pooling.stet).
pub type Verdict = proven | dependable | hit_and_miss | needs_good_year | no_better | too_early

// Which variety is being judged, and by what.
pub data Question { variety_id: Text, standards: Standards, hard_below: HardLine }

// A variety's result in one field that counts.
pub data Comparison { rating: Rating, yardstick: Yardstick }

// A variety's results in one kind of field. `standard_points` adds up both standards' ratings, in
// just those fields. `ahead_in` counts those in which it was rated above the standards' average.
pub data Tally { fields: Int = 0, ahead_in: Int = 0, points: Int = 0, standard_points: Int = 0 }

pub data Assessment { hard: Tally, kind: Tally, verdict: Verdict }

pub fn assess(cards: [Scorecard], question: Question) -> Assessment {
  spec hard_fields = cards.count(card => was_tried(card, question, :hard))
  spec kind_fields = cards.count(card => was_tried(card, question, :kind))
  spec hard_lead = cards.sum(card => lead_in(card, question, :hard))
  spec kind_lead = cards.sum(card => lead_in(card, question, :kind))
  spec hard_wins = cards.count(card => lead_in(card, question, :hard) > 0)

  claim result.hard.fields == hard_fields and result.kind.fields == kind_fields
  claim adds_up(result.hard, cards, question, :hard)
    and adds_up(result.kind, cards, question, :kind)
  claim (result.verdict == :dependable)
    == (hard_fields >= 3 and hard_lead > 0 and 2 * hard_wins > hard_fields)
  claim (result.verdict == :hit_and_miss)
    == (hard_fields >= 3 and hard_lead > 0 and 2 * hard_wins <= hard_fields)
  claim (result.verdict == :needs_good_year)
    == (hard_fields >= 3 and hard_lead <= 0 and kind_fields >= 3 and kind_lead > 0)
  claim (result.verdict == :no_better)
    == (hard_fields >= 3 and hard_lead <= 0 and kind_fields >= 3 and kind_lead <= 0)
  claim result.verdict != :proven

  // Nobody is told to depend on a variety that failed wherever it was rated, or on one that beat
  // the standards in just one hard field or in none.
  claim if every card in cards { (card.get(question.variety_id) else 1) == 1 } {
    result.verdict != :dependable
  }

  claim if every card in cards { lead_in(card, question, :hard) <= 0 } {
    result.verdict != :dependable
  }

  claim if hard_wins <= 1 { result.verdict != :dependable }

  weigh(tally(cards, question, :hard), tally(cards, question, :kind))
}

pub fn weigh(hard: Tally, kind: Tally) -> Assessment {
  Assessment { hard, kind, verdict: verdict_for(hard.standing(), kind.standing()) }
}

pub fn compare(card: Scorecard, question: Question) -> Comparison? {
  claim (result is not none)
    == (was_tried(card, question, :hard) or was_tried(card, question, :kind))
  claim if result is some(found) {
    card.get(question.variety_id) == found.rating
      and card.get(question.standards.first) == found.yardstick.first
      and card.get(question.standards.second) == found.yardstick.second
  }

  Comparison {
    rating: try card.get(question.variety_id),
    yardstick: try scoring.yardstick_of(card, question.standards),
  }
}

fn tally(cards: [Scorecard], question: Question, condition: Condition) -> Tally {
  claim adds_up(result, cards, question, condition)
  claim 2 * result.points - result.standard_points
    == cards.sum(card => lead_in(card, question, condition))

  var total = Tally {}
  for card in cards {
    Comparison { rating, yardstick } = compare(card, question) else continue
    if yardstick.condition(question.hard_below) != condition { continue }
    total.fields += 1
    if 2 * rating > yardstick.total() { total.ahead_in += 1 }
    total.points += rating
    total.standard_points += yardstick.total()
  }

  total
}

type Standing = unknown | mostly_ahead | only_on_average | not_ahead

fn Tally.standing(self) -> Standing {
  if @fields < enough_fields { return :unknown }
  if 2 * @points <= @standard_points { return :not_ahead }
  if 2 * @ahead_in > @fields { :mostly_ahead } else { :only_on_average }
}

table verdict_for(hard: Standing, kind: Standing) -> Verdict {
  :mostly_ahead    | _                                 => :dependable
  :only_on_average | _                                 => :hit_and_miss
  :not_ahead       | :mostly_ahead or :only_on_average => :needs_good_year
  :not_ahead       | :not_ahead                        => :no_better
  _                | _                                 => :too_early
}

// ## Averages, which are only for showing

pub data Averages { variety: F64, standards: F64, lead: F64 }

pub fn Tally.averages(self) -> Averages? {
  if @fields == 0 { return none }
  Averages {
    variety: F64(@points) / F64(@fields),
    standards: F64(@standard_points) / F64(2 * @fields),
    lead: F64(2 * @points - @standard_points) / F64(2 * @fields),
  }
}

// ## The brief's words, for the claims
// These share no code with the functions that they check.

pub spec fn was_tried(card: Scorecard, question: Question, condition: Condition) -> Bool {
  card.has(question.variety_id)
    and card.get(question.standards.first) is some(first)
    and card.get(question.standards.second) is some(second)
    and (first + second < 2 * question.hard_below) == (condition == :hard)
}

// The tally has the variety's ratings and both standards', from just the fields of that kind in
// which all three were rated.
spec fn adds_up(
  total: Tally,
  cards: [Scorecard],
  question: Question,
  condition: Condition,
) -> Bool {
  Standards { first, second } = question.standards
  tried = cards.filter(card => was_tried(card, question, condition))
  total.fields == tried.size
    and total.ahead_in == cards.count(card => lead_in(card, question, condition) > 0)
    and total.points == tried.sum(card => points(card, question.variety_id))
    and total.standard_points == tried.sum(card => points(card, first) + points(card, second))
}

// Twice the variety's lead over the average of the standards.
spec fn lead_in(card: Scorecard, question: Question, condition: Condition) -> Int {
  if not was_tried(card, question, condition) { return 0 }
  2 * points(card, question.variety_id)
    - points(card, question.standards.first)
    - points(card, question.standards.second)
}

spec fn points(card: Scorecard, variety_id: Str) -> Int {
  if card.get(variety_id) is some(rating) { rating } else { 0 }
}
