// Joins the names that one season lists a variety under, so that each field counts once.
// src/renaming.stet says which names those are.
import ../share/pooling { Showing }
import ../share/scoring { Condition, Scorecard }
import ../share/verdicts { Question }
import ./access { Entry }
import ./results
import ./season_part { Listing, Part }
import ./state { Season }

// How a variety did in one season, under all the names that it's listed by.
pub fn showing(part: Part, listings: [Listing]) -> Showing? {
  claim (result is none) == listings.is_empty()
  claim if listings is [only] {
    result == Showing { assessment: only.result.assessment, hard_growers: only.hard_growers }
  }

  claim if listings.size > 1 {
    result == showing_as_one(part.season, part.entries, listings.map(it => it.result.variety_id))
  }

  match listings {
    [] => none
    [only] => Showing { assessment: only.result.assessment, hard_growers: only.hard_growers }
    else => showing_as_one(part.season, part.entries, listings.map(it => it.result.variety_id))
  }
}

fn showing_as_one(season: Season, entries: [Entry], ids: [Text]) -> Showing {
  spec asked = results.question_about(season, ids[0])
  spec hard = entries.filter(entry => was_tried_as_any(entry, season, ids, :hard))
  spec kind = entries.filter(entry => was_tried_as_any(entry, season, ids, :kind))

  require ids.size > 0
  claim result.assessment
    == verdicts.assess(entries.map(entry => card_as_one(entry.card, ids, asked)), asked)

  // No field is lost, and none counts twice, however many of the names were rated there.
  claim result.assessment.hard.fields == hard.size and result.assessment.kind.fields == kind.size
  claim result.hard_growers == hard.map(entry => entry.grower_id)

  question = results.question_about(season, ids[0])
  merged = entries.map(entry => Entry { ..entry, card: card_as_one(entry.card, ids, question) })
  prove every at, entry in entries {
    card = merged[at].card
    verdicts.was_tried(card, question, :hard) == was_tried_as_any(entry, season, ids, :hard)
      and verdicts.was_tried(card, question, :kind) == was_tried_as_any(entry, season, ids, :kind)
  }

  prove merged.count(entry => verdicts.was_tried(entry.card, question, :hard)) == hard.size
  proof growers_agree(
    merged,
    entries,
    it => verdicts.was_tried(it.card, question, :hard),
    it => was_tried_as_any(it, season, ids, :hard),
  )
  prove merged.count(entry => verdicts.was_tried(entry.card, question, :kind)) == kind.size

  Showing {
    assessment: verdicts.assess(merged.map(entry => entry.card), question),
    hard_growers: results.hard_growers(merged, question),
  }
}

// The card as if `ids` were all the variety in question. A field can only count once, so one that
// has several of them gives its lowest rating.
fn card_as_one(card: Scorecard, ids: [Text], question: Question) -> Scorecard {
  require not question.standards.has(question.variety_id)
  claim result.get(question.standards.first) == card.get(question.standards.first)
  claim result.get(question.standards.second) == card.get(question.standards.second)
  claim if result.get(question.variety_id) is some(lowest) {
    (any id in ids { card.get(id) == lowest })
      and every id in ids { (card.get(id) else lowest) >= lowest }
  } else {
    every id in ids { not card.has(id) }
  }

  var merged: Scorecard = Map()
  if card.get(question.standards.first) is some(first) { merged[question.standards.first] = first }
  if card.get(question.standards.second) is some(second) {
    merged[question.standards.second] = second
  }

  if ids.filter_map(id => card.get(id)).min() is some(lowest) {
    merged[question.variety_id] = lowest
  }

  merged
}

// ## For the claims

spec fn was_tried_as_any(entry: Entry, season: Season, ids: [Text], condition: Condition) -> Bool {
  results.is_judged_as(entry, season, condition) and any id in ids { entry.card.has(id) }
}

proof fn growers_agree(a: [Entry], b: [Entry], in_a: fn(Entry) -> Bool, in_b: fn(Entry) -> Bool) {
  require a.size == b.size
  require every at, entry in a {
    entry.grower_id == b[at].grower_id and in_a(entry) == in_b(b[at])
  }

  claim a.filter(in_a).map(it => it.grower_id) == b.filter(in_b).map(it => it.grower_id)

  if a.size > 0 { growers_agree(a[..a.size - 1], b[..b.size - 1], in_a, in_b) }
}
