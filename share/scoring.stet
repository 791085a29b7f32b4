// How a field is judged hard or kind. The page uses this too, to answer as a grower taps.
import ./trial { HardLine, Standards }

pub type Rating = Int where 1 <= it <= 9, "A rating is a number from 1 to 9."

// One field's ratings, by variety id.
pub type Scorecard = Map<Text, Rating>

pub type Condition = hard | kind

// What the two standards were rated in one field.
pub data Yardstick { first: Rating, second: Rating }

// A field with no yardstick doesn't count.
pub fn yardstick_of(card: Scorecard, standards: Standards) -> Yardstick? {
  claim (result is not none) == (card.has(standards.first) and card.has(standards.second))
  claim if result is some(found) {
    card.get(standards.first) == found.first and card.get(standards.second) == found.second
  }

  Yardstick { first: try card.get(standards.first), second: try card.get(standards.second) }
}

// The rules work with this, which is twice the average, so that nothing is ever rounded.
pub fn Yardstick.total(self) -> Int { @first + @second }

pub fn Yardstick.average(self) -> F64 { F64(@total()) / 2.0 }

pub fn Yardstick.condition(self, hard_below: HardLine) -> Condition {
  claim (result == :hard) == (@first + @second < 2 * hard_below)

  // Wherever the line is, a field in which both standards failed is hard, and one in which both
  // were outstanding is kind.
  claim if @first == 1 and @second == 1 { result == :hard }
  claim if @first == 9 and @second == 9 { result == :kind }

  if @total() < 2 * hard_below { :hard } else { :kind }
}

expect Yardstick { first: 4, second: 5 }.condition(5) == :hard
expect Yardstick { first: 1, second: 9 }.condition(5) == :kind

pub table describe(rating: Rating) -> Str {
  1    => "Failed"
  2    => "Very poor"
  3    => "Poor"
  4    => "Weak"
  5    => "Fair"
  6    => "Decent"
  7    => "Good"
  8    => "Very good"
  else => "Outstanding"
}
