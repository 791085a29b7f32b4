// What people enter about a trial. A form shows the message that follows each `where`.

pub type Name = Text
  where not it.is_blank() and it.char_count() <= 60, "Enter a name of up to 60 characters."

pub type Reason = Text
  where not it.is_blank() and it.char_count() <= 200, "Give a reason, in up to 200 characters."

pub type Note = Text where it.char_count() <= 500, "Keep this to 500 characters."
pub type Year = Int where 1900 <= it <= 2999, "Enter a year, such as 2027."

// Ratings run from 1 to 9, so a line outside this range would make every field the same.
pub type HardLine = Int where 2 <= it <= 9, "Choose a number from 2 to 9."

// A field is hard if its two standards average less than `hard_below`.
pub data Plan { crop: Name, year: Year, hard_below: HardLine = 5, guidance: Note = "" }

pub fn Plan.title(self) -> Text { "{@crop} {@year}" }

// The ids of the two varieties that everyone grows.
pub data Standards { first: Text, second: Text } where first != second

pub fn Standards.has(self, variety_id: Str) -> Bool {
  variety_id == @first or variety_id == @second
}

pub type Soil = unknown | sand | loam | silt | clay | chalk | peat

pub table Soil.label(self) -> Str {
  :unknown => "Soil not noted"
  :sand    => "Sand"
  :loam    => "Loam"
  :silt    => "Silt"
  :clay    => "Clay"
  :chalk   => "Chalk"
  :peat    => "Peat"
}
