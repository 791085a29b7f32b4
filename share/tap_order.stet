// A tap may reach the server long after a later one, from another tab or device. So each has a
// time, and only one that's later than the saved one counts.

// When each variety in a field was last rated or cleared, by variety id.
pub type TapTimes = Map<Text, Moment>

// A tap comes after any that's already known, even if this clock is behind the one that timed that.
pub fn next_time(now: Moment, known: Moment?) -> Moment {
  last = known else return now
  max(now, last + 1ms)
}

expect next_time(Moment.from_ms(9), Moment.from_ms(5)) == Moment.from_ms(9)
expect next_time(Moment.from_ms(each(2, 5)), Moment.from_ms(5)) == Moment.from_ms(6)
