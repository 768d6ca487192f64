// Reads and writes times as H:MM:SS.
import ./event { Seconds }

// The hours may pass 23, for an event that goes on after midnight. All three parts are required,
// since 1:30 could mean either 90 seconds or 90 minutes.
pub fn parse(text: Str) -> Seconds? {
  [hours, minutes, seconds] = text.split(':').list() else return none
  if hours.size > 2 or minutes.size != 2 or seconds.size != 2 { return none }
  (try below(100, hours)) * 3600 + (try below(60, minutes)) * 60 + (try below(60, seconds))
}

fn below(limit: Int, digits: Str) -> Int? {
  number = try digits.parse_digits(10)
  if number < limit { number } else { none }
}

pub fn format(seconds: Int) -> Text {
  require seconds >= 0

  "{seconds / 3600}:{(seconds / 60 % 60).zero_pad(2)}:{(seconds % 60).zero_pad(2)}"
}
