// A member's clock, which keeps one offset from UTC all year.

type Offset = Int where -12 * 60 <= it <= 14 * 60

pub data Zone { minutes_ahead: Offset }

pub const utc = Zone { minutes_ahead: 0 }

// What a report calls the clock, such as UTC or UTC-03:30.
pub fn Zone.name(self) -> Text {
  if self == utc { "UTC" } else { "UTC{self}" }
}

pub Zone is Shown {
  fn text(self) -> Text {
    sign = if @minutes_ahead < 0 { "-" } else { "+" }
    minutes = @minutes_ahead.abs()
    "{sign}{(minutes / 60).zero_pad(2)}:{(minutes % 60).zero_pad(2)}"
  }
}

pub Zone is FromText {
  misfit = "must be an offset such as +10 or -3:30, from -12:00 to +14:00"

  fn read(text: Str) -> Zone? {
    unsigned = try (text.strip_prefix("+") else text.strip_prefix("-"))
    (hour_digits, after_colon) = unsigned.cut(':')
    minute_digits = after_colon else "00"
    hours = try hour_digits.parse_digits(10)
    minutes = try minute_digits.parse_digits(10)
    if hour_digits.size > 2 or minute_digits.size != 2 or minutes >= 60 { return none }

    sign = if text.starts_with("-") { -1 } else { 1 }
    Zone { minutes_ahead: try Offset.of(sign * (60 * hours + minutes)) }
  }
}
