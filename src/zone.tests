fn minutes_in(text: Str) -> Int? { Zone.read(text).map(zone => Int(zone.minutes_ahead)) }

test minutes_in {
  "+10"    => 600
  "-7"     => -420
  "-3:30"  => -210
  "+05:45" => 345
  "-0:01"  => -1
  "+0:59"  => 59
  "-12:00" => -720
  "+14:00" => 840
  "+0"     => 0
  "-00:00" => 0
}

test "an offset that's out of range is refused" {
  expect minutes_in(each("-12:01", "+14:01", "-13", "+15", "+99:59", "+1:60")) is none
}

test "an offset with the wrong number of digits is refused" {
  text = each("+", "+:30", "+5:", "+5:3", "+5:030", "+005", "+0530", "+9223372036854775807")
  expect minutes_in(text) is none
}

test "an offset with no sign, or with anything else in it, is refused" {
  expect minutes_in(each("", "0", "10", "5:45", "Z", "UTC+1", "\u{2212}3", "+\u{663}")) is none
  expect minutes_in(each("+5.5", "+-5", "-+5", "--5", "+5:+5", "+5:30:00", " +5", "+5 ")) is none
}

fn name_of(minutes_ahead: Offset) -> Text { Zone { minutes_ahead }.name() }

test name_of {
  600  => "UTC+10:00"
  345  => "UTC+05:45"
  -210 => "UTC-03:30"
  -30  => "UTC-00:30"
  0    => "UTC"
}

test "every zone is read back from its text" {
  for minutes_ahead in -720..=840 {
    zone = Zone { minutes_ahead }
    expect Zone.read("{zone}") == zone
  }
}
