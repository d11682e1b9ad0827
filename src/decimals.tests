test is_settled {
  0.1234, 0.00009, 3  => true
  0.1234, 0.00011, 3  => false
  -0.1236, 0.00011, 3 => false
  0.25, 0.0, 1        => false
  1e20, 0.0, 1        => false
}

test "a number that's settled prints the same at both ends of its error" (
  steps: u32,
  error: u8,
  places: Places,
) {
  x = F64(steps) * 1e-7
  width = F64(error) * 1e-9
  expect not is_settled(x, width, places)
    or (x + width).to_fixed(places) == (x - width).abs().to_fixed(places)
}

fn is_written_like_to_fixed(x: F64, places: Places) -> Bool {
  expected = x.to_fixed(places)
  [0, 3].all(spaces => {
    var out = List<u8>()
    add_fixed(edit out, x, places, expected.size + spaces)
    out.utf8() == " ".repeat(spaces) + expected
  })
}

test "any number is written as to_fixed writes it" (x: F64, places: Places) {
  expect not x.is_finite() or is_written_like_to_fixed(x.abs(), places)
}

test "a number at a tie, or next to one, is written as to_fixed writes it" (
  whole: u32,
  places: Places,
) {
  tie = (F64(whole) + 0.5) / powers_of_ten[places]
  expect [tie.nextafter(0.0), tie, tie.nextafter(1e99)].all(
    x => is_written_like_to_fixed(x, places)
  )
}
