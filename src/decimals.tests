test is_settled {
  0.1234, 0.00009, 3  => true
  0.1234, 0.00011, 3  => false
  -0.1236, 0.00011, 3 => false
  0.25, 0.0, 1        => false
  1e20, 0.0, 1        => false
}

test "what's settled prints the same at both ends of its error" (
  steps: u32,
  error: u8,
  places: Places,
) {
  x = F64(steps) * 1e-7
  width = F64(error) * 1e-9
  expect not is_settled(x, width, places)
    or (x + width).to_fixed(places) == (x - width).abs().to_fixed(places)
}
