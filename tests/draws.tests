import minimization { Draw, draw_from_float, draw_from_text }

test draw_from_text {
  "0"                  => 0
  "0.37"               => 0.37
  "0.999999999999999"  => 0.999999999999999
  "0.9999999999999999" => none
  "1"                  => none
  "-0.1"               => none
  "37"                 => none
  ""                   => none
}

test draw_from_float {
  0.0                => 0
  0.3                => 0.3
  0.9999999999999999 => 0.999999999999999
  1.0                => none
  -1e-20             => none
  0.0 / 0.0          => none
  F64.infinity()     => none
}

test "every draw is read back from its text, and from the nearest float" (draw: Draw) {
  expect draw_from_text("{draw}") == draw
  expect draw_from_float(F64(draw)) == draw
}

test "a generator's float is cut to 15 places, and never rounded up" (bits: u64) {
  number = F64(bits >> 11) / F64(u64(1) << 53)
  draw = draw_from_float(number) else panic("it's at least 0 and below 1")
  expect F64(draw) <= number < F64(draw.units + 1) / 1e15
}
