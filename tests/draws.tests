import minimization { draw_from_float, draw_from_text }

test draw_from_text {
  "0"                  => 0
  "0.37"               => 0.37
  "0.999999999999999"  => 0.999999999999999
  "0.9999999999999999" => none
  "1"                  => none
  "-0.1"               => none
  "37"                 => none
  ""                   => none
}

test draw_from_float {
  0.0                => 0
  0.3                => 0.3
  0.9999999999999999 => 0.999999999999999
  1.0                => none
  -1e-20             => none
  0.0 / 0.0          => none
  F64.infinity()     => none
}
