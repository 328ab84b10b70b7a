test "a call is late after 3 s, unless its shader is past the full size" {
  expect is_in_time(3s) and not is_in_time(3001ms)
  expect not is_in_time(3001ms, each(1, 5000)) and is_in_time(1h, 5001)
}
