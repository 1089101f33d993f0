fn test_microamps(no_fire: Int) -> Int { Int(IgniterClass.new(Microamps(no_fire)).test_current()) }

test "a test uses a fifth of the no-fire current, rounded down" {
  expect test_microamps(200_000) == 40_000
  expect test_microamps(249_999) == 49_999
  expect test_microamps(5) == 1
}

test "a test never uses more than 50 mA" {
  expect test_microamps(each(250_000, 1_000_000, Int.max_value())) == 50_000
}

test "a class that leaves no current to test with is refused" {
  no_fire_current = Microamps(each(4, 0, -200_000, Int.min_value()))
  expect IgniterClass.new(no_fire_current) fails NoSafeTestCurrent { .. }
}

test "a refused class's message gives its current" {
  expect "{NoSafeTestCurrent { no_fire_current: Microamps(4) }}"
    == "a no-fire current of 4 microamps is too low for a continuity test"
}
