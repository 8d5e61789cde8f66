fn march(day: Int) -> time.Date { time.Date.of(2027, 3, day) else panic("March has that day") }

test "an exemption covers its first and last days, and only its kind" {
  floats = [Exemption { from: march(2), through: march(4), kind: :float, reason: "" }]
  expect [1, 2, 4, 5].map(day => is_exempt(floats, :float, march(day)))
    == [false, true, true, false]
  expect not is_exempt(floats, :stay_home, march(3))
  expect is_exempt([Exemption { ..floats[0], kind: none }], each(Kind.all), march(3))
}
