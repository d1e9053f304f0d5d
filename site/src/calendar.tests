const tuesday = night_of(2027, 1, 5)

expect short_date(tuesday) == "Tue 5 Jan"
expect long_date(night_of(2028, 2, 29)) == "Tuesday 29 February"
expect date_span(tuesday, tuesday) == "Tue 5 Jan"
expect date_span(tuesday - 15, tuesday) == "21 Dec – 5 Jan"
expect on_or_after(tuesday, :tuesday) == tuesday
expect on_or_after(tuesday, :monday) == tuesday + 6

test "weekdays agree with the standard library's" (night: Night) {
  expect Int(weekday_of(night)) + 1 == date_of(night).weekday()
}

type StartDay = Int where 0 <= it < 4 * 366

test "spans that start together and end apart never read the same" (day: StartDay) {
  from = tuesday + day
  var lengths = Map<Text, Int>()
  for length in 0..800 {
    expect lengths.get_or_insert(date_span(from, from + length), length) == length
  }
}
