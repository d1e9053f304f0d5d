import ./helpers { february, march, small_league }

// Five weeks, from 20 February to 26 March.
fn five_weeks() -> League { League { ..small_league(), last_night: march(26) } }

expect weeks(five_weeks()) == 5
expect middle(five_weeks(), march(9)).to_fixed(3) == "50.000"
expect extent(five_weeks(), february(27), march(12)) == Extent { left: 20.0, width: 40.0 }
expect extent(five_weeks(), march(20), march(31)) == Extent { left: 80.0, width: 20.0 }
expect extent(five_weeks(), march(27), march(31)) is none
expect [night_at(five_weeks(), -1.0), night_at(five_weeks(), 2.0)] == [february(23), march(26)]

expect [-1.0, -0.02, -0.01, 0.01, 0.02].map(it => nights_carried(five_weeks(), it))
  == [-35, -1, 0, 0, 1]

expect months(five_weeks()) == [(february(1), february(28)), (march(1), march(31))]
expect mat_rows([0, 7, 8, 10, 14, 15]) == [0, 0, 1, 2, 0, 1]

test "pointing at a night's peg finds that night" {
  night = march(each(1..=26))
  expect night_at(five_weeks(), middle(five_weeks(), night) / 100.0) == night
}
