// What the tests share. Their clock starts on Monday 1 March 2027.
import ./calendar { Night, night_of }
import ./league { League, Pub, Team }

pub fn march(day: Int) -> Night { night_of(2027, 3, day) }
pub fn february(day: Int) -> Night { night_of(2027, 2, day) }

// Four teams, of which the first two share a pub. They play on Tuesdays, and replay on Thursdays.
pub fn small_league() -> League {
  League {
    name: "Dale League",
    pubs: [Pub { name: "Fleece" }, Pub { name: "Crown" }, Pub { name: "Drovers" }],
    teams: [
      Team { name: "Aces", venue: 0 },
      Team { name: "Bobbins", venue: 0 },
      Team { name: "Cobblers", venue: 1 },
      Team { name: "Dyers", venue: 2 },
    ],
    first_night: february(23),
    last_night: night_of(2027, 4, 8),
    spare_days: [:thursday],
  }
}
