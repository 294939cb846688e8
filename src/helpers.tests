// What the scenes share. Each scene starts on Monday, March 1, 2027, just after 09:00 UTC.
import time { Date }
import server/scenarios { TestClient }
import ./people { invited }

// A day of March 2027. The count runs on, so 32 is April 1, and 0 is February 28.
pub fn march(day: Int) -> Date {
  Date.of(2027, 3, 1)?.plus_days(day - 1) else panic("no such date")
}

pub fn editor(name: Str = "eve") -> TestClient { invited(name, :editor).0 }
pub fn writer(name: Str = "ann") -> TestClient { invited(name).0 }
