// What the scenes share. Each scene starts on Monday, March 1, 2027, just after 09:00 UTC.
import time { Date }
import server/scenarios { TestClient }
import ../share/date_window { DateWindow }
import ./people { invited }
import ./piece { Content }
import ./writing

// A day of March 2027. The count runs on, so 32 is April 1, and 0 is February 28.
pub fn march(day: Int) -> Date {
  Date.of(2027, 3, 1)?.plus_days(day - 1) else panic("no such date")
}

pub fn window(earliest: Int, latest: Int) -> DateWindow {
  DateWindow { earliest: march(earliest), latest: march(latest) }
}

pub fn editor(name: Str = "eve") -> TestClient { invited(name, :editor).0 }
pub fn writer(name: Str = "ann") -> TestClient { invited(name).0 }

pub fn story(title: Str, earliest: Int, latest: Int) -> Content {
  Content { title, window: window(earliest, latest), text: "All about {title}." }
}

// Adds a draft, and returns its id.
pub fn draft(author: TestClient, title: Str, earliest: Int, latest: Int) -> Text {
  author.send(Server.writing.add(story(title, earliest, latest)))
}
