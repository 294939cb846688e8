// How dates and counts are put into words.
import locale
import time { Date }
import ../../share/date_window { DateWindow }

var this_year = time.date(Clock.now()).year

// "Mar 4", with the year if it isn't this one.
pub fn day(date: Date) -> Text {
  if date.year == 0 { return "{date}" }  // `locale` would write it just like the year 1.
  locale.date(date, if date.year == @this_year { :month_and_day } else { :medium })
}

pub fn weekday_and_day(date: Date) -> Text { "{locale.date(date, :weekday)}, {day(date)}" }

pub fn span(window: DateWindow) -> Text {
  if window.earliest == window.latest { return "{day(window.latest)} only" }
  "{day(window.earliest)} – {day(window.latest)}"
}

pub fn word_count(text: Str) -> Text { text.bytes.words().list().size.with_noun("word", "words") }
