// The publication dates.
import locale
import ../../src/dates
import ./layout { Shell }

view CalendarScreen() at "/" in Shell {
  live all_dates = await Server.dates.list()

  <main class="flow">
    <h1>"Calendar"</h1>
    <ul class="list">
      for date in @all_dates key date { <li>{locale.date(date)}</li> }
    </ul>
  </main>
}
