// The publication dates.
import locale
import ../../src/dates
import ./layout { Shell }

view CalendarScreen() at "/" in Shell {
  live calendar = await Server.dates.list()

  <main class="flow">
    <h1>"Calendar"</h1>
    <ul class="list">
      for issue in @calendar.coming {
        <li>"{locale.date(issue.date)}: {issue.piece?.title else "Empty"}"</li>
      }
    </ul>
  </main>
}
