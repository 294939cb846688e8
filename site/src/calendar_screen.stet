// The publication dates.
import locale
import ../../src/dates
import ./layout { Layout }

view CalendarScreen() at "/" in Layout {
  live all_dates = await Server.dates.list()

  <header>
    <h1>"Calendar"</h1>
    <button on.click={Server.sign_out("/")}>"Sign out"</button>
  </header>
  <ul class="list">
    for date in @all_dates key date { <li>{locale.date(date)}</li> }
  </ul>
}
