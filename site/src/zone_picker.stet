// Says when a day ends, and lets an editor change that.
import calls
import locale
import widgets/combobox
import widgets/dialog
import ../../src/time_zone

pub view ZoneNote(name: Str, is_editor: Bool) {
  var is_choosing = false

  <div class="row">
    <p class="muted">"Each day ends at midnight, {label_of(name)}."</p>
    if is_editor {
      <button class="link" on.click={@is_choosing = true}>"Change the time zone"</button>
    }
  </div>
  if @is_choosing { <ZoneDialog on.close={@is_choosing = false}/> }
}

view ZoneDialog(on.close) {
  var typed = ""
  live matches = Server.time_zone.search(@typed)
  live listed = @matches else []
  live last_listed = calls.keep_previous(@matches)  // A pick starts another search.

  <dialog.Dialog aria-label="Choose a time zone" on.close={on.close()}>
    <form
      on.submit={
        chosen = @last_listed.value?.first_where(zone => label_of(zone.name) == @typed.trim())
          else fail calls.invalid("Choose one of the options.", field: "name")
        // allow(unchecked-edit): The field starts blank, and not from the saved zone.
        await Server.time_zone.set(chosen.name)
        on.close()
      }
    >
      <h2>"Where is the newsletter published?"</h2>
      // A SearchableSelect has only labels, and one with a time would stop matching the field.
      <combobox.Combobox
        aria-label="Time zone"
        placeholder="Search for the nearest large city"
        name="name"
        text={@typed}
        options={@listed.map(zone => zone.name)}
        no_options={if @matches is none { "" } else { none }}
        on.input={@typed = value}
        on.pick={@typed = label_of(value)}
        required
      >
        view row(name) {
          "{label_of(name)} "
          if @listed.first_where(zone => zone.name == name) is some(zone) {
            <span class="zone-time muted">{locale.time(zone.time)}</span>
          }
        }
      </combobox.Combobox>
      <footer>
        <button type="button" on.click={on.close()}>"Cancel"</button>
        <button class="primary">"Save"</button>
      </footer>
    </form>
  </dialog.Dialog>
}

fn label_of(name: Str) -> Text { name.replace("_", " ") }
