// Says when a day ends, and lets an editor change that.
import widgets/combobox
import widgets/dialog
import ../../src/time_zone

pub view ZoneNote(name: Str, is_editor: Bool) {
  var is_choosing = false

  <div class="row">
    <p class="muted">"Each day ends at midnight, {option_for(name).label}."</p>
    if is_editor {
      <button class="link" on.click={@is_choosing = true}>"Change the time zone"</button>
    }
  </div>
  if @is_choosing { <ZoneDialog on.close={@is_choosing = false}/> }
}

view ZoneDialog(on.close) {
  var typed = ""
  live matches = Server.time_zone.search(@typed)

  <dialog.Dialog aria-label="Choose a time zone" on.close={on.close()}>
    <form
      on.submit={
        // allow(unchecked-edit): The field starts blank, and not from the saved zone.
        await Server.time_zone.set(form)
        on.close()
      }
    >
      <h2>"Where is the newsletter published?"</h2>
      <combobox.SearchableSelect
        aria-label="Time zone"
        placeholder="Search for the nearest large city"
        name="name"
        options={@matches.map(names => names.map(it => option_for(it)))}
        on.search={@typed = value}
        required
      />
      <footer>
        <button type="button" on.click={on.close()}>"Cancel"</button>
        <button class="primary">"Save"</button>
      </footer>
    </form>
  </dialog.Dialog>
}

fn option_for(name: Str) -> combobox.Option {
  combobox.Option { value: name, label: name.replace("_", " ") }
}
