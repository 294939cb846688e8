// Add each new form that takes a long text to this table.
import test_tabs { BrowserTab }
import server/scenarios { wait }
import ../dates
import ../review
import ../helpers { editor, march, seen, submitted }
import ../main { play }

with scenarios, test_tabs

table LongForm | opened_by: Str     | field: Str {
  new_piece    | "New piece"        | "Text"
  edited_piece | "Edit"             | "Text"
  note         | "Return to writer" | "What should change?"
  reason       | "Correct Mar 1"    | "Reason"
  recording    | "Record an issue"  | "Reason"
}

type WayOut = cancel | escape | back | reload | close_tab

test "however someone leaves a form, their text is kept unless they agree to discard it" {
  set_time_limit(5m)
  (form, way_out) = (each(LongForm.all), each(WayOut.all))
  play(() => {
    eve = editor()
    id = submitted(eve, "Frogs", 1, 20)
    var tab = eve.open_tab("/pieces")
    if form is :reason | :recording {
      eve.send(Server.review.approve(seen(eve, id)))
      _ = eve.send(Server.dates.add(march(1), :daily, 1))
      eve.send(Server.dates.mark_sent(march(1), id))
      tab.click("Calendar")
      tab.click("Past")
    } else {
      tab.click("Frogs")
    }

    start = tab.address()
    tab.click(form.opened_by)
    tab.type(form.field, "A day's work.")
    wait(5s)
    match way_out {
      :cancel => tab.click("Cancel")
      :escape => tab.press("escape")
      :back => tab.back()
      :reload => tab.reload()
      :close_tab => {
        tab.close()
        tab = eve.open_tab("/")
      }
    }

    tab.visit(start)
    tab.click(form.opened_by)
    expect tab.value(form.field) == "A day's work."
  })
}
