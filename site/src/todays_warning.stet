// Asks an editor before their decision takes a piece off today's issue.
import calls { CallError }
import widgets/dialog
import ../../share/warning

// Returns false if they cancel. `send` passes on the warning that they've accepted, if any. They're
// asked again if the change has become a different one meanwhile.
pub fn send_or_ask(accept: Str, send: fn(Text?) fails CallError) -> Bool {
  var warned: Text? = none
  loop {
    await send(warned) catch refusal {
      if refusal.code?.starts_with(warning.code_prefix) != true { fail refusal }
      if not await dialog.confirm("Change today's piece?", refusal.message, accept: accept) {
        return false
      }

      warned = refusal.code
      continue
    }

    return true
  }
}
