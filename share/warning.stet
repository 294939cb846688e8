// The warning that today's piece would change, which both the server and the page give.

// The titles of today's piece before and after a change. There's none if there's no issue today, or
// that's empty.
pub data Swap { was: Text?, would_be: Text? }

pub fn Swap.sentence(self) -> Text {
  "Today's piece would change, from {quoted(@was)} to {quoted(@would_be)}."
}

pub fn quoted(title: Text?) -> Text { "“{title else return "nothing"}”" }

// Begins the code of a refusal that's only this warning. To go on, make the same call again with
// that whole code as `warned`.
pub const code_prefix = "takes-off-"
