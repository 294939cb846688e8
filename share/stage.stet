// Where a piece stands, as people see it. `tone` is the class that colors its badge and its bar.
pub table Stage | label: Str         | tone: Literal {
  draft         | "Draft"            | "neutral"
  returned      | "Returned"         | "danger"
  submitted     | "In review"        | "primary"
  scheduled     | "Scheduled"        | "success"
  pinned        | "Pinned"           | "success"
  reserve       | "In reserve"       | "success"
  at_risk       | "Likely to expire" | "warning"
  published     | "Published"        | "neutral"
  expired       | "Expired"          | "neutral"
}

// Whether a piece isn't approved, but still could be.
pub fn Stage.is_unfinished(self) -> Bool { self is :draft | :returned | :submitted }
