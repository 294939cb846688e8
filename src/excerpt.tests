// Such as "…the [ferry] at…".
pub fn bracketed(shown: Excerpt) -> Text {
  body =
    shown.parts.map(part => if part.is_match { Text("[{part.text}]") } else { part.text }).join("")
  (before, after) =
    (if shown.is_cut_before { "…" } else { "" }, if shown.is_cut_after { "…" } else { "" })
  "{before}{body.replace("][", "")}{after}"
}

fn first_place(text: Str, words: [Text]) -> Span? {
  words.flat_map(word => text_search.find_all(text, word)).min_by(span => span.start)
}

fn quote(text: Str, typed: Str) -> Text {
  words = typed.words().list().map(word => Text(word))
  bracketed(around(text, first_place(text, words) else panic("no match"), words))
}

test quote {
  "The café by the FERRY dock.", "ferry cafe" => "The [café] by the [FERRY] dock."
  "A ferry, and a ferryman.", "err"           => "A f[err]y, and a f[err]yman."
  "A ferryman.", "ryman ferry err"            => "A [ferryman]."
  "Cafe\u{301} an der Straße", "cafe strass"  => "[Cafe\u{301}] an der [Straß]e"
  " One,\n\n  two. ", "two"                   => " One,\n\n  [two]. "
}

test "a text of 160 characters is whole, and a longer one is cut" {
  expect quote("{"é".repeat(159)}x", "x") == "{"é".repeat(159)}[x]"
  expect quote("{"é".repeat(160)}x", "x") == "…{"é".repeat(159)}[x]"
  expect quote("x{"é".repeat(159)}", "x") == "[x]{"é".repeat(159)}"
  expect quote("x{"é".repeat(160)}", "x") == "[x]{"é".repeat(159)}…"
}

test "an excerpt is from around the first place, and is cut between words" {
  filler = "seventy ".repeat(40)
  expect quote("{filler}dock {filler}ferry {filler}dock", "ferry dock")
    == "…{"seventy ".repeat(6)}[dock]{" seventy".repeat(13)}…"
}

test "a text with few spaces still gets a full excerpt" {
  expect quote("{"河".repeat(200)} ferry {"河".repeat(200)}", "ferry")
    == "…{"河".repeat(49)} [ferry] {"河".repeat(104)}…"
}

test "a cut doesn't part a letter from its accents, or split an emoji" {
  letter = each("e\u{301}\u{323}", "👩\u{200d}🌾")
  expect quote("{letter.repeat(99)}x{letter.repeat(99)}", "x")
    == "…{letter.repeat(16)}[x]{letter.repeat(37)}…"
}

test "a long match is shown whole if it fits, and is highlighted if it doesn't" {
  filler = "-".repeat(200)
  expect quote("{filler}{"x".repeat(150)}{filler}", "x".repeat(150))
    == "…{"-".repeat(10)}[{"x".repeat(150)}]…"
  expect quote("{filler}{"x".repeat(170)}", "x".repeat(170)) == "…[{"x".repeat(160)}]…"
  expect quote("É{"\u{301}".repeat(160)}", "e") == "[É{"\u{301}".repeat(159)}]…"
}

table Bit | text: Str {
  word    | "Ferry"
  space   | " "
  line    | "\n"
  wide    | "\u{3000}"
  accent  | "\u{301}"
  sharp   | "ß"
  letter  | "s"
  chinese | "河"
  flag    | "🇮🇪"
  joiner  | "\u{200d}"
}

type Count = Int where 1 <= it <= 70
type Run = (Bit, Count)

fn spelled(runs: [Run]) -> Text { runs.map(((bit, count)) => bit.text.repeat(count)).join("") }

test "any excerpt is a stretch of its text, with the first match and only matches marked" (
  before: List<Run>,
  after: List<Run>,
  bits: List<Bit>,
) {
  text = "{spelled(before)}É{spelled(after)}"
  words = bits.map(bit => text_search.fold(bit.text)).filter(it => not it.is_blank()) + [Text("é")]
  first = first_place(text, words) else panic("no match")
  found = around(text, first, words)
  shown = found.parts.map(part => part.text).join("")
  expect shown.char_count() <= 160
  if text.char_count() <= 160 { expect shown == text }

  // The first highlight is the first match, which says where the excerpt begins.
  lead = if found.parts[0].is_match { 0 } else { found.parts[0].text.size }
  (start, end) = (first.start - lead, first.start - lead + shown.size)
  expect text[start..end] == shown
  expect text[first.start..end].starts_with(text[first.start..first.end].first_chars(160))
  expect (found.is_cut_before, found.is_cut_after) == (start > 0, end < text.size)

  matches = words.flat_map(word => text_search.find_all(shown, word))
  expect found.parts.flat_map(part => List.filled(part.text.size, part.is_match))
    == List.filled_by(shown.size, at => matches.any(span => span.start <= at < span.end))
}
