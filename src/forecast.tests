import server/scenarios
import ./helpers { add_thursdays, approved, draft, editor, march, seen, submitted, writer }
import ./main { play }
import ./pieces { Outlook }
import ./review

with scenarios

fn titles(pieces_shown: [PieceCard]) -> List<Text> { pieces_shown.map(card => card.title) }

test "a draft could fill the first empty date itself, or by freeing another piece" {
  play(() => {
    (ann, eve) = (writer(), editor())
    add_thursdays(eve, 4)
    approved(ann, eve, "Only the 4th", 4, 4)
    approved(ann, eve, "The 11th or 18th", 11, 18)
    approved(ann, eve, "Only the 25th", 25, 25)
    draft(ann, "Direct", 18, 18)
    draft(ann, "Frees nothing", 1, 5)
    draft(ann, "Starts too late", 19, 30)
    freeing = submitted(ann, "Frees one", 10, 12)
    eve.send(Server.review.send_back(seen(eve, submitted(ann, "Returned", 1, 30)), "Shorter."))

    forecast = ann.send(Server.forecast.get())
    expect forecast.first_empty == march(18)
    expect titles(forecast.could_fill) == ["Frees one", "Direct", "Returned"]
    expect ann.send(Server.pieces.one(freeing)).if_approved
      == Outlook { date: march(11), fills_gap: march(18) }

    eve.send(Server.review.approve(seen(eve, freeing)))
    filled = ann.send(Server.forecast.get())
    expect filled.first_empty is none and filled.could_fill.is_empty()
  })
}

test "pieces that are crowded out or fall between dates are likely to expire" {
  play(() => {
    (ann, eve) = (writer(), editor())
    add_thursdays(eve, 2)
    for (title, earliest, latest) in [
      ("A", 1, 4), ("Between", 5, 10), ("Crowded", 1, 5), ("B", 11, 11), ("Lasts", 1, 12),
    ] {
      approved(ann, eve, title, earliest, latest)
    }

    forecast = ann.send(Server.forecast.get())
    expect titles(forecast.at_risk) == ["Crowded", "Between"]
    expect titles(forecast.reserve) == ["Lasts"]
  })
}

test "the first empty date can be today, but not one that has passed" {
  play(() => {
    eve = editor()
    add_thursdays(eve, 2)
    scenarios.wait(72h)
    expect eve.send(Server.forecast.get()).first_empty == march(4)
    scenarios.wait(24h)
    expect eve.send(Server.forecast.get()).first_empty == march(11)
  })
}
