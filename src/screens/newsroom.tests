// A neighborhood newsletter with nine Thursdays ahead of it, for page tests and for screenshots.
import server/scenarios { TestClient }
import ../helpers {
  add_thursdays, approved, draft, editor, march, rewrite, seen, submitted, writer,
}
import ../pins
import ../review
import ../writing

pub data Newsroom {
  eve: TestClient,
  amara: TestClient,
  tomas: TestClient,
  ferry_id: Text,
  bees_id: Text,
}

// Worked out by hand, the dates get Seeds, Bakery, Library (pinned), Herons and Bridge. April 8 is
// empty, April 15 has Market, and the last two are empty.
pub fn newsroom() -> Newsroom {
  (eve, amara, tomas) = (editor("Eve"), writer("Amara"), writer("Tomas"))
  add_thursdays(eve, 9)
  approved(amara, eve, "Seeds to start indoors now", 1, 6)
  approved(tomas, eve, "Maple tapping in the park", 1, 9)
  approved(tomas, eve, "The bakery that opens at four", 1, 20)
  approved(amara, eve, "A history of the iron bridge", 1, 41)
  approved(amara, eve, "The herons are back", 15, 28)
  approved(tomas, eve, "Where to watch the parade", 14, 17)
  approved(eve, eve, "Market season opens", 44, 50)
  approved(tomas, eve, "Five swimming holes, ranked", 85, 170)
  library = approved(eve, eve, "The library turns 100", 10, 30)
  eve.send(Server.pins.pin(march(18), seen(eve, library)))

  submitted(amara, "Summer camps with places left", 55, 80)
  ferry_id = draft(tomas, "Last crossing of the old ferry", 30, 60)
  rewrite(tomas, ferry_id, ferry_text)
  tomas.send(Server.writing.submit(seen(tomas, ferry_id)))
  bees_id = submitted(amara, "Keeping bees on a balcony", 35, 70)
  eve.send(
    Server.review.send_back(
      seen(eve, bees_id),
      "Lovely opening. Could you add what a permit costs?",
    )
  )
  draft(amara, "Pranks this town fell for", 32, 32)
  Newsroom { eve, amara, tomas, ferry_id, bees_id }
}

pub const ferry_text = """
  At 6:40 on the last Friday in April, Ruth Okafor will cast off for the final time. She has made the crossing some ninety thousand times.

  “People think it's the same trip,” she says. “It has never once been the same river.”
  """
