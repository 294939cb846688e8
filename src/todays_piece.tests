// Which changes get the warning about today's piece. screens/todays_warning.tests has its dialog.
import server/scenarios
import ./helpers { Sample, approved, calendar, march, rewrite, sample, seen, wait_until }
import ./main { play }
import ./pins
import ./review

with scenarios

test "nothing is asked on the day before an issue" {
  play(() => {
    Sample { ann, eve, a, b, .. } = sample()
    wait_until(march(3))
    eve.send(Server.pins.pin(march(4), seen(eve, a)))
    eve.send(Server.pins.unpin(march(4), a))
    eve.send(Server.pins.pin(march(11), seen(eve, b)))
    eve.send(Server.pins.unpin(march(11), b))
    eve.send(Server.review.send_back(seen(eve, b), "Shorter."))
    approved(ann, eve, "X", 1, 5)
    expect calendar(eve) == "X4 C11 A18"
  })
}

test "nothing is asked when today's piece is pinned to today, or unpinned again" {
  play(() => {
    Sample { ann, eve, b, .. } = sample()
    wait_until(march(4))
    eve.send(Server.pins.pin(march(4), seen(eve, b)))
    expect calendar(eve) == "B4 C11 A18"
    eve.send(Server.pins.unpin(march(4), b))
    expect calendar(eve) == "B4 C11 A18"
    expect rewrite(ann, b, "Changed.") fails e and e.message.contains("goes out today")
  })
}
