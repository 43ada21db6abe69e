import ../post { Holder, Offer }

test "a briefing stays as it was written while its post lasts" {
  rule = "a briefing stays as it was written while its post lasts"
  expect broken_if_logged("cora", db => db.briefings.put(("media", "1"), briefing("Fire"))) == rule
  expect broken_if_logged("cora", db => db.briefings.remove(("media", "1"))) == rule
}

test "a briefing belongs to the post that it's filed under" {
  expect broken_if_logged(
    "bo",
    db => db.briefings.put(("shelter", "2"), briefing("Fire", "shelter")),
  ) == ""
  expect broken_if_logged("bo", db => db.briefings.put(("shelter", "2"), briefing("Fire", "media")))
    == "a briefing belongs to the post that it's filed under"
}

test "an open offer has its briefing" {
  offered = Holder {
    ..held_by("bo"),
    offer: Offer { id: "2", relief_id: id_of("cy"), at: Moment.epoch() },
  }

  (post_id, id) = (each("shelter", "media"), each("2", "3"))
  broken = broken_if_logged("bo", db => {
    seat(edit db, "shelter", offered)
    db.briefings.insert((post_id, id), briefing("Fire", post_id))
  })

  expect broken
    == if post_id == "shelter" and id == "2" { "" } else { "an open offer has its briefing" }
}
