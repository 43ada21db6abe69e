// How coordinators set up a post's standing duties.
import calls { Edit, Seen }
import server/backend { Staff, Tx }
import ./access
import ./logbook
import ./raising
import ./standing_duty { Duty, DutyDetails, Kind, max_duties }
import ./state { State }
import ./task { Description }

// A duty as someone saw it. This leaves out its next round, which moves by itself.
pub data DutyVersion { id: Text, details: DutyDetails, is_paused: Bool }

fn DutyVersion.new(id: Str, duty: Duty) -> DutyVersion {
  DutyVersion { id, details: duty.details, is_paused: duty.is_paused }
}

pub data ListedDuty { version: DutyVersion, next_round: Moment? }

// In the order that they were added.
pub fn of_post(db: State, post_id: Str) -> List<ListedDuty> {
  db.standing_duties.all_with_key(it => it.post, post_id).map(row => {
    duty = row.value()
    ListedDuty { version: DutyVersion(row.key(), duty), next_round: duty.next_round }
  })
}

export mutation add(
  _: Staff,
  edit db: State,
  edit tx: Tx,
  post_id: Text,
  details: DutyDetails,
  next_round: Moment?,
) -> Text {
  post = access.post(db, post_id)
  check_next_round(details.kind, next_round, tx.now)
  if db.standing_duties.size() >= max_duties {
    fail calls.invalid("The center has room for 500 standing duties. One has to be removed first.")
  }

  id = tx.new_id()
  description_id = file_description(edit db, edit tx, details.description)
  db.standing_duties.insert(id, Duty { post_id, details, next_round, description_id })
  deed = "gave {post.details.title} the standing duty “{details.title}”"
  logbook.record(edit db, edit tx, :chart(post_id), deed)
  id
}

// The next round only moves if `next_round` is given. It's no part of the Edit, so that a round
// which comes while someone is typing is neither put back nor taken for a rival's change.
export mutation update(
  _: Staff,
  edit db: State,
  edit tx: Tx,
  id: Text,
  change: Edit<DutyDetails>,
  next_round: Moment?,
) -> DutyDetails {
  raising.catch_up(edit db, edit tx, id)
  saved = access.standing_duty(db, id)
  details = change.over(saved.details)
  if (details.kind is :on_arrival) != (saved.details.kind is :on_arrival) {
    fail calls.invalid("A standing duty's kind can't be changed. Add another in its place.")
  }

  if next_round is not none { check_next_round(details.kind, next_round, tx.now) }
  edited = Duty {
    ..saved,
    details,
    next_round: if next_round is none { saved.next_round } else { next_round },
    description_id: if details.description == saved.details.description {
      saved.description_id
    } else {
      file_description(edit db, edit tx, details.description)
    },
  }

  if edited == saved { return details }
  db.standing_duties.put(id, edited)
  renaming = if details.title == saved.details.title {
    ""
  } else {
    ", and renamed it “{details.title}”"
  }

  logbook.record(edit db, edit tx, :chart(saved.post_id), "edited {mention(db, saved)}{renaming}")
  details
}

export mutation set_paused(
  _: Staff,
  edit db: State,
  edit tx: Tx,
  seen: Seen<DutyVersion>,
  is_paused: Bool,
) {
  id = seen.value.id
  raising.catch_up(edit db, edit tx, id)
  saved = access.standing_duty(db, id)
  seen.check_unchanged(DutyVersion(id, saved))
  if saved.is_paused == is_paused { return }
  db.standing_duties.put(id, Duty { ..saved, is_paused })
  verb = if is_paused { "paused" } else { "resumed" }
  logbook.record(edit db, edit tx, :chart(saved.post_id), "{verb} {mention(db, saved)}")
}

export mutation remove(_: Staff, edit db: State, edit tx: Tx, seen: Seen<DutyVersion>) {
  id = seen.value.id
  raising.catch_up(edit db, edit tx, id)
  saved = access.standing_duty(db, id)
  seen.check_unchanged(DutyVersion(id, saved))
  db.standing_duties.remove(id)
  logbook.record(edit db, edit tx, :chart(saved.post_id), "removed {mention(db, saved)}")
}

// For a post that's being removed. Nobody can arrive there again, but its rounds still need doing.
pub fn pass_up(edit db: State, post_id: Str, parent_id: Str) {
  proved require parent_id != post_id
  claim identical(db, State { ..old db, standing_duties: db.standing_duties })
  claim db.standing_duties.size() <= (old db.standing_duties).size()
  claim every id: Text {
    was = (old db.standing_duties).row(id)
    identical(
      db.standing_duties.row(id),
      if was?.post_id == post_id { passed_up(was, parent_id) } else { was },
    )
  }

  ids = db.standing_duties.all_with_key(it => it.post, post_id).keys()
  for _done, id in ids {
    invariant db.standing_duties.size() <= (old db.standing_duties).size()
    invariant every other: Text {
      was = (old db.standing_duties).row(other)
      identical(
        db.standing_duties.row(other),
        if ids[.._done].has(other) { passed_up(was, parent_id) } else { was },
      )
    }

    if db.standing_duties.get(id)?.details.kind == :on_arrival {
      db.standing_duties.remove(id)
    } else {
      _ = db.standing_duties.update(id, duty => { duty.post_id = parent_id })
    }
  }
}

spec fn passed_up(was: Duty?, parent_id: Text) -> Duty? {
  duty = try was
  if duty.details.kind is :on_arrival { none } else { Duty { ..duty, post_id: parent_id } }
}

fn file_description(edit db: State, edit tx: Tx, description: Description) -> Text? {
  if description.is_empty() { return none }
  id = tx.new_id()
  db.descriptions.insert(id, description)
  id
}

// A round at this very moment may already have come, so that counts as the past.
fn check_next_round(kind: Kind, next_round: Moment?, now: Moment) {
  refusal = match (kind, next_round) {
    (:on_arrival, some(_)) => "An arrival duty has no rounds."
    (:repeating(_), none) => "Say when its next round is."
    (:repeating(_), some(round)) if round <= now => "That time has already passed."
    else => return
  }

  fail calls.invalid(refusal, field: "next_round")
}

fn mention(db: State, duty: Duty) -> Text {
  "{access.post(db, duty.post_id).details.title}'s standing duty “{duty.details.title}”"
}
