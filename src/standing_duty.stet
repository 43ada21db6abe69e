// A post's standing duty, as it's saved. It names no person, so it outlasts whoever added it.
import server/saved_state { ChangeTime }
import server/store
import ./task { Description, Priority, TaskTitle }

pub type MinutesAllowed = Int where 1 <= it <= 1_440, "Allow from 1 to 1,440 minutes."

// In minutes.
pub type Interval = Int where 5 <= it <= 1_440, "Enter an interval of 5 to 1,440 minutes."

pub type Kind = on_arrival | repeating(interval: Interval)

pub data DutyDetails {
  title: TaskTitle,
  kind: Kind,
  priority: Priority = :routine,
  minutes_allowed: MinutesAllowed? = none,
  description: Description = "",
}

// A paused duty's `next_round` goes on moving, so that it resumes on its old schedule.
pub data Duty {
  post_id: Text,
  details: DutyDetails,
  next_round: Moment?,
  is_paused: Bool = false,
  description_id: Text? = none,  // Where its tasks find its description, if it has one.
} where (next_round is none) == (details.kind is :on_arrival)

// How many of its rounds have come by `now`, from `next_round` on.
pub fn Duty.rounds_by(self, now: Moment) -> Int {
  claim result >= 0
  claim if (@details.kind, @next_round) is (:repeating(interval), some(first)) {
    // Each of those has come, and the one after them hasn't.
    waited = now.micros() - first.micros()
    (result == 0 or (result - 1) * interval * 60_000_000 <= waited)
      and waited < result * interval * 60_000_000
  } else {
    result == 0
  }

  (:repeating(interval), some(first)) = (@details.kind, @next_round) else return 0
  if now < first { 0 } else { (now - first) / (1m * interval) + 1 }
}

// The duty with its next round moved past those.
pub fn Duty.after_rounds_by(self, now: ChangeTime) -> Duty {
  claim result == Duty { ..self, next_round: result.next_round }
  claim if result.next_round is some(round) { round > now }
  claim if (@details.kind, @next_round) is (:repeating(interval), some(first)) {
    result.next_round?.micros() == first.micros() + @rounds_by(now) * interval * 60_000_000
  }

  (:repeating(interval), some(first)) = (@details.kind, @next_round) else return copy self
  Duty { ..self, next_round: first + 1m * interval * @rounds_by(now) }
}

pub const max_duties = 500

pub data DutyIndexes { post: store.Index<Text>, next_round: store.Due }

pub DutyIndexes is store.Indexes<Text, Duty> {
  fn add_keys(edit self, _id: Text, duty: Duty) {
    @post.add(duty.post_id)
    @next_round.add(duty.next_round)
  }
}
