// A post's standing duty, as it's saved. It names no person, so it outlasts whoever added it.
import server/store
import ./task { Description, Priority, TaskTitle }

pub type MinutesAllowed = Int where 1 <= it <= 1_440, "Allow from 1 to 1,440 minutes."

// In minutes.
pub type Interval = Int where 5 <= it <= 1_440, "Enter an interval of 5 to 1,440 minutes."

pub type Kind = on_arrival | repeating(interval: Interval)

pub data DutyDetails {
  title: TaskTitle,
  kind: Kind,
  priority: Priority = :routine,
  minutes_allowed: MinutesAllowed? = none,
  description: Description = "",
}

pub data Duty { post_id: Text, details: DutyDetails, next_round: Moment?, is_paused: Bool = false }
  where (next_round is none) == (details.kind is :on_arrival)

pub const max_duties = 500

pub data DutyIndexes { post: store.Index<Text> }

pub DutyIndexes is store.Indexes<Text, Duty> {
  fn add_keys(edit self, _id: Text, duty: Duty) { @post.add(duty.post_id) }
}
