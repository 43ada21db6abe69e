// A post on the command chart, as it's saved.

// A form shows the message that follows each `where`.
pub type PostTitle = Text
  where not it.is_blank() and it.char_count() <= 60, "Enter a title of up to 60 characters."

// The chart has one top post, which is saved under this id.
pub const top_id = "top"

pub data Holder { user_id: Text, since: Moment }

// A post has room for just one holder, and the top post, which has no parent, always has one.
pub data Post { title: PostTitle, parent_id: Text?, holder: Holder? = none }
  where parent_id is not none or holder is not none
