// A post on the command chart, as it's saved.
import server/store

// A form shows the message that follows each `where`.
pub type PostTitle = Text
  where not it.is_blank() and it.char_count() <= 60, "Enter a title of up to 60 characters."

pub type Purpose = Text where it.char_count() <= 500, "Keep this to 500 characters."

pub data PostDetails { title: PostTitle, purpose: Purpose = "" }

// The chart has one top post, which is saved under this id.
pub const top_id = "top"

pub data Holder { user_id: Text, since: Moment }

// A post has room for just one holder, and the top post, which has no parent, always has one.
// `position` orders the posts that share a parent.
pub data Post { details: PostDetails, parent_id: Text?, position: Int = 0, holder: Holder? = none }
  where parent_id is not none or holder is not none

pub data PostIndexes { parent: store.Index<Text> }

pub PostIndexes is store.Indexes<Text, Post> {
  fn add_keys(edit self, _id: Text, post: Post) {
    if post.parent_id is some(parent_id) { @parent.add(parent_id) }
  }
}
