// A post on the command chart, as it's saved.
import server/store

// A form shows the message that follows each `where`.
pub type PostTitle = Text
  where not it.is_blank() and it.char_count() <= 60, "Enter a title of up to 60 characters."

pub type Purpose = Text where it.char_count() <= 500, "Keep this to 500 characters."

pub data PostDetails { title: PostTitle, purpose: Purpose = "" }

// The chart has one top post, which is saved under this id.
pub const top_id = "top"

// Disabling someone empties all their posts in one change, so that has to fit in one.
pub const max_posts = 2_000

// `id` is also that of the offer's briefing.
pub data Offer { id: Text, relief_id: Text, at: Moment }

// An offer is part of its holder, so it can't outlast their time in the post. `declined_by` is
// whoever turned down the last one.
pub data Holder { user_id: Text, since: Moment, offer: Offer? = none, declined_by: Text? = none }

// A post has room for just one holder, and the top post, which has no parent, always has one.
// `position` orders the posts that share a parent.
pub data Post { details: PostDetails, parent_id: Text?, position: Int = 0, holder: Holder? = none }
  where parent_id is not none or holder is not none

pub data PostIndexes { parent: store.Index<Text>, relief: store.Index<Text> }

pub PostIndexes is store.Indexes<Text, Post> {
  fn add_keys(edit self, _id: Text, post: Post) {
    if post.parent_id is some(parent_id) { @parent.add(parent_id) }
    if post.holder?.offer is some(offer) { @relief.add(offer.relief_id) }
  }
}

pub type BriefingNote = Text
  where not it.is_blank() and it.char_count() <= 4_000,
    "Write a briefing of up to 4,000 characters."

// A note that's left on stepping down has no relief.
pub data Briefing { author_id: Text, relief_id: Text?, at: Moment, note: BriefingNote }
