// How someone steps down from all of their posts at once.
import calls { Seen }
import widgets/dialog
import ../../src/board { ChartPost, Tenure }
import ../../src/off_duty
import ./briefing_form { BriefingField, briefing_draft, task_count }

// What's shown follows each change, but what's confirmed is `asked`, until the server has refused
// that and `on.outdated` has renewed it.
pub view GoOffDutyDialog(
  asked: List<Tenure>,
  held: [ChartPost],
  posts: [ChartPost],
  on.outdated,
  on.close,
) {
  live top = held.first_where(post => post.parent_id is none)
  live may_go = not held.is_empty() and @top is none
  live draft = briefing_draft(on.close: await on.close())

  <dialog.AlertDialog aria-label="Leave all your posts" class="roomy" on.close={@draft.leave()}>
    <form
      on.submit={
        // allow(unchecked-edit): no refresh changes `asked`.
        await Server.off_duty.go(Seen.of(asked), form) catch refusal {
          if refusal.code == "changed_elsewhere" { await on.outdated() }
          fail refusal
        }

        await on.close()
      }
    >
      <hgroup>
        if held.is_empty() {
          <h2>"You're off duty"</h2>
          <p>"You no longer hold any post."</p>
        } else if @top is some(post) {
          <h2>"Hand over {post.title} first"</h2>
          <p>
            "It's the top post, so it can't be left empty. "
            "You can go off duty once a relief has accepted it."
          </p>
        } else {
          <h2>"Go off duty?"</h2>
          <p>"You'll step down from {held.size.with_noun("post", "posts")}, and stay signed in."</p>
        }
      </hgroup>
      if @may_go { <PostsToLeave held={held} posts={posts}/> }
      if @may_go or @draft.has_words {
        <BriefingField
          draft={@draft}
          label="Briefing (optional)"
          posts={if held.size > 1 { "any of these posts" } else { "this post" }}
        />
      }
      <footer>
        <button type="button" on.click={@draft.leave()}>"Cancel"</button>
        if @may_go { <button class="primary">"Step down and go off duty"</button> }
      </footer>
    </form>
  </dialog.AlertDialog>
}

view PostsToLeave(held: [ChartPost], posts: [ChartPost]) {
  live covers = covers_without_me(posts)

  <ul class="list leaving" tabindex="0" aria-label="Your posts">
    for post in held {
      <li>
        <div>
          <strong>{post.title}</strong>
          <p class="muted">
            "{task_count(post)}. {@covers[post.id]} will cover it."
            if post.offer is some(offer) { " The offer to {offer.relief} will end." }
          </p>
        </div>
      </li>
    }
  </ul>
}

// Who would answer for each post, by its id, if this person held none. The top post is someone
// else's, and the chart lists each post before those under it.
fn covers_without_me(posts: [ChartPost]) -> Map<Text, Text> {
  var names = Map<Text, Text>()
  for post in posts {
    names[post.id] = if post.answerer.is_me and post.parent_id is some(above) {
      names[above]
    } else {
      post.answerer.name
    }
  }

  names
}
