// One of the posts that this person holds.
import locale
import ../../src/board { ChartPost, Tenure }
import ../../src/briefings
import ./briefing_quote { BriefingQuote }
import ./clock
import ./post_actions { PostActions }

pub view HeldPost(post: ChartPost, tenure: Tenure, posts: [ChartPost]) {
  live carried = posts.filter(other => other.nearest_filled_id == post.id)
  live covered = @carried.filter(other => other.id != post.id)

  <div class="card stack held">
    <hgroup>
      <h2><a class="quiet" href="/posts/{post.id}">{post.title}</a></h2>
      <p>"Yours since {clock.short_time(tenure.since, clock.now)}"</p>
    </hgroup>
    if not @covered.is_empty() {
      <p class="covered">
        "You also cover {locale.list(@covered.map(other => Text(other.title)))}."
      </p>
    }
    for other in @carried { <LatestBriefing post={other}/> }
    <PostActions post={post} tenure={tenure}/>
  </div>
}

view LatestBriefing(post: ChartPost) {
  live latest = Server.briefings.latest_for_me(post.id)

  if @latest is some(some(briefing)) {
    <details>
      <summary>"Briefing for {post.title}"</summary>
      <BriefingQuote briefing={briefing}/>
    </details>
  }
}
