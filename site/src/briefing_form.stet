// What the dialogs that take a briefing share.
import widgets/dialog
import ../../src/board { ChartPost }

// What has been typed in one dialog. Its Escape and Cancel call `leave`, which asks before it
// discards any words, and then sends `on.close`.
pub helper briefing_draft(on.close) {
  var typed = ""
  pub live has_words = not @typed.is_blank()

  pub fn set(words: Str) { @typed = words }

  pub action leave() {
    skip if running

    if not @has_words or await confirm_discarding() { await on.close() }
  }
}

fn confirm_discarding() -> Bool {
  is_discarded = await dialog.confirm(
    "Discard this briefing?",
    detail: "It hasn't been sent, and no draft is kept.",
    accept: "Discard",
    decline: "Keep writing",
    is_destructive: true,
  )

  // A browser may send the Escape that declined this to the form too, which mustn't ask again.
  await sleep(0ms)
  is_discarded
}

// The device may be shared, so it stores nothing that's typed here.
pub view BriefingField(draft: briefing_draft, label: Str, posts: Str = "this post", ...textarea) {
  <div>
    <label>
      {label}
      <textarea
        name="note"
        aria-describedby="readers"
        data-never-store=""
        on.input={draft.set(value)}
        ...
      ></textarea>
    </label>
    <small id="readers" class="muted">
      "Coordinators, and anyone who later holds, covers or is offered {posts}, can read this."
    </small>
  </div>
}

// The open tasks that would leave with a post.
pub fn task_count(post: ChartPost) -> Text {
  post.carried_tasks.with_noun("open task", "open tasks")
}
