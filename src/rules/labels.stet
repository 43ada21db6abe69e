// The rules on people's names and posts' titles.
part of rules

pub fn on_labels(before: State, after: State, edit tx: Tx) {
  kept_names = tx.keeps_rule("a new name looks like no other", names_stand_apart(before, after))
  proved require kept_names

  kept_bylines = tx.keeps_rule(
    "a new name doesn't read like a change of name",
    names_mimic_no_renaming(before, after),
  )
  proved require kept_bylines

  tx.guard_rule("a new title looks like no other", titles_stand_apart(before, after))

  tx.guard_rule("a new name or title is on one line", labels_are_one_line(before, after))

  tx.guard_rule("only a coordinator can set someone else's name", named_by_right(before, after, tx))
}

// These only judge a label as it's given, so any that an earlier release saved can stay.
fn names_stand_apart(before: State, after: State) -> Bool {
  after.names.all_changes(before.names, (id, old_name, new_name) => {
    name = new_name else return true
    old_name == name
      or (labels.is_legible(name) and after.names.all()
        .to_list()
        .all(((other_id, other)) => { other_id == id or labels.key(other) != labels.key(name) }))
  })
}

fn names_mimic_no_renaming(before: State, after: State) -> Bool {
  after.names.all_new_values(
    before.names,
    name => Text(name),
    name => not labels.mimics_renaming(name),
  )
}

fn titles_stand_apart(before: State, after: State) -> Bool {
  after.posts.all_changes(before.posts, (id, old_post, new_post) => {
    title = new_post?.details.title else return true
    old_post?.details.title == title
      or (labels.is_legible(title) and after.posts.all().to_list().all(((other_id, other)) => {
        other_id == id or labels.key(other.details.title) != labels.key(title)
      }))
  })
}

fn labels_are_one_line(before: State, after: State) -> Bool {
  after.names.all_new_values(before.names, name => Text(name), name => labels.is_one_line(name))
    and after.posts.all_new_values(
      before.posts,
      post => Text(post.details.title),
      title => labels.is_one_line(title),
    )
}

// A name also goes with its account, when an invitation that has ended is cleared away.
fn named_by_right(before: State, after: State, tx: Tx) -> Bool {
  is_coordinator(tx) or after.names.all_changes(before.names, (id, _, new_name) => {
    id == tx.user_id or (new_name is none and tx.members.get(id) is none)
  })
}
