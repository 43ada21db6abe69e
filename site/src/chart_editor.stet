// Where a coordinator draws up the chart.
import calls
import editing { Draft }
import icons { Icon }
import extra/tree_view
import extra/tree_view/movable
import extra/viewers/trees
import widgets/dialog
import ../../src/account
import ../../src/board { ChartPost, PostName }
import ../../src/chart
import ../../src/post { PostDetails }
import ../../src/standard_chart
import ./layout { Field }
import ./opening { Opening }
import ./shell { Shell }

view ChartEditor(edit selected: Text = "") at "/chart/edit" in Shell {
  live posts = await Server.chart.to_edit()
  live chosen = @posts.first_where(post => post.id == @selected) else @posts.first()

  <title>"Edit the chart"</title>
  <main class="flow">
    if @chosen is some(chosen) {
      <header>
        <hgroup>
          <h1>"Edit the chart"</h1>
          <p>
            "Drag a post to move it, or press Alt, Shift and an arrow. Everyone sees each change at once."
          </p>
        </hgroup>
        <a class="button" href="/chart">"Done"</a>
      </header>
      if @posts.size == 1 { <StandardChartOffer/> }
      <div class="columns">
        <PostTree posts={@posts} selected={chosen.id} on.select={@selected = value}/>
        <div class="stack">
          <PostEditor post={chosen} key={chosen.id}/>
          <NewPostForm parent={chosen} key={chosen.id}/>
        </div>
      </div>
    } else {
      <Opening is_coordinator={true}/>
    }
  </main>
}

pub view StandardChartOffer() {
  <div class="alert row">
    <p>
      "For a quick start, load sections for operations, planning, logistics and public information."
    </p>
    <button class="end" on.click={await Server.standard_chart.load()}>
      "Load the standard chart"
    </button>
  </div>
}

view PostTree(posts: [ChartPost], selected: Str, on.select: Text) {
  live outline = trees.from_records(
    posts,
    post => trees.Item { id: post.id, label: post.title, starts_open: true },
    post => post.parent_id,
  )
  live tree = tree_view.tree(
    @outline,
    selected: selected,
    selects_branches: true,
    on.select: on.select(value),
  )

  action move(moved: movable.Move) {
    queue if running

    parent_id = moved.parent else fail calls.invalid("Every post goes under the top one.")
    await Server.chart.move(moved.id, parent_id, moved.before)
  }

  <div class="card">
    <movable.Movable tree={@tree} label="Posts" into_leaves on.move={move(value)}/>
  </div>
}

view PostEditor(post: ChartPost) {
  var draft = Draft.of(PostDetails { title: post.title, purpose: post.purpose })
  live decision = calls.deciding_on(PostName { id: post.id, title: post.title })

  action remove() {
    skip if running

    detail = "Its open tasks, its repeating duties and the posts under it pass to the post above. Its briefings and its arrival duties are deleted."
    if await dialog.confirm(
      "Remove {post.title}?",
      detail: detail,
      accept: "Remove",
      is_destructive: true,
    ) {
      await Server.chart.remove(@decision.seen)
    }
  }

  <form
    class="card"
    edits={edit @draft}
    key={post.id}
    on.submit={await Server.chart.update(post.id, form)}
  >
    <h2>{post.title}</h2>
    <Field label="Title" value={edit @draft.title} required/>
    <div><label>"What it's for" <textarea value={edit @draft.purpose}></textarea></label></div>
    <footer>
      if post.parent_id is not none {
        <button type="button" class="ghost danger" on.click={remove()}>
          <Icon name={icons.trash_2}/>"Remove this post"
        </button>
      }
      <button>"Save"</button>
    </footer>
  </form>
}

view NewPostForm(parent: ChartPost) {
  <form
    class="card"
    on.submit={
      _ = await Server.chart.add(parent.id, form)
      form.reset()
    }
  >
    <Field label="New post under {parent.title}" name="title" required autocomplete="off"/>
    <footer><button class="primary"><Icon name={icons.plus}/>"Add post"</button></footer>
  </form>
}
