// Plays generated shifts against the real server, beside a plain model of NOTES.md. The model says
// whether each step is allowed, so a wrong refusal is caught as surely as a wrong change.
import calls { CallError, Edit, Seen }
import server/scenarios { TestClient, kill, start }
import ./account { signed_in }
import ./board { PostName }
import ./chart
import ./handovers
import ./helpers { add_task, offer_to, open_center, tenure }
import ./main { play }
import ./offers
import ./people { id_of, invited }
import ./post { PostDetails, top_id }
import ./post_page
import ./staffing
import ./task { TaskDetails }
import ./task_lists
import ./task_page { TaskPage }
import ./task_table
import ./work
import ./workload

type Who = Int where 0 <= it <= 2    // 0 is the admin.
type Which = Int where 0 <= it <= 4  // 0 is the top post.
type Job = Int where 0 <= it <= 2    // One of the tasks that each shift starts with.

type Step =
  | fill(Who, Which)
  | vacate(Who, Which)
  | offer(Who, Which, Who)
  | accept(Who, Which)
  | decline(Who, Which)
  | withdraw(Who, Which)
  | add_task(Who, Which)
  | move_task(Who, Job, Which)
  | finish(Who, Job)
  | cancel(Who, Job)
  | reopen(Who, Job)
  | rename(Which)
  | move(Which, Which)
  | remove(Which)
  | disable(by: Who, whom: Who, accepts_top: Bool)  // They're then enabled, and sign in again.
  | restart

// ## The model

data ModelPost { above: Which?, holder: Who? = none, relief: Who? = none, is_gone: Bool = false }
data ModelTask { post: Which, author: Who, closer: Who? = none }
data Model { posts: List<ModelPost>, tasks: List<ModelTask> = [] }

// A post, and all those above it.
fn Model.chain(self, which: Which) -> List<Which> {
  var chain: List<Which> = [which]
  while @posts[chain[chain.size - 1]].above is some(above) { chain.push(above) }
  chain
}

fn Model.answerer(self, which: Which) -> Who {
  @chain(which).filter_map(it => @posts[it].holder)[0]
}

fn Model.may_release(self, who: Who, which: Which) -> Bool {
  @posts[which].holder is some(holder) and (who == holder or who == 0)
}

fn Model.may_change(self, who: Who, job: Job) -> Bool {
  task = @tasks[job]
  who == 0 or who == task.author or who == task.closer or who == @answerer(task.post)
}

fn Model.allows(self, step: Step) -> Bool {
  match step {
    :fill(_, which) | :remove(which) => not @posts[which].is_gone and @posts[which].holder is none
    :vacate(who, which) => @may_release(who, which) and which != 0
    :offer(who, which, relief) =>
      @may_release(who, which) and @posts[which].relief is none and @posts[which].holder != relief
    :accept(who, which) | :decline(who, which) => @posts[which].relief == who
    :withdraw(who, which) => @may_release(who, which) and @posts[which].relief is not none
    :add_task(_, which) | :rename(which) => not @posts[which].is_gone
    :move_task(who, job, which) =>
      @tasks[job].closer is none and @may_change(who, job) and not @posts[which].is_gone
    :finish(who, job) => @tasks[job].closer is none and @answerer(@tasks[job].post) == who
    :cancel(who, job) => @tasks[job].closer is none and @may_change(who, job)
    :reopen(who, job) => @tasks[job].closer is not none and @may_change(who, job)
    :move(which, above) =>
      not (@posts[which].is_gone or @posts[above].is_gone or @chain(above).has(which))
    :disable(by, whom, accepts_top) =>
      by == 0 and whom != 0 and (accepts_top or @posts[0].holder != whom)
    :restart => true
  }
}

fn Model.apply(edit self, step: Step) {
  match step {
    :fill(who, which) | :accept(who, which) => @posts[which] = ModelPost {
      above: @posts[which].above,
      holder: who,
    }
    :vacate(_, which) => @posts[which] = ModelPost { above: @posts[which].above }
    :offer(_, which, relief) => @posts[which].relief = relief
    :decline(_, which) | :withdraw(_, which) => @posts[which].relief = none
    :add_task(who, which) => @tasks.push(ModelTask { post: which, author: who })
    :move_task(_, job, which) => @tasks[job].post = which
    :finish(who, job) | :cancel(who, job) => @tasks[job].closer = who
    :reopen(_, job) => @tasks[job].closer = none
    :move(which, above) => @posts[which].above = above
    :remove(which) => {
      heir = @posts[which].above else never
      @posts[which].is_gone = true
      for edit post in @posts {
        if post.above == which { post.above = heir }
      }

      for edit task in @tasks {
        if task.post == which { task.post = heir }
      }
    }
    :disable(by, whom, _) => {
      for edit post in @posts {
        if post.relief == whom { post.relief = none }
        if post.holder == whom {
          post = ModelPost { above: post.above, holder: if post.above is none { by } else { none } }
        }
      }
    }
    :rename(_) | :restart => {}
  }
}

// ## The server

type Shift { crew: List<TestClient>, user_ids: List<Text>, post_ids: List<Text>, model: Model }

fn Shift.new() -> Shift {
  (center, (ann, ann_id), (bo, bo_id)) = (open_center(), invited("Ann"), invited("Bo"))
  Shift {
    user_ids: [id_of(center.admin, "admin"), ann_id, bo_id],
    crew: [center.admin, ann, bo],
    post_ids: [top_id, center.operations, center.shelter, center.kitchen, center.logistics],
    model: Model {
      posts: [
        ModelPost { above: none, holder: 0 },
        ModelPost { above: 0 },
        ModelPost { above: 1 },
        ModelPost { above: 2 },
        ModelPost { above: 0 },
      ],
    },
  }
}

// The terms of a post's offer, as its relief sees them.
fn Shift.terms(self, which: Which) -> offers.Terms? {
  waiting = @crew[try @model.posts[which].relief].send(Server.offers.mine())
  waiting.first_where(offer => offer.terms.post_id == @post_ids[which])?.terms
}

fn Shift.task(self, job: Job) -> TaskPage { @crew[0].send(Server.task_page.get(job + 1, none)) }

fn Shift.title(self, which: Which) -> Text {
  @crew[0].send(Server.board.posts()).first_where(it => it.id == @post_ids[which])?.title
    else "Gone"
}

// Makes the step's call. Returns false if there's no holder or offer to make it about.
fn Shift.send(edit self, step: Step) -> Bool fails CallError {
  (admin, ids) = (copy @crew[0], @post_ids)
  match step {
    :fill(who, which) => @crew[who].send(Server.staffing.take_post(ids[which]))
    :vacate(_, which) | :offer(_, which, _) if @model.posts[which].holder is none => return false
    :vacate(who, which) => @crew[who].send(Server.staffing.vacate(tenure(admin, ids[which]), none))
    :offer(who, which, relief) => offer_to(@crew[who], ids[which], @user_ids[relief])
    :accept(who, which) => {
      terms = @terms(which) else return false
      @crew[who].send(Server.handovers.accept(Seen.of(terms)))
    }
    :decline(who, which) => {
      terms = @terms(which) else return false
      @crew[who].send(Server.handovers.decline(ids[which], terms.offer_id))
    }
    :withdraw(who, which) => {
      terms = @terms(which) else return false
      @crew[who].send(Server.handovers.withdraw(ids[which], terms.offer_id))
    }
    :add_task(who, which) => _ = add_task(@crew[who], ids[which], "Work")
    :move_task(who, job, which) => {
      was = @task(job).details
      moving = Edit.of(was, TaskDetails { ..was, post_id: ids[which] })
      _ = @crew[who].send(Server.work.update(job + 1, moving))
    }
    :finish(who, job) => _ = @crew[who].send(Server.work.finish(Seen.of(@task(job).version)))
    :cancel(who, job) => @crew[who].send(Server.work.cancel(Seen.of(@task(job).version)))
    :reopen(who, job) => @crew[who].send(Server.work.reopen(Seen.of(@task(job).version)))
    :rename(which) => {
      was = PostDetails { title: @title(which) }
      title: Text = if was.title == "Post {which}" { "Desk {which}" } else { "Post {which}" }
      _ = admin.send(Server.chart.update(ids[which], Edit.of(was, PostDetails { title })))
    }
    :move(which, above) => admin.send(Server.chart.move(ids[which], ids[above], none))
    :remove(which) =>
      admin.send(Server.chart.remove(Seen.of(PostName { id: ids[which], title: @title(which) })))
    :disable(by, whom, accepts_top) => {
      @crew[by].send(Server.people.disable(@user_ids[whom], accepts_top))
      expect @crew[whom].send(Server.board.posts()) fails e and e.kind is :signed_out
      admin.send(Server.people.enable(@user_ids[whom]))
      @crew[whom] = signed_in(["admin", "Ann", "Bo"][whom])
    }
    :restart => {
      kill()
      start([])
    }
  }

  true
}

fn Shift.check_chart(self) {
  posts = @crew[0].send(Server.board.posts())
  expect posts.size == @model.posts.count(post => not post.is_gone)
  for shown in posts {
    which = @post_ids.find(shown.id) else never
    post = @model.posts[which]
    expect shown.parent_id == post.above.map(above => @post_ids[above])
    expect shown.tenure?.holder_id == post.holder.map(who => @user_ids[who])
    expect shown.answerer.id == @user_ids[@model.answerer(which)]
  }

  open = range(@model.tasks.size).filter(job => @model.tasks[job].closer is none)
  expect @crew[0].send(Server.task_table.open()).map(it => it.number - 1).sorted() == open
}

// Checks someone's list, their load and the offers that are waiting for them.
fn Shift.check_duties(self, who: Who) {
  (client, model) = (@crew[who], @model)
  owed = range(model.tasks.size).filter(job => {
    model.tasks[job].closer is none and model.answerer(model.tasks[job].post) == who
  })

  expect client.send(Server.task_lists.mine()).map(it => it.version.number - 1).sorted() == owed

  load = client.send(Server.workload.loads()).first_where(it => it.person.is_me)
  is_on_duty = model.posts.any(post => post.holder == who)
  expect load?.total == if is_on_duty { some(Int(owed.size)) } else { none }

  offered = range(5).filter(which => model.posts[which].relief == who)
  expect client.send(Server.offers.mine()).map(it => it.terms.post_id).sorted()
    == offered.map(which => @post_ids[which]).sorted()
}

fn Shift.check_briefings(self, who: Who) {
  for which, post in @model.posts {
    if post.is_gone { continue }
    may_read = who == 0 or who == post.relief or who == @model.answerer(which)
    page = @crew[who].send(Server.post_page.get(@post_ids[which]))
    expect (page.briefings is not none) == may_read
  }
}

fn range(size: Int) -> List<Int> { List.filled_by(size, i => Int(i)) }

fn Shift.play(edit self, step: Step) {
  was_done = @send(step) catch e {
    expect e.kind is :invalid | :forbidden | :not_found
    false
  }

  expect was_done == @model.allows(step)
  if was_done { @model.apply(step) }
  @check_chart()
  for who in 0..3 { @check_duties(who) }
}

fn play_shift(steps: [Step]) {
  // It starts busy, so that even a short list of steps has something to disturb.
  opening: List<Step> = [
    :add_task(0, 3), :add_task(1, 4), :add_task(2, 1), :fill(1, 2), :offer(1, 2, 2),
    :offer(0, 0, 1), :finish(0, 2),
  ]

  play(() => {
    var shift = Shift()
    for step in opening + steps { shift.play(step) }
    for who in 0..3 { shift.check_briefings(who) }

    // Whatever they've done, each responder can be shut out in one step.
    for who in 1..3 { shift.play(:disable(0, who, true)) }
  })
}

test "through any shift, the server allows just what the model does, and shows the same" (
  steps: List<Step>,
) with scenarios {
  set_time_limit(2m)
  play_shift(steps)
}

// Generated steps are often refused, so this makes sure that each kind also goes through.
test "the server agrees with the model through a shift that has every kind of step" with scenarios {
  play_shift([
    :rename(2), :move(2, 4), :accept(2, 2), :decline(1, 0), :offer(0, 0, 2), :restart,
    :withdraw(0, 0), :cancel(2, 0), :reopen(2, 0), :vacate(2, 2), :cancel(2, 0),
    :move_task(1, 1, 2), :fill(1, 4), :remove(2), :finish(1, 1), :add_task(2, 3),
    :offer(0, 0, 1), :accept(1, 0), :offer(1, 0, 2), :disable(2, 1, true), :disable(0, 1, false),
    :disable(0, 2, true), :disable(0, 1, true),
  ])
}
