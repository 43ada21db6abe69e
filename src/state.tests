// Plays generated shifts against the real server, beside a plain model of NOTES.md. The model says
// whether each step is allowed, so a wrong refusal is caught as surely as a wrong change.
import calls { CallError, Edit, Seen }
import server/scenarios { TestClient, kill, move_clock, start, wait }
import ./board { PostName }
import ./chart
import ./handovers
import ./helpers {
  add_task, at, duties_of, id_of, joined_with_id, my_tenures, offer_to, open_center, signed_in,
  tenure,
}
import ./main { play }
import ./off_duty
import ./offers
import ./post { PostDetails, top_id }
import ./post_page
import ./staffing
import ./standing_duties { DutyVersion }
import ./standing_duty { DutyDetails, Kind }
import ./task { TaskDetails }
import ./task_lists
import ./task_page { TaskPage }
import ./task_table
import ./work
import ./workload
import ./people

type Who = Int where 0 <= it <= 2    // 0 is the admin.
type Which = Int where 0 <= it <= 4  // 0 is the top post.
type Job = Int where 0 <= it <= 4    // One of the tasks that each shift starts with.
type Chore = Int where 0 <= it <= 2  // The same for its standing duties.
type Hours = Int where 1 <= it <= 3

type Step =
  | fill(Who, Which)
  | vacate(Who, Which)
  | go_off_duty(Who)
  | offer(Who, Which, Who)
  | accept(Who, Which)
  | decline(Who, Which)
  | withdraw(Who, Which)
  | add_task(Who, Which)
  | move_task(Who, Job, Which)
  | finish(Who, Job)
  | cancel(Who, Job)
  | reopen(Who, Job)
  | rename(Which)
  | move(Which, Which)
  | remove(Which)
  | disable(by: Who, whom: Who, accepts_top: Bool)  // They're then enabled, and sign in again.
  | restart
  | add_duty(Who, Which, interval: Hours?)  // Any first round is in half an hour.
  | set_interval(Who, Chore, Hours)
  | toggle_pause(Who, Chore)
  | remove_duty(Who, Chore)
  | pass_time(Hours, is_down: Bool)

// ## The model

data ModelPost { above: Which?, holder: Who? = none, relief: Who? = none, is_gone: Bool = false }

data ModelTask {
  post: Which,
  author: Who?,
  closer: Who? = none,
  duty: Int? = none,
  missed: Int = 0,
  due_hour: Int? = none,
}

// People act on the hour, and rounds come at half past. Each duty allows 30 minutes.
data ModelDuty {
  post: Which,
  interval: Hours?,
  next_hour: Int,
  is_paused: Bool = false,
  is_gone: Bool = false,
}

data Model {
  posts: List<ModelPost>,
  tasks: List<ModelTask> = [],
  duties: List<ModelDuty> = [],
  hour: Int = 9,
}

fn Model.open_task(self, chore: Int) -> Size? {
  @tasks.find_where(task => task.duty == chore and task.closer is none)
}

fn Model.arrive(edit self, which: Which) {
  for chore, duty in copy @duties {
    if duty.is_gone or duty.is_paused or duty.post != which or duty.interval is not none {
      continue
    }

    if @open_task(chore) is none {
      @tasks.push(ModelTask { post: which, author: none, duty: chore, due_hour: @hour })
    }
  }
}

fn Model.pass_an_hour(edit self) {
  for chore, duty in copy @duties {
    interval = duty.interval else continue
    if duty.is_gone or duty.next_hour != @hour { continue }
    @duties[chore].next_hour += interval
    if duty.is_paused { continue }
    if @open_task(chore) is some(job) {
      @tasks[job].missed += 1
    } else {
      @tasks.push(ModelTask { post: duty.post, author: none, duty: chore, due_hour: @hour + 1 })
    }
  }

  @hour += 1
}

// A post, and all those above it.
fn Model.chain(self, which: Which) -> List<Which> {
  var chain: List<Which> = [which]
  while @posts[chain[chain.size - 1]].above is some(above) { chain.push(above) }
  chain
}

fn Model.answerer(self, which: Which) -> Who {
  @chain(which).filter_map(it => @posts[it].holder)[0]
}

fn Model.may_release(self, who: Who, which: Which) -> Bool {
  @posts[which].holder is some(holder) and (who == holder or who == 0)
}

fn Model.may_change(self, who: Who, job: Job) -> Bool {
  task = @tasks[job]
  who == 0 or who == task.author or who == task.closer or who == @answerer(task.post)
}

fn Model.allows(self, step: Step) -> Bool {
  match step {
    :fill(_, which) | :remove(which) => not @posts[which].is_gone and @posts[which].holder is none
    :vacate(who, which) => @may_release(who, which) and which != 0
    :go_off_duty(who) => @posts.any(post => post.holder == who) and @posts[0].holder != who
    :offer(who, which, relief) =>
      @may_release(who, which) and @posts[which].relief is none and @posts[which].holder != relief
    :accept(who, which) | :decline(who, which) => @posts[which].relief == who
    :withdraw(who, which) => @may_release(who, which) and @posts[which].relief is not none
    :add_task(_, which) | :rename(which) => not @posts[which].is_gone
    :move_task(who, job, which) =>
      @tasks[job].closer is none and @may_change(who, job) and not @posts[which].is_gone
    :finish(who, job) => @tasks[job].closer is none and @answerer(@tasks[job].post) == who
    :cancel(who, job) => @tasks[job].closer is none and @may_change(who, job)
    :reopen(who, job) => @tasks[job].closer is not none
      and @may_change(who, job)
      and (@tasks[job].duty is not some(chore) or @open_task(chore) is none)
    :move(which, above) =>
      not (@posts[which].is_gone or @posts[above].is_gone or @chain(above).has(which))
    :disable(by, whom, accepts_top) =>
      by == 0 and whom != 0 and (accepts_top or @posts[0].holder != whom)
    :add_duty(who, which, _) => who == 0 and not @posts[which].is_gone
    :set_interval(who, chore, _) =>
      who == 0 and not @duties[chore].is_gone and @duties[chore].interval is not none
    :toggle_pause(who, chore) | :remove_duty(who, chore) => who == 0 and not @duties[chore].is_gone
    :restart | :pass_time(_, _) => true
  }
}

fn Model.apply(edit self, step: Step) {
  match step {
    :fill(who, which) | :accept(who, which) => {
      @posts[which] = ModelPost { above: @posts[which].above, holder: who }
      @arrive(which)
    }
    :vacate(_, which) => @posts[which] = ModelPost { above: @posts[which].above }
    :go_off_duty(who) => for edit post in @posts {
      if post.holder == who { post = ModelPost { above: post.above } }
    }
    :offer(_, which, relief) => @posts[which].relief = relief
    :decline(_, which) | :withdraw(_, which) => @posts[which].relief = none
    :add_task(who, which) => @tasks.push(ModelTask { post: which, author: who })
    :move_task(_, job, which) => @tasks[job].post = which
    :finish(who, job) | :cancel(who, job) => @tasks[job].closer = who
    :reopen(_, job) => @tasks[job].closer = none
    :move(which, above) => @posts[which].above = above
    :remove(which) => {
      heir = @posts[which].above else never
      @posts[which].is_gone = true
      for edit post in @posts {
        if post.above == which { post.above = heir }
      }

      for edit task in @tasks {
        if task.post == which { task.post = heir }
      }

      for edit duty in @duties {
        if duty.post != which { continue }
        if duty.interval is none { duty.is_gone = true } else { duty.post = heir }
      }
    }
    :disable(by, whom, _) => {
      if @posts[0].holder == whom { @arrive(0) }
      for edit post in @posts {
        if post.relief == whom { post.relief = none }
        if post.holder == whom {
          post = ModelPost { above: post.above, holder: if post.above is none { by } else { none } }
        }
      }
    }
    :add_duty(_, which, interval) =>
      @duties.push(ModelDuty { post: which, interval, next_hour: @hour })
    :set_interval(_, chore, interval) => @duties[chore].interval = interval
    :toggle_pause(_, chore) => @duties[chore].is_paused = not @duties[chore].is_paused
    :remove_duty(_, chore) => @duties[chore].is_gone = true
    :pass_time(hours, _) => for _ in 0..hours { @pass_an_hour() }
    :rename(_) | :restart => {}
  }
}

// ## The server

type Shift {
  crew: List<TestClient>,
  user_ids: List<Text>,
  post_ids: List<Text>,
  duty_ids: List<Text> = [],
  model: Model,
}

fn Shift.new() -> Shift {
  (center, (ann, ann_id), (bo, bo_id)) =
    (open_center(), joined_with_id("Ann"), joined_with_id("Bo"))
  Shift {
    user_ids: [id_of(center.admin, "admin"), ann_id, bo_id],
    crew: [center.admin, ann, bo],
    post_ids: [top_id, center.operations, center.shelter, center.kitchen, center.logistics],
    model: Model {
      posts: [
        ModelPost { above: none, holder: 0 },
        ModelPost { above: 0 },
        ModelPost { above: 1 },
        ModelPost { above: 2 },
        ModelPost { above: 0 },
      ],
    },
  }
}

// The terms of a post's offer, as its relief sees them.
fn Shift.terms(self, which: Which) -> offers.Terms? {
  waiting = @crew[try @model.posts[which].relief].send(Server.offers.mine())
  waiting.first_where(offer => offer.terms.post_id == @post_ids[which])?.terms
}

fn Shift.task(self, job: Job) -> TaskPage { @crew[0].send(Server.task_page.get(job + 1, none)) }

fn Shift.title(self, which: Which) -> Text {
  @crew[0].send(Server.board.posts()).first_where(it => it.id == @post_ids[which])?.title
    else "Gone"
}

fn chore_details(interval: Hours?) -> DutyDetails {
  kind: Kind = if interval is some(hours) { :repeating(hours * 60) } else { :on_arrival }
  DutyDetails { title: "Chore", kind, minutes_allowed: 30 }
}

fn Shift.duty(self, chore: Int) -> DutyVersion {
  duty = @model.duties[chore]
  DutyVersion {
    id: @duty_ids[chore],
    details: chore_details(duty.interval),
    is_paused: duty.is_paused,
  }
}

// Makes the step's call. Returns false if there's no holder or offer to make it about.
fn Shift.send(edit self, step: Step) -> Bool fails CallError {
  (admin, ids) = (copy @crew[0], @post_ids)
  match step {
    :fill(who, which) => @crew[who].send(Server.staffing.take_post(ids[which]))
    :vacate(_, which) | :offer(_, which, _) if @model.posts[which].holder is none => return false
    :vacate(who, which) => @crew[who].send(Server.staffing.vacate(tenure(admin, ids[which]), none))
    :go_off_duty(who) => @crew[who].send(Server.off_duty.go(my_tenures(@crew[who]), "Good night."))
    :offer(who, which, relief) => offer_to(@crew[who], ids[which], @user_ids[relief])
    :accept(who, which) => {
      terms = @terms(which) else return false
      @crew[who].send(Server.handovers.accept(Seen.of(terms)))
    }
    :decline(who, which) => {
      terms = @terms(which) else return false
      @crew[who].send(Server.handovers.decline(ids[which], terms.offer_id))
    }
    :withdraw(who, which) => {
      terms = @terms(which) else return false
      @crew[who].send(Server.handovers.withdraw(ids[which], terms.offer_id))
    }
    :add_task(who, which) => _ = add_task(@crew[who], ids[which], "Work")
    :move_task(who, job, which) => {
      was = @task(job).details
      moving = Edit.of(was, TaskDetails { ..was, post_id: ids[which] })
      _ = @crew[who].send(Server.work.update(job + 1, moving))
    }
    :finish(who, job) => _ = @crew[who].send(Server.work.finish(Seen.of(@task(job).version)))
    :cancel(who, job) => @crew[who].send(Server.work.cancel(Seen.of(@task(job).version)))
    :reopen(who, job) => @crew[who].send(Server.work.reopen(Seen.of(@task(job).version)))
    :rename(which) => {
      was = PostDetails { title: @title(which) }
      title: Text = if was.title == "Post {which}" { "Desk {which}" } else { "Post {which}" }
      _ = admin.send(Server.chart.update(ids[which], Edit.of(was, PostDetails { title })))
    }
    :move(which, above) => admin.send(Server.chart.move(ids[which], ids[above], none))
    :remove(which) =>
      admin.send(Server.chart.remove(Seen.of(PostName { id: ids[which], title: @title(which) })))
    :disable(by, whom, accepts_top) => {
      @crew[by].send(Server.people.disable(@user_ids[whom], accepts_top))
      expect @crew[whom].send(Server.board.posts()) fails e and e.kind is :signed_out
      admin.send(Server.people.enable(@user_ids[whom]))
      @crew[whom] = signed_in(["admin", "Ann", "Bo"][whom])
    }
    :restart => {
      kill()
      start([])
    }
    :add_duty(who, which, interval) => {
      first_round = interval.map(_ => at(@model.hour, 30))
      adding = Server.standing_duties.add(ids[which], chore_details(interval), first_round)
      @duty_ids.push(@crew[who].send(adding))
    }
    :set_interval(who, chore, interval) => {
      change = Edit.of(@duty(chore).details, chore_details(interval))
      _ = @crew[who].send(Server.standing_duties.update(@duty_ids[chore], change, none))
    }
    :toggle_pause(who, chore) => {
      seen = @duty(chore)
      @crew[who].send(Server.standing_duties.set_paused(Seen.of(seen), not seen.is_paused))
    }
    :remove_duty(who, chore) =>
      @crew[who].send(Server.standing_duties.remove(Seen.of(@duty(chore))))
    :pass_time(hours, is_down) => {
      if is_down { kill() }
      move_clock(at(@model.hour + hours) - Clock.now())
      if is_down { start([]) }
      wait(3s)
    }
  }

  true
}

fn Shift.check_chart(self) {
  posts = @crew[0].send(Server.board.posts())
  expect posts.size == @model.posts.count(post => not post.is_gone)
  for shown in posts {
    which = @post_ids.find(shown.id) else never
    post = @model.posts[which]
    expect shown.parent_id == post.above.map(above => @post_ids[above])
    expect shown.tenure?.holder_id == post.holder.map(who => @user_ids[who])
    expect shown.answerer.id == @user_ids[@model.answerer(which)]
  }

  open = range(@model.tasks.size).filter(job => @model.tasks[job].closer is none)
  rows = @crew[0].send(Server.task_table.open())
  expect rows.map(it => it.number - 1).sorted() == open
  for row in rows {
    task = @model.tasks[row.number - 1]
    expect row.rounds_missed == task.duty.map(_ => task.missed)
    expect row.due.map(due => (due - at(0)) / 1h) == task.due_hour
  }
}

fn Shift.check_standing_duties(self) {
  for which, post in @model.posts {
    if post.is_gone { continue }
    chores = range(@model.duties.size).filter(chore => {
      @model.duties[chore].post == which and not @model.duties[chore].is_gone
    })

    listed = duties_of(@crew[1], @post_ids[which])
    expect listed.map(it => it.version) == chores.map(chore => @duty(chore))
    for i, chore in chores {
      duty = @model.duties[chore]
      expect listed[i].next_round == duty.interval.map(_ => at(duty.next_hour, 30))
    }
  }
}

// Checks someone's list, their load and the offers that are waiting for them.
fn Shift.check_duties(self, who: Who) {
  (client, model) = (@crew[who], @model)
  owed = range(model.tasks.size).filter(job => {
    model.tasks[job].closer is none and model.answerer(model.tasks[job].post) == who
  })

  expect client.send(Server.task_lists.mine()).map(it => it.version.number - 1).sorted() == owed

  load = client.send(Server.workload.loads()).first_where(it => it.person.is_me)
  is_on_duty = model.posts.any(post => post.holder == who)
  expect load?.total == if is_on_duty { some(Int(owed.size)) } else { none }

  offered = range(5).filter(which => model.posts[which].relief == who)
  expect client.send(Server.offers.mine()).map(it => it.terms.post_id).sorted()
    == offered.map(which => @post_ids[which]).sorted()
}

fn Shift.check_briefings(self, who: Who) {
  for which, post in @model.posts {
    if post.is_gone { continue }
    may_read = who == 0 or who == post.relief or who == @model.answerer(which)
    page = @crew[who].send(Server.post_page.get(@post_ids[which]))
    expect (page.briefings is not none) == may_read
  }
}

fn range(size: Int) -> List<Int> { List.filled_by(size, i => Int(i)) }

fn Shift.play(edit self, step: Step) {
  was_done = @send(step) catch e {
    expect e.kind is :invalid | :forbidden | :not_found
    false
  }

  expect was_done == @model.allows(step)
  if was_done { @model.apply(step) }
  @check_chart()
  for who in 0..3 { @check_duties(who) }
}

fn play_shift(steps: [Step]) {
  // It starts busy, so that even a short list of steps has something to disturb.
  opening: List<Step> = [
    :add_task(0, 3), :add_task(1, 4), :add_task(2, 1), :add_duty(0, 2, none), :add_duty(0, 3, 2),
    :add_duty(0, 0, none), :fill(1, 2), :offer(1, 2, 2), :offer(0, 0, 1), :finish(0, 2),
    :pass_time(1, false), :finish(1, 3),
  ]

  play(() => {
    var shift = Shift()
    for step in opening + steps { shift.play(step) }
    for who in 0..3 { shift.check_briefings(who) }
    shift.check_standing_duties()

    // Whatever they've done, each responder can be shut out in one step.
    for who in 1..3 { shift.play(:disable(0, who, true)) }
  })
}

test "through any shift, the server allows just what the model does, and shows the same" (
  steps: List<Step>,
) with scenarios {
  set_time_limit(2m)
  play_shift(steps)
}

// Generated steps are often refused, so this makes sure that each kind also goes through.
test "the server agrees with the model through a shift that has every kind of step" with scenarios {
  play_shift([
    :rename(2), :move(2, 4), :accept(2, 2), :decline(1, 0), :offer(0, 0, 2), :restart,
    :withdraw(0, 0), :cancel(2, 0), :reopen(2, 0), :vacate(2, 2), :cancel(2, 0),
    :move_task(1, 1, 2), :fill(1, 4), :remove(2), :finish(1, 1), :add_task(2, 3),
    :offer(0, 0, 1), :accept(1, 0), :offer(1, 0, 2), :disable(2, 1, true), :disable(0, 1, false),
    :disable(0, 2, true), :disable(0, 1, true), :fill(2, 1), :fill(2, 3), :fill(0, 4),
    :offer(2, 3, 1), :offer(0, 0, 2), :go_off_duty(0), :go_off_duty(1), :go_off_duty(2),
  ])
}

test "the server agrees with the model through a shift that has every step on standing duties"
    with scenarios {
  play_shift([
    :pass_time(3, true), :accept(2, 2), :reopen(1, 3), :finish(2, 4), :toggle_pause(0, 1),
    :pass_time(2, false), :set_interval(0, 1, 1), :set_interval(0, 0, 1), :toggle_pause(0, 1),
    :remove(3), :pass_time(3, true), :reopen(2, 4), :add_duty(0, 4, 1), :add_duty(2, 2, 1),
    :pass_time(2, false), :remove_duty(1, 1), :remove_duty(0, 1), :vacate(2, 2), :remove(2),
    :toggle_pause(0, 0), :accept(1, 0), :pass_time(1, false),
  ])
}
