// Plays generated shifts against the real server, beside a model of who holds what.
import calls { CallError, Seen }
import server/scenarios { TestClient }
import ./board { PostName }
import ./chart
import ./handovers
import ./helpers { add_task, offer_to, open_center, tenure }
import ./main { play }
import ./offers
import ./people { id_of, invited }
import ./post { top_id }
import ./staffing
import ./task_lists
import ./task_table
import ./work

type Who = Int where 0 <= it <= 2    // 0 is the admin.
type Which = Int where 0 <= it <= 4  // 0 is the top post.

type Step =
  | fill(Who, Which)
  | vacate(Who, Which)
  | offer(Who, Which, Who)
  | accept(Who)
  | decline(Who)
  | add_task(Which)
  | finish(Who)
  | move(Which, Which)
  | remove(Which)

type Shift {
  crew: List<TestClient>,
  user_ids: List<Text>,
  post_ids: List<Text>,
  holders: Map<Text, Text>,  // Each filled post's holder.
}

// Makes the step's call, and changes the model only if that succeeds.
fn Shift.run(edit self, step: Step) fails CallError {
  admin = copy @crew[0]
  match step {
    :fill(who, which) => {
      @crew[who].send(Server.staffing.take_post(@post_ids[which]))
      expect not @holders.has(@post_ids[which])
      @holders[@post_ids[which]] = @user_ids[who]
    }
    :vacate(who, which) => if @holders.has(@post_ids[which]) {
      @crew[who].send(Server.staffing.vacate(tenure(admin, @post_ids[which]), none))
      holder_id = @holders.swap_remove(@post_ids[which])
      expect which != 0 and (who == 0 or holder_id == @user_ids[who])
    }
    :offer(who, which, relief) => if @holders.has(@post_ids[which]) {
      offer_to(@crew[who], @post_ids[which], @user_ids[relief])
    }
    :accept(who) => for waiting in @crew[who].send(Server.offers.mine()) {
      @crew[who].send(Server.handovers.accept(Seen.of(waiting.terms)))
      @holders[waiting.terms.post_id] = @user_ids[who]
    }
    :decline(who) => for waiting in @crew[who].send(Server.offers.mine()) {
      @crew[who].send(Server.handovers.decline(waiting.terms.post_id, waiting.terms.offer_id))
    }
    :add_task(which) => _ = add_task(admin, @post_ids[which], "Work")
    :finish(who) => if @crew[who].send(Server.task_lists.mine()).first() is some(open) {
      _ = @crew[who].send(Server.work.finish(Seen.of(open.version)))
    }
    :move(which, parent) => admin.send(Server.chart.move(@post_ids[which], @post_ids[parent], none))
    :remove(which) => for shown in admin.send(Server.board.posts()) {
      if shown.id != @post_ids[which] { continue }
      admin.send(Server.chart.remove(Seen.of(PostName { id: shown.id, title: shown.title })))
    }
  }
}

fn Shift.check(self) {
  posts = @crew[0].send(Server.board.posts())
  expect posts.count(shown => shown.tenure is not none) == @holders.size
  for shown in posts { expect shown.tenure?.holder_id == @holders.get(shown.id) }

  on_lists =
    @crew.flat_map(client => client.send(Server.task_lists.mine()).map(it => it.version.number))
  expect on_lists.sorted() == @crew[0].send(Server.task_table.open()).map(it => it.number).sorted()
}

test "through any shift, posts only change hands as agreed, and each task is on one list" (
  steps: List<Step>,
) with scenarios {
  set_time_limit(2m)
  play(() => {
    (center, (ann, ann_id), (bo, bo_id)) = (open_center(), invited("Ann"), invited("Bo"))
    admin_id = id_of(center.admin, "admin")
    var shift = Shift {
      crew: [center.admin, ann, bo],
      user_ids: [admin_id, ann_id, bo_id],
      post_ids: [top_id, center.operations, center.shelter, center.kitchen, center.logistics],
      holders: Map.of([top_id], id => (Text(id), copy admin_id)),
    }

    // It starts busy, so that even a short list of steps has something to disturb.
    opening: List<Step> = [
      :add_task(3), :add_task(4), :fill(1, 2), :offer(1, 2, 2), :offer(0, 0, 1),
    ]
    for step in opening + steps {
      shift.run(step) catch e { expect e.kind is :invalid | :forbidden | :not_found }
      shift.check()
    }
  })
}
