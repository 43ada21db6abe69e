#!/usr/bin/env -S python3 -B
"""Fills the built server with far more than a large city's center would have, all of it carried by
one duty officer, and checks that the screens' queries still add up and answer promptly. Then
fills the chart to its limit, and has as many standing duties as it may come round. Last, a
responder goes off duty from every post but the top one, with the longest briefing."""
import datetime, time
from helpers import joined, running_server, signed_in

POSTS, OPEN_TASKS, CLOSED_TASKS = 200, 1000, 2000
MAX_POSTS, MAX_DUTIES = 2000, 500


def timed(client, path, **arguments):
    started = time.monotonic()
    result = client.call(path, **arguments)
    seconds = time.monotonic() - started
    print(f"{path}: {seconds * 1000:.0f} ms")
    assert seconds < 5, f"{path} is too slow"
    return result


def fill(admin):
    admin.call("chart/open_center", title="Duty Officer")
    posts = ["top"]
    for number in range(1, POSTS):
        details = {"title": f"Post {number}", "purpose": ""}
        posts.append(admin.call("chart/add", parent_id=posts[(number - 1) // 3], details=details))
    for count in range(OPEN_TASKS + CLOSED_TASKS):
        details = {"title": "Work", "post_id": posts[count % POSTS], "description": "x" * 2000}
        number = admin.call("work/add", details=details)
        if count < CLOSED_TASKS:
            admin.call("work/finish", seen={"number": number, "revision": 1})


def check(admin):
    assert timed(admin, "board/posts")[0]["carried_tasks"] == OPEN_TASKS
    assert [load["total"] for load in timed(admin, "workload/loads")] == [OPEN_TASKS]
    assert len(timed(admin, "task_lists/mine")) == OPEN_TASKS
    assert len(timed(admin, "post_page/get", id="top")["tasks"]) == OPEN_TASKS
    assert timed(admin, "task_table/closed", query={"search": "work"})["total"] == CLOSED_TASKS
    assert len(timed(admin, "logbook/page")["lines"]) == 50


def check_full_chart(admin):
    for number in range(POSTS, MAX_POSTS):
        last = admin.call("chart/add", parent_id="top", details={"title": f"Post {number}"})
    one_more = {"parent_id": "top", "details": {"title": "One more"}}
    status, refusal = admin.send("chart/add", **one_more)
    assert status == 400
    assert refusal["message"] == "The chart has room for 2,000 posts. One has to be removed first."
    assert len(timed(admin, "board/posts")) == MAX_POSTS
    admin.call("chart/remove", seen={"id": last, "title": f"Post {MAX_POSTS - 1}"})
    timed(admin, "chart/add", **one_more)


def check_rounds(admin):
    details = {"title": "Count", "kind": {"repeating": 60}, "priority": "urgent", "description": "x" * 2000}
    for _ in range(MAX_DUTIES):
        soon = datetime.datetime.now(datetime.timezone.utc) + datetime.timedelta(seconds=5)
        admin.call("standing_duties/add", post_id="top", details=details, next_round=soon.isoformat())
    deadline = time.monotonic() + 60
    while len(admin.call("board/pressing_tasks")) < MAX_DUTIES:
        assert time.monotonic() < deadline, "the rounds raised too few tasks"
        time.sleep(0.2)
    assert len(timed(admin, "board/pressing_tasks")) == MAX_DUTIES
    shown = timed(admin, "post_page/get", id="top")
    assert (len(shown["tasks"]), len(shown["standing_duties"])) == (OPEN_TASKS + MAX_DUTIES, MAX_DUTIES)


def check_going_off_duty(admin):
    ann = joined(admin, "ann")
    for post in ann.call("board/posts")[1:]:
        ann.call("staffing/take_post", id=post["id"])
    held, note = ann.call("board/posts")[1:], "🔥" * 4000
    timed(ann, "off_duty/go", seen=[post["tenure"] for post in held], note=note)
    assert [post["id"] for post in ann.call("board/posts") if post.get("tenure")] == ["top"]
    assert [line["deed"] for line in ann.call("logbook/page")["lines"]] == [
        f"stepped down from {post['title']}, which Admin now covers" for post in held[:-51:-1]
    ]
    for post in held[0], held[-1]:
        assert [left["note"] for left in admin.call("post_page/get", id=post["id"])["briefings"]] == [note]


with running_server():
    admin = signed_in("admin")
    fill(admin)
    check(admin)
    check_full_chart(admin)
    check_rounds(admin)
    check_going_off_duty(admin)
