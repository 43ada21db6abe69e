#!/usr/bin/env -S python3 -B
"""Has one responder add the longest tasks that they can, as many as they can, and checks that the
duty officer, who answers for them all, can still hand the top post to a relief. Then has
that relief take every post and fill the server with notes, and checks that they can be disabled. Both
changes of hands raise as many of the longest arrival duties as the center may have."""
from helpers import fill_server, joined, running_server, signed_in

ENOUGH = 70_000  # More than an acceptance can name.
POSTS, DUTIES = 200, 500


def flood(client):
    for added in range(ENOUGH):
        status, result = client.send("work/add", details={"title": "🔥" * 140, "post_id": "top"})
        if status != 200:
            assert status == 400 and "open tasks" in result["message"], (status, result)
            return added
    return ENOUGH


def check_shutting_out(admin, thief, thief_id):
    for number in range(POSTS):
        details = {"title": f"Post {number}", "purpose": "🔥" * 500}
        thief.call("staffing/take_post", id=admin.call("chart/add", parent_id="top", details=details))
    for task in thief.call("task_lists/mine"):
        if task.get("raised"):
            thief.call("work/finish", seen=task["version"])
    open_before = len(thief.call("task_lists/mine"))
    fill_server(thief)

    assert len(admin.call("people/holdings", id=thief_id)["below"]) == POSTS
    admin.call("people/disable", id=thief_id, accepts_top=True)
    assert thief.send("account/my_name")[0] == 401
    held = [post for post in admin.call("board/posts") if post.get("tenure")]
    assert [(post["id"], post["answerer"]["name"]) for post in held] == [("top", "Admin")]
    assert held[0]["own_tasks"] == open_before + DUTIES


def check():
    admin = signed_in("admin")
    admin.call("chart/open_center", title="Duty Officer")
    ann, bo = joined(admin, "ann"), joined(admin, "bo")
    added = flood(ann)
    admin.call("work/add", details={"title": "Cook", "post_id": "top"})
    for _ in range(DUTIES):
        details = {"title": "🔥" * 140, "kind": "on_arrival", "description": "🔥" * 2000}
        admin.call("standing_duties/add", post_id="top", details=details)

    [bo_id] = [relief["id"] for relief in admin.call("offers/reliefs") if relief["name"] == "bo"]
    tenure = admin.call("board/posts")[0]["tenure"]
    admin.call("handovers/offer", seen=tenure, relief_id=bo_id, note="Ann is busy.")
    bo.call("handovers/accept", seen=bo.call("offers/mine")[0]["terms"])
    assert len(bo.call("task_lists/mine")) == added + 1 + DUTIES
    check_shutting_out(admin, bo, bo_id)


with running_server(memory="256M"):
    check()
