#!/usr/bin/env python3
"""Fills the built server with far more than a large city's center would have, all of it carried by
one duty officer, and checks that the screens' queries still add up and answer promptly. Then
fills the chart to its limit, and has as many standing duties as it may come round. Last, a
responder goes off duty from every post but the top one, with the longest briefing."""
import datetime, http.client, json, os, re, subprocess, time

POSTS, OPEN_TASKS, CLOSED_TASKS = 200, 1000, 2000
MAX_POSTS, MAX_DUTIES = 2000, 500
ADMIN = {"email": "admin@example.com", "password": "a-long-password"}
headers = {"content-type": "application/json"}


def call(path, status=200, **arguments):
    connection.request("POST", f"/_calls/{path}", json.dumps(arguments), headers)
    reply = connection.getresponse()
    body = reply.read()
    assert reply.status == status, (path, reply.status, body)
    if cookies := reply.headers.get_all("set-cookie"):
        headers["cookie"] = "; ".join(cookie.split(";")[0] for cookie in cookies)
    return json.loads(body)


def timed(path, **arguments):
    started = time.monotonic()
    result = call(path, **arguments)
    seconds = time.monotonic() - started
    print(f"{path}: {seconds * 1000:.0f} ms")
    assert seconds < 5, f"{path} is too slow"
    return result


def connect():
    for _ in range(300):
        try:
            attempt = http.client.HTTPConnection("127.0.0.1", int(os.environ["PORT"]), timeout=30)
            attempt.connect()
            return attempt
        except ConnectionError:
            time.sleep(0.1)
    raise SystemExit("the server didn't start")


def fill():
    call("chart/open_center", title="Duty Officer")
    posts = ["top"]
    for number in range(1, POSTS):
        details = {"title": f"Post {number}", "purpose": ""}
        posts.append(call("chart/add", parent_id=posts[(number - 1) // 3], details=details))
    for count in range(OPEN_TASKS + CLOSED_TASKS):
        details = {"title": "Work", "post_id": posts[count % POSTS], "description": "x" * 2000}
        number = call("work/add", details=details)
        if count < CLOSED_TASKS:
            call("work/finish", seen={"number": number, "revision": 1})


def check():
    assert timed("board/posts")[0]["carried_tasks"] == OPEN_TASKS
    assert [load["total"] for load in timed("workload/loads")] == [OPEN_TASKS]
    assert len(timed("task_lists/mine")) == OPEN_TASKS
    assert len(timed("post_page/get", id="top")["tasks"]) == OPEN_TASKS
    assert timed("task_table/closed", query={"search": "work"})["total"] == CLOSED_TASKS
    assert len(timed("logbook/page")["lines"]) == 50


def check_full_chart():
    for number in range(POSTS, MAX_POSTS):
        last = call("chart/add", parent_id="top", details={"title": f"Post {number}"})
    one_more = {"parent_id": "top", "details": {"title": "One more"}}
    refusal = call("chart/add", status=400, **one_more)
    assert refusal["message"] == "The chart has room for 2,000 posts. One has to be removed first."
    assert len(timed("board/posts")) == MAX_POSTS
    call("chart/remove", seen={"id": last, "title": f"Post {MAX_POSTS - 1}"})
    timed("chart/add", **one_more)


def check_rounds():
    details = {"title": "Count", "kind": {"repeating": 60}, "priority": "urgent", "description": "x" * 2000}
    for _ in range(MAX_DUTIES):
        soon = datetime.datetime.now(datetime.timezone.utc) + datetime.timedelta(seconds=5)
        call("standing_duties/add", post_id="top", details=details, next_round=soon.isoformat())
    deadline = time.monotonic() + 60
    while len(call("board/pressing_tasks")) < MAX_DUTIES:
        assert time.monotonic() < deadline, "the rounds raised too few tasks"
        time.sleep(0.2)
    assert len(timed("board/pressing_tasks")) == MAX_DUTIES
    shown = timed("post_page/get", id="top")
    assert (len(shown["tasks"]), len(shown["standing_duties"])) == (OPEN_TASKS + MAX_DUTIES, MAX_DUTIES)


def sign_in_responder():
    call("people/invite", name="Ann", email="ann@example.com", role="responder")
    for _ in range(300):
        with open("server.log") as log:
            if found := re.search(r"/reset#([\w.-]+)", log.read()):
                call("reset/set_password", code=found[1], password=ADMIN["password"])
                return call("account/sign_in", email="ann@example.com", password=ADMIN["password"])
        time.sleep(0.1)
    raise SystemExit("the server didn't send its mail")


def check_going_off_duty():
    sign_in_responder()
    for post in call("board/posts")[1:]:
        call("staffing/take_post", id=post["id"])
    held, note = call("board/posts")[1:], "🔥" * 4000
    timed("off_duty/go", seen=[post["tenure"] for post in held], note=note)
    assert [post["id"] for post in call("board/posts") if post.get("tenure")] == ["top"]
    assert [line["deed"] for line in call("logbook/page")["lines"]] == [
        f"stepped down from {post['title']}, which Admin now covers" for post in held[:-51:-1]
    ]
    call("account/sign_in", **ADMIN)
    for post in held[0], held[-1]:
        assert [left["note"] for left in call("post_page/get", id=post["id"])["briefings"]] == [note]


settings = {"ADMIN_EMAIL": ADMIN["email"], "ADMIN_PASSWORD": ADMIN["password"], "SMTP": "log"}
with open("server.log", "w") as log:
    server = subprocess.Popen([os.environ["PROGRAM"]], env=os.environ | settings, stdout=log, stderr=log)
try:
    connection = connect()
    call("account/sign_in", **ADMIN)
    fill()
    check()
    check_full_chart()
    check_rounds()
    check_going_off_duty()
finally:
    server.terminate()
    server.wait()
