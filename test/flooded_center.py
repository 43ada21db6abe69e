#!/usr/bin/env python3
"""Has one responder add the longest tasks that they can, as many as they can, and checks that the
duty officer, who answers for them all, can still hand the top post to a relief. Then has
that relief take every post and fill the server with notes, and checks that they can be disabled. Both
changes of hands raise as many of the longest arrival duties as the center may have."""
import http.client, json, os, re, subprocess, time

PASSWORD = "a-long-password"
ENOUGH = 70_000  # More than an acceptance can name.
POSTS, DUTIES = 200, 500


def wait_for(find):
    for _ in range(300):
        if found := find():
            return found
        time.sleep(0.1)
    raise SystemExit("the server didn't start, or didn't send its mail")


def connect():
    connection = http.client.HTTPConnection("127.0.0.1", int(os.environ["PORT"]), timeout=30)
    try:
        connection.connect()
        return connection
    except ConnectionError:
        return None


class Client:
    def __init__(self):
        self.connection, self.headers = wait_for(connect), {"content-type": "application/json"}

    def send(self, path, **arguments):
        self.connection.request("POST", f"/_calls/{path}", json.dumps(arguments), self.headers)
        reply = self.connection.getresponse()
        if cookies := reply.headers.get_all("set-cookie"):
            self.headers["cookie"] = "; ".join(cookie.split(";")[0] for cookie in cookies)
        return reply.status, json.loads(reply.read())

    def call(self, path, **arguments):
        status, result = self.send(path, **arguments)
        assert status == 200, (path, status, result)
        return result


def signed_in(name):
    client = Client()
    client.call("account/sign_in", email=f"{name}@example.com", password=PASSWORD)
    return client


def mailed_codes():
    with open("flooded.log") as log:
        return re.findall(r"/reset#([\w.-]+)", log.read())


def invited(admin, name):
    earlier = len(mailed_codes())
    admin.call("people/invite", name=name, email=f"{name}@example.com", role="responder")
    [code] = wait_for(lambda: mailed_codes()[earlier:])
    Client().call("reset/set_password", code=code, password=PASSWORD)
    return signed_in(name)


def flood(client):
    for added in range(ENOUGH):
        status, result = client.send("work/add", details={"title": "🔥" * 140, "post_id": "top"})
        if status != 200:
            assert status == 400 and "open tasks" in result["message"], (status, result)
            return added
    return ENOUGH


def fill_server(client):
    for _ in range(ENOUGH):
        status, result = client.send("work/add_note", number=1, note="🔥" * 1000)
        if status != 200:
            assert status == 507, (status, result)
            return
    raise SystemExit("the server never filled up")


def check_shutting_out(admin, thief, thief_id):
    for number in range(POSTS):
        details = {"title": f"Post {number}", "purpose": "🔥" * 500}
        thief.call("staffing/take_post", id=admin.call("chart/add", parent_id="top", details=details))
    for task in thief.call("task_lists/mine"):
        if task.get("raised"):
            thief.call("work/finish", seen=task["version"])
    open_before = len(thief.call("task_lists/mine"))
    fill_server(thief)

    assert len(admin.call("people/holdings", id=thief_id)["below"]) == POSTS
    admin.call("people/disable", id=thief_id, accepts_top=True)
    assert thief.send("account/my_name")[0] == 401
    held = [post for post in admin.call("board/posts") if post.get("tenure")]
    assert [(post["id"], post["answerer"]["name"]) for post in held] == [("top", "Admin")]
    assert held[0]["own_tasks"] == open_before + DUTIES


def check():
    admin = signed_in("admin")
    admin.call("chart/open_center", title="Duty Officer")
    ann, bo = invited(admin, "ann"), invited(admin, "bo")
    added = flood(ann)
    admin.call("work/add", details={"title": "Cook", "post_id": "top"})
    for _ in range(DUTIES):
        details = {"title": "🔥" * 140, "kind": "on_arrival", "description": "🔥" * 2000}
        admin.call("standing_duties/add", post_id="top", details=details)

    [bo_id] = [relief["id"] for relief in admin.call("offers/reliefs") if relief["name"] == "bo"]
    tenure = admin.call("board/posts")[0]["tenure"]
    admin.call("handovers/offer", seen=tenure, relief_id=bo_id, note="Ann is busy.")
    bo.call("handovers/accept", seen=bo.call("offers/mine")[0]["terms"])
    assert len(bo.call("task_lists/mine")) == added + 1 + DUTIES
    check_shutting_out(admin, bo, bo_id)


def run(check, memory):
    settings = {
        "ADMIN_EMAIL": "admin@example.com", "ADMIN_PASSWORD": PASSWORD, "SMTP": "log", "STET_MEMORY": memory,
    }
    with open("flooded.log", "w") as log:
        server = subprocess.Popen([os.environ["PROGRAM"]], env=os.environ | settings, stdout=log, stderr=log)
    try:
        return check()
    finally:
        server.terminate()
        server.wait()


if __name__ == "__main__":
    run(check, memory="256M")
