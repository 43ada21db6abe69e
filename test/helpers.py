"""What the scripts in this folder share: starting the built server, and calling it as the page does.
This file has no #! line, so it isn't run as a test."""
import contextlib, http.client, json, os, re, subprocess, time

PASSWORD = "a-long-password"
LOG = "server.log"


@contextlib.contextmanager
def running_server(memory=None):
    """Runs it on the current folder's data, with an admin who is signed_in("admin")."""
    settings = {"ADMIN_EMAIL": "admin@example.com", "ADMIN_PASSWORD": PASSWORD, "SMTP": "log"}
    if memory:
        settings["STET_MEMORY"] = memory
    with open(LOG, "w") as log:
        server = subprocess.Popen([os.environ["PROGRAM"]], env=os.environ | settings, stdout=log, stderr=log)
    try:
        yield
    finally:
        server.terminate()
        server.wait()


def wait_for(find):
    for _ in range(300):
        if found := find():
            return found
        time.sleep(0.1)
    raise SystemExit("the server didn't start, or didn't send its mail")


def connect():
    connection = http.client.HTTPConnection("127.0.0.1", int(os.environ["PORT"]), timeout=30)
    try:
        connection.connect()
        return connection
    except ConnectionError:
        return None


class Client:
    def __init__(self):
        self.connection, self.headers = wait_for(connect), {"content-type": "application/json"}

    def send(self, path, **arguments):
        """Returns the reply's status and its result or refusal."""
        self.connection.request("POST", f"/_calls/{path}", json.dumps(arguments), self.headers)
        reply = self.connection.getresponse()
        if cookies := reply.headers.get_all("set-cookie"):
            self.headers["cookie"] = "; ".join(cookie.split(";")[0] for cookie in cookies)
        return reply.status, json.loads(reply.read())

    def call(self, path, **arguments):
        """Returns the result of a call that has to go through."""
        status, result = self.send(path, **arguments)
        assert status == 200, (path, status, result)
        return result


def signed_in(name):
    client = Client()
    client.call("account/sign_in", email=f"{name}@example.com", password=PASSWORD)
    return client


def mailed_codes():
    with open(LOG) as log:
        return re.findall(r"/reset#([\w.-]+)", log.read())


def joined(admin, name):
    """A responder whom the admin has invited, and who has then chosen a password and signed in."""
    earlier = len(mailed_codes())
    admin.call("people/invite", name=name, email=f"{name}@example.com", role="responder")
    [code] = wait_for(lambda: mailed_codes()[earlier:])
    Client().call("reset/set_password", code=code, password=PASSWORD)
    return signed_in(name)


def fill_server(client):
    """Adds notes to task 1 until the server has no room for another."""
    for _ in range(70_000):
        status, result = client.send("work/add_note", number=1, note="🔥" * 1000)
        if status != 200:
            assert status == 507, (status, result)
            return
    raise SystemExit("the server never filled up")
