#!/usr/bin/env -S python3 -B
"""Has an admin with the longest name send thousands of invitations and fill the server with notes, and
checks that they can still be found on People and disabled, which ends all of those."""
from helpers import PASSWORD, Client, fill_server, joined, mailed_codes, running_server, signed_in, wait_for

INVITATIONS = 3_000


def listed(admin, **query):
    return {person["email"]: person["id"] for person in admin.call("people/list", query=query)["rows"]}


def check():
    admin = signed_in("admin")
    admin.call("chart/open_center", title="Duty Officer")
    admin.call("work/add", details={"title": "Cook", "post_id": "top"})
    mal = joined(admin, "mal")
    admin.call("people/set_role", id=listed(admin)["mal@example.com"], role="admin")
    mal.call("account/rename", change={"was": "mal", "now": "🔥" * 100})
    for number in range(INVITATIONS):
        mal.call("people/invite", name=str(number), email=f"{number:060}@{('a' * 59 + '.') * 3}com", role="admin")
    codes = wait_for(lambda: len(mailed_codes()) > INVITATIONS and mailed_codes()[1:])
    fill_server(mal)

    assert len(listed(admin)) == 25
    mal_id = listed(admin, search="mal@example.com")["mal@example.com"]
    assert admin.call("people/holdings", id=mal_id)["invitations"] == INVITATIONS
    admin.call("people/disable", id=mal_id, accepts_top=False)
    assert mal.send("account/my_name")[0] == 401
    assert sorted(listed(admin)) == ["admin@example.com", "mal@example.com"]
    return codes


def check_links(codes):
    for code in codes[-1], codes[0]:
        status, refusal = Client().send("reset/set_password", code=code, password=PASSWORD)
        assert (status, refusal.get("code")) == (400, "bad-link"), (status, refusal)


with running_server(memory="96M"):
    codes = check()
with running_server(memory="256M"):  # The full one has no room to hash a password.
    check_links(codes)
