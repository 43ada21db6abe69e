# Duties Follow the Post

A command chart for a city's emergency center. Tasks are attached to posts, and not to people. The duties of an empty post pass up to the nearest filled one, and at a shift change they follow the post to the relief who accepts it. Everyone sees what they answer for, who is carrying the most, and which empty post would help. A post's standing duties raise its routine work by themselves, when someone comes on or at an interval. At the end of a shift, Go off duty steps someone down from all of their posts at once, with one briefing.

## Starting it
It's written in Stet, and needs Node 22.15 or later.

    ADMIN_EMAIL=you@example.com ADMIN_PASSWORD=a-long-password stet run --watch

Sign in at http://127.0.0.1:8081, and set your name under Your account. Open the center, draw the chart or load the standard one, and invite others from People. `stet run` prints their invitations in place of mailing them. Admins give out roles, and can demote or disable each other. That ends the invitations which that person sent, and People shows who invited each of those who had already joined.

[NOTES.md](NOTES.md) has the rules, and who may do what.

## Limits
- Each person may have 2,000 open tasks that they added. Notes, briefings, closed tasks and the tasks of removed duties have no quota, so they can fill the server's memory. An acceptance can name about 60,000 open tasks, which removed duties' tasks could exceed.
- Letters from other alphabets are allowed in names, even if they look the same. So "Ann" with a Cyrillic A can pass for Ann, though the change of name is logged. A font may also hide a character that the check allows, in a name or a title.
- An invitation that was saved before senders were recorded has no known sender. It keeps working whoever is disabled or demoted, and People can't say who invited that person. To end one, withdraw it.
- The chart may have 2,000 posts, and the center 500 standing duties. A larger chart that an earlier release saved still opens. With thousands of posts, My duties and Chart may stop loading, and People, at /people, still works.
- Going off duty saves a copy of the briefing for each post, which is up to 32 MB for 1,999. A server that has no room for that refuses it whole.
- Disabling someone has been tried with 12,000 posts, and with 100,000 invitations. It's one step, and a server whose memory is full saves only 1 to 2 MB in a step. There it can be refused for someone who holds hundreds of posts with long purposes: 400 of the longest pass at 256 MB, but 250 don't if taking over the top post also raises 500 of the longest arrival duties. Empty some of their posts first, or give the server more memory.

## How sure the rules are
The proofs are about the server, and take the word of Stet's store and its sign-in. They say what can't happen. That an allowed change does happen is only tested, apart from taking an empty post, and a full server may refuse any change. [REVIEWS.md](REVIEWS.md) has what reviews have found.

**Proved for every change that the server can make** (src/rules/, src/state.stet and src/soundness.stet):
- The top post is never emptied, removed or put under another, and every post leads up to it. Every task's post is on the chart.
- Nobody is put in a post by someone else, and a held post only passes to the relief that it was on offer to. The one exception is the top post, which a coordinator can take from a holder who is disabled. That the holder is disabled is checked on every call.
- A holder's time in a post starts when they come to hold it, and isn't moved.
- Only its holder or a coordinator offers a post or empties it. An offer stays as it was made until they or its relief end it, and it always has a briefing.
- Only a coordinator changes the chart, and no post is added to one that has 2,000. Once the center is open, adding, renaming, moving or removing a post changes no holder and no offer.
- Only whoever answers for a task finishes it. Only they, its author, whoever closed it or a coordinator can change it, though its missed rounds are counted by themselves. No task is deleted.
- A task's author is whoever added it, or nobody if a standing duty raised it. It's closed in the name of whoever closed it. It then stays as it is until it's reopened, apart from passing up when its post is removed.
- No task is added or reopened if that would give its author more than 2,000 open ones.
- Each change of holder or offer is logged under its post. Each change to a task is logged under that task, apart from a missed round and passing up from a removed post. Each change that someone makes to their own name is logged.
- The log is only added to. Each entry is under the account of whoever acted, or under nobody for the raising of a task.
- A saved briefing stays as it is for as long as its post does, though only a post's latest 20 are shown.
- Each new name passes the check that it looks like nobody else's and doesn't contain "(now". What that check catches is only tested.
- An invitation that has ended is never marked as accepted, and what ended it is never undone, though the address can be invited afresh. That it ends, and that nobody joins without its being marked, are checked on every change.

Only tested: who may invite someone or make them a coordinator, that each invitation is saved with its sender, what a log entry says and the name that it shows, and that adding, editing, moving or removing a post is logged. So are the numbers 2,000 and 500, which the proofs take from the code.

**Proved of standing duties,** for every change in the same way:
- A duty never has two open tasks, and is never put on a post that isn't on the chart.
- Only a coordinator adds, changes or removes one, and that's logged under its post. Its next round also moves on by itself, once that has come. Its kind never changes, and none is added to a center that has 500.
- No round is counted early, twice or while its duty is paused. Nor is one skipped: before an unpaused duty moves on to a later round, or is rescheduled, paused or removed, each round that has come raises a task or is counted as missed.
- Only an open task misses a round, and the rounds that have come are counted before a task is closed or reopened.
- A task is only raised by an unpaused duty, at a round or when someone comes to hold its post. It has that duty's post, title, details and priority, and a due time that counts from the round or the arrival.
- As someone comes to hold a post, each of its unpaused arrival duties raises a task, unless it has one open. The code that raises those refuses nobody.

Only tested: that rounds are counted on time, and soon after a restart. So are the order of raised tasks, what an edit does to the schedule, what becomes of a removed post's duties, and that a raised task's page shows its details.

**Proved that someone answers for every post** (src/duties.stet): its holder, or else the holder of the nearest filled post above. Finding them always ends, and never panics.

The other proofs are about calls that return. They don't rule out a panic, or a call that runs out of time or memory.

**Proved of what people are sent:**
- Each person's list has every open task that they answer for, once, and no others (src/task_lists.stet). Its order is only tested.
- Everyone on duty has a load, which is the number of open tasks that they answer for. Those who are marked as carrying the most are just those with the highest, if that isn't zero (src/workload.stet). Which tasks are shown as coming from empty posts is only tested, as are the counts on the chart and the order of "Where help is needed".
- Each offer on a relief's list has a briefing that they can read (src/offers.stet). That the list has all of their offers is only tested.

**Proved of accepting a post** (src/handovers.stet): it only goes through if the request names just the open tasks that come with the post, each as it now stands. The relief then answers for each of those, and no other task changes hands. No task is altered, and any new one was raised on that post. It's refused if the page says that they changed on the screen. It's only tested that the page shows those tasks, notices each change to them, and asks the relief to look again.

**Proved of disabling someone** (src/people.stet): their posts below the top are emptied, and no other person's post changes holder. If they hold the top post, it goes to whoever disables them, and only if that person has accepted it. None of their invitations is rewritten in that step. Only tested: who may disable whom, that the person is then shut out, that nothing they've done can get it refused, and that the page asks before it accepts the top post.

**Proved of going off duty** (src/off_duty.stet): if it's refused, nothing changes. Otherwise all of that person's posts are emptied, and no other post's holder, offer or place on the chart changes. Their request has to name just the posts that they hold, and when they came to hold each. No task, standing duty or account changes. That the request names the posts that the question showed is only tested, as is the order of its log entries.

**Proved of briefings** (src/privacy.stet, src/access.stet and src/main.stet): a post's briefings are opened just for coordinators, whoever answers for it, and the relief that it's on offer to. What anyone else gets on asking for one doesn't depend on its words. Offering a post, stepping down and going off duty never put those words in the log, a task, a refusal or anywhere else but a briefing.

Only tested: that a briefing is saved with the words that were typed, in its author's name, and under the right posts and no others. So is that whole replies give nothing away, to a visitor, the holder of the post above, a former holder, and a relief whose offer has ended. Timing is neither proved nor tested.

**True by the data's shape:** a post has room for one holder, so two people can't hold it at once.

**Checked on every change,** which isn't saved otherwise: every holder and relief has an account that works, a new title passes the check that it looks like no other post's, a new name or title passes the check for tabs and line breaks, a removed post leaves no standing duty behind, and only a coordinator sets someone else's name. Someone's invitations end in the step that disables or demotes them, and nobody joins without their invitation being marked as accepted. The compiler also checks that no route removes an account, other than by withdrawing an invitation, and that only clearing away an ended invitation is let off the check on ranks.

**Checked at the start,** on data that another release saved: the server won't run on a broken chart, a task or a standing duty with no post, a duty with two open tasks, or an offer with no briefing.

**Only tested:** everything on the page, each refusal and its wording, and what happens with races, lost replies, crashes and screens that are out of date. The tests in src/rules/ break each rule on purpose. Generated charts and shifts are compared with plain models, which say what's allowed, whose list each task is on, what each arrival and round raises, each load, and who may read a briefing. Other models say which invitations let someone in, and when a relief has to look again. test/large_center.py runs 200 posts and 3,000 tasks through the built server, and then 2,000 posts and 500 repeating duties, and has someone go off duty from 1,999. test/flooded_center.py hands over the top post after a responder has added all the tasks that they can. It then disables that post's holder, who has filled the server with notes. Both raise 500 of the longest arrival duties. test/flooded_invitations.py finds and disables someone who has sent 3,000 invitations and filled the server. src/routes.tests checks that the screens' queries need little memory after a long history.

    stet prove --thorough
    stet test --thorough --scripts

## The code
src/ is the server. Start with post.stet, task.stet and duties.stet, and then handovers.stet. off_duty.stet empties all of someone's posts, standing_duty.stet and raising.stet have the standing duties, invitations.stet ends a sender's invitations, and access.stet says who may do what. site/ is the page, whose screens are listed in site/src/app.stet. After changing a saved type, run `stet accept`.

The page uses Stet's look, tables, tree view, dialogs, menus, tabs, toasts and combobox. These were left:
- extra/tree_view edits the chart, but doesn't show it. It draws an indented list of rows, and the chart needs its sections side by side.
- calls.deciding_on for accepting a post, since it forgives a change that's old or that came with the relief's own save.
- extra/zoomable, since the chart wraps to fit the screen, and so stays at a size that can be read.
- extra/data_table for My duties, the posts in Go off duty's question, a post's standing duties and the log. Each has one fixed order, and rows of several lines. All tasks is the table.

## Putting it online
Stet's pages are experimental.

For a hosting service, run `stet release --verify --target x86_64-linux-gnu` and then `stet deploy docker`, which adds a Dockerfile and out/backup. Ship everything in out/, and give it these settings. `stet doc DEPLOY BACKUPS` has the rest. Once a change of name has been logged, a standing duty added or an invitation saved with its sender, a release from before those can only start from a backup.
- HOST=0.0.0.0 serves other machines, and PORT is 8080 by default. HOSTS lists the names that people call it by, separated by commas, such as duties.example.com or a router's nas.lan or nas.fritz.box. The server refuses any other, apart from an address or a local name such as localhost.
- STET_BEHIND_PROXY=https says that a proxy in front of it handles TLS. With no proxy, as on a local network, set it to `none`. Passwords and cookies then travel unencrypted.
- DATA is the folder that it saves in, which has to be on a disk that lasts. After the first start, set DATA_THERE=1, so that it won't start empty if that disk is missing. Back it up with `out/backup --from FOLDER --to NEW_FOLDER`, and never with cp.
- ADMIN_EMAIL and ADMIN_PASSWORD add an admin. Use an address that's yours, since its mail can reset the password. A new address adds another, which is the way back in if no admin can sign in.
- SMTP is the mail relay's HOST:PORT, and SMTP_LOGIN is user:password@HOST if it needs a login. MAIL_FROM is the sender's address, and SITE_URL is where a mail's links lead. Without mail, nobody can be invited.
