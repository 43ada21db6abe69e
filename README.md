# Duties Follow the Post

This is a web app for a city's emergency center, which may start with one duty officer and fill up by nightfall. It makes sure that somebody answers for every task, however few people are in and however often the shifts change.

A **post** is a job on the center's command chart, such as Shelter Lead, and one person holds it at a time. Tasks are attached to posts, and not to people. While a post is empty, the holder of the nearest filled post above it covers it, and answers for its tasks. A **relief** is the person whom a holder asks to take their post over. A **briefing** is the note that the holder leaves for whoever comes next. When the relief accepts, the post and its open tasks become theirs.

Responders take posts and finish tasks. Coordinators also draw the chart and invite people, and admins also give out roles. Everyone sees what they answer for, who is carrying the most, and which empty post would help. A post can also have **standing duties**, which raise its routine tasks by themselves, either when someone comes to hold it or in rounds at a set interval. At the end of a shift, Go off duty steps someone down from all of their posts at once.

## Try it
The app is written in Stet, and needs Node 22.15 or later. Start the server from this folder:

    ADMIN_EMAIL=admin@example.com ADMIN_PASSWORD=a-long-password stet run --watch

It saves in data/, and these steps start from a new center, which has no such folder yet.

1. Open http://127.0.0.1:8081, and sign in with that address and password. Press **Open the center**. You now hold the top post, Duty Officer, under the name Admin.
2. Go to **Chart**, and press **Load the standard chart**. It has Shelter Lead under Operations Chief, and both are empty.
3. Go to **My duties**, and press **New task**. Type "Open the school gym", choose the post Shelter Lead, and press **Add task**. The task passes up to you, and your list marks it "From Shelter Lead (empty)".
4. Go to **People**, and invite Ann at ann@example.com and Bo at bo@example.com. The server prints each one's link in the terminal, in place of mailing it.
5. Open Bo's link, set a password, and press **Sign in with it**. Do the same with Ann's link, and then sign in as Ann.
6. Go to **Chart**, and press **Take** on Operations Chief. The task is now on Ann's **My duties**, since hers is the nearest filled post above Shelter Lead.
7. There, press **Offer to a relief**. Choose Bo, write the briefing "The caretaker has the keys.", and press **Send offer**. The task is still Ann's.
8. Sign out from the menu at the top right, and sign in as Bo. His **My duties** shows the offer, with the briefing and the task. Press **Accept Operations Chief**.

The task is now Bo's to finish, and the **Log** says "Bo relieved Ann as Operations Chief, with 1 open task". [NOTES.md](NOTES.md) has the rest of the rules, and says who may do what.

## What is proved, and what is only tested
These are the main guarantees. Each is proved of the server.
- **Someone answers for every open task.** That's the holder of its post, or else the holder of the nearest filled post above. The task is on that person's list, once, and on nobody else's.
- **The top post is never left empty.** It's never removed or put under another, and every post leads up to it.
- **A held post only passes to someone else when its relief accepts.** Nobody is put in a post by another person. The one exception is the top post, which a coordinator can take from a holder who is disabled. That the holder is disabled is checked on every call.
- **Open tasks follow the post.** A relief who accepts then answers for each task that came with it, and no other task changes hands.
- **No task is deleted,** and only whoever answers for one can finish it.
- **A briefing is only opened for those who need it.** They are coordinators, whoever answers for its post, and the relief that the post is on offer to.

Two people can never hold one post at once. That needs no proof, since a saved post has room for just one holder.

The proofs take the word of Stet's store and its sign-in. They say what can't happen. That an allowed change does happen is only tested, apart from taking an empty post, and a full server may refuse any change. Finding who answers for a post is proved to end without a panic. The other proofs are about calls that return, so they don't rule out a panic, or a call that runs out of time or memory.

Everything on the page is only tested. So are each refusal and its wording, and what happens with races, lost replies, crashes and screens that are out of date. These commands run the proofs and the tests:

    stet prove --thorough
    stet test --thorough --scripts

### The rest, by subject
**The chart and its holders.** It's proved that only a coordinator changes the chart, and that no post is added to a full one. Once the center is open, redrawing the chart changes no holder and no offer, and leaves no task without a post. Only its holder or a coordinator offers a post or empties it. An offer always has a briefing, and stays as it was made until they or its relief end it. A holder's time in a post starts when they come to hold it, and isn't moved. That every holder and relief has an account that works is checked on every change.

**Tasks.** It's proved that a task is only changed by whoever answers for it, its author, whoever closed it or a coordinator, apart from the counting of its missed rounds. Its author is whoever added it, or nobody if a standing duty raised it, and it's closed in the name of whoever closed it. A closed task stays as it is until it's reopened, apart from passing up when its post is removed. No task is added or reopened if its author would then have too many open ones. The order of a list is only tested.

**Loads.** It's proved that the load of everyone on duty is the number of open tasks that they answer for. Those who are marked as carrying the most are just those with the highest load, if that isn't zero. Which tasks are shown as coming from empty posts is only tested, as are the counts on the chart and the order of "Where help is needed".

**Accepting a post.** It's proved that an acceptance only goes through if it names just the open tasks that come with the post, each as it now stands. It alters no task, and any new one was raised on that post. It's refused if the page says that the tasks changed on the screen. Each offer on a relief's list has a briefing that they can read. It's only tested that the list has all of their offers, and that the page shows the tasks, notices each change to them, and asks the relief to look again.

**Briefings.** It's proved that what an outsider gets on asking for a briefing doesn't depend on its words. Offering a post, stepping down and going off duty never put those words in the log, a task, a refusal or anywhere else but a briefing. A saved briefing stays as it is for as long as its post does. It's only tested that one is saved with the words that were typed, in its author's name, and under the right posts and no others. So is that whole replies give nothing away to a visitor, the holder of the post above, a former holder, or a relief whose offer has ended. Timing is neither proved nor tested.

**Going off duty.** It's proved that a refusal changes nothing. Otherwise all of that person's posts are emptied, and no other post's holder, offer or place on the chart changes. Their request has to name just the posts that they hold, and when they came to hold each. No task, standing duty or account changes. It's only tested that the request names the posts that the question showed, and that its log entries are in order.

**Standing duties.** It's proved that only a coordinator adds, changes or removes one, apart from its next round moving on once that has come. Its kind never changes, it's never put on a post that isn't on the chart, and none is added to a center that has its fill. That a removed post leaves none behind is checked on every change. These are proved of what a duty raises:
- A duty never has two open tasks.
- A task is only raised by an unpaused duty, at a round or when someone comes to hold its post. It has that duty's post, title, details and priority, and a due time that counts from the round or the arrival.
- When someone comes to hold a post, each of its unpaused arrival duties raises a task, unless it has one open. The code that raises those refuses nobody.
- No round is counted early, twice or while its duty is paused. Before an unpaused duty moves on to a later round, or is rescheduled, paused or removed, each round that has come raises a task or is counted as missed.
- Only an open task misses a round, and the rounds that have come are counted before a task is closed or reopened.

It's only tested that rounds are counted on time, and soon after a restart. So are the order of raised tasks, what an edit does to the schedule, what becomes of a removed post's duties, and that a raised task's page shows its details.

**The log.** It's proved that the log is only added to. Each entry is under the account of whoever acted, or under nobody for the raising of a task. Each change of holder or offer is logged under its post, as is each change that someone makes to a standing duty. Each change to a task is logged under that task, apart from a missed round and passing up from a removed post. Each change that someone makes to their own name is logged too. It's only tested that adding, editing, moving or removing a post is logged, and that an entry has the right words and name.

**Names and titles.** It's proved that each new name passes the check that it looks like nobody else's and doesn't contain "(now". Three more rules are checked on every change: a new title looks like no other post's, a new name or title has no tab or line break, and only a coordinator sets someone else's name. What those checks catch is only tested.

**Disabling someone.** It's proved that their posts below the top are emptied, and that no other person's post changes holder. If they hold the top post, it goes to whoever disables them, and only if that person has accepted it. None of their invitations is rewritten in that step. It's only tested who may disable whom, that the person is then shut out, that nothing they've done can get it refused, within the limits below, and that the page asks before it accepts the top post.

**Invitations.** It's proved that an invitation that has ended is never marked as accepted, and that what ended it is never undone, though the address can be invited afresh. Every change is checked to end someone's invitations as it disables or demotes them, and to let nobody join without their invitation being marked as accepted. The compiler checks that no route removes an account, other than by withdrawing an invitation, and that only clearing away an ended invitation is let off the check on ranks. It's only tested who may invite someone or make them a coordinator, and that each invitation is saved with its sender.

**Data from another release.** This is checked when the server starts. It won't run on a broken chart, a task or a standing duty with no post, a duty with two open tasks, or an offer with no briefing.

### How it's tested
The tests in src/rules/ break each rule on purpose. Generated charts and shifts are compared with plain models, which say what's allowed, whose list each task is on, what each arrival and round raises, each load, and who may read a briefing. Other models say which invitations let someone in, and when a relief has to look again. src/routes.tests checks that the screens' queries need little memory after a long history, and src/walkthrough.tests follows the example above.

Three scripts in test/ put the built server under load:
- large_center.py runs 200 posts and 3,000 tasks, and then 2,000 posts and 500 repeating duties. It then has someone go off duty from 1,999 posts.
- flooded_center.py hands over the top post after a responder has added all the tasks that they can. It then disables that post's holder, who has filled the server with notes. Both steps raise 500 of the longest arrival duties. The second is so close to what a full server saves, as the limits below say, that about one run in ten fails with 507.
- flooded_invitations.py finds and disables someone who has sent 3,000 invitations and filled the server.

## Limits
### Size and memory
- The chart may have 2,000 posts, and the center 500 standing duties. Each person may have 2,000 open tasks that they added. The proofs take these numbers from the code, so the numbers themselves are only tested. A larger chart that an earlier release saved still opens.
- Notes, briefings, closed tasks and the tasks of removed duties have no quota, so they can fill the server's memory. One responder's script filled a 256 MB server in 11 seconds with notes, which can't be deleted. Even once they were disabled, nobody could finish a task, take or accept a post, or go off duty until the server had more memory.
- Disabling someone is one step, and a full server saves only about 1 MB in a step if it has 256 MB, and about 2 MB however much it has. Emptying a post takes up to 2.5 KB of that, and raising an arrival task up to 1.5 KB. So it can be refused for someone who holds hundreds of posts with long purposes.
- On a full 256 MB server, disabling passes with 400 of the longest posts, or with 500 of the longest arrival duties on the top post. With those duties and 200 such posts it's now and then refused at the first try, and with 250 it's refused. With room to spare, it has been tried with 12,000 posts. It has also been tried with 100,000 invitations.
- If disabling is refused, empty some of that person's posts first, or give the server more memory. With 1,000 of the longest posts on a full server, the page for standing someone down didn't load either, so emptying them took direct calls to the server.
- Going off duty saves a copy of the briefing for each post, which is up to 32 MB for 1,999. A server that has no room for that refuses it whole.
- An acceptance can name about 60,000 open tasks, which removed duties' tasks could exceed.
- My duties is slow for someone who covers many empty posts. With 200, a slow network and a change every 2 seconds, Finish took 4 seconds, and with 1,999 a new task took up to 13 seconds to appear. With thousands of posts, My duties and Chart may stop loading, though People, at /people, still works.

### Briefings and decisions
- Nobody can read a briefing that's older than its post's latest 20, not even an admin. Anyone who takes an empty post and steps down 20 times can push one out of sight.
- My duties shows only a post's newest briefing, with no sign that the post's page has more.
- A new briefing doesn't make a relief look again. If an offer is withdrawn and made afresh while they're reading, their next press accepts the new one.
- Finish, Cancel and standing someone down still forgive a change that's ten minutes old or that came with the person's own save. Accepting a post doesn't.
- The question for standing someone down names nobody. If the post changes hands while that's open, the first press is refused, but the second stands the new holder down.

### Names and invitations
- Letters from other alphabets are allowed in names, even if they look the same. So "Ann" with a Cyrillic A can pass for Ann, though the change of name is logged. A font may also hide a character that the check allows, in a name or a title.
- A space after a name keeps it from being matched in the Relief list. With "Dee " and "Aydee" there, typing "Dee" and Enter chooses Aydee.
- Nobody is told if an invitation couldn't be mailed. Only the server's log says so.
- Someone who is disabled and enabled before they've joined still shows as "Invited", but their link no longer works.
- An invitation that was saved before senders were recorded has no known sender until it's sent again. It keeps working whoever is disabled or demoted, and People can't say who invited that person. To end one, withdraw it.

### The page and backups
- The count of tasks in a browser tab's title stops while the tab is hidden, and catches up when it's shown.
- Long words and titles can run off a phone's screen, as the Accept button does for a title of 60 characters.
- Making and restoring a backup hasn't been tried.

## The code
The server is in src/. Start with post.stet, task.stet and duties.stet, which says who answers for a task, and then read handovers.stet. access.stet says who may do what, and rules/ has the rules that every change must pass, with a file for each subject. standing_duty.stet and raising.stet have the standing duties, and people/ has listing, inviting and disabling people. The page is in site/, and its screens are listed in site/src/app.stet. [AGENTS.md](AGENTS.md) says what to keep in mind when you change either. After changing a saved type, run `stet accept`.

The page uses Stet's look, tables, tree view, dialogs, menus, tabs, toasts and combobox. These were left:
- extra/tree_view edits the chart, but doesn't show it. It draws an indented list of rows, and the chart needs its sections side by side.
- calls.deciding_on for accepting a post, since it forgives a change that's old or that came with the relief's own save.
- extra/zoomable, since the chart wraps to fit the screen, and so stays at a size that can be read.
- extra/data_table for My duties, the posts in Go off duty's question, a post's standing duties and the log. Each has one fixed order, and rows of several lines. All tasks is the table.

## Putting it online
Stet's pages are experimental.

For a hosting service, run `stet release --verify --target x86_64-linux-gnu` and then `stet deploy docker`, which adds a Dockerfile and out/backup. Ship everything in out/, and give it these settings. `stet doc DEPLOY BACKUPS` has the rest. Once a change of name has been logged, a standing duty added or an invitation saved with its sender, a release from before those can only start from a backup.
- HOST=0.0.0.0 serves other machines, and PORT is 8080 by default. HOSTS lists the names that people call it by, separated by commas, such as duties.example.com or a router's nas.lan or nas.fritz.box. The server refuses any other, apart from an address or a local name such as localhost.
- STET_BEHIND_PROXY=https says that a proxy in front of it handles TLS. With no proxy, as on a local network, set it to `none`. Passwords and cookies then travel unencrypted.
- DATA is the folder that it saves in, which has to be on a disk that lasts. After the first start, set DATA_THERE=1, so that it won't start empty if that disk is missing. Back it up with `out/backup --from FOLDER --to NEW_FOLDER`, and never with cp.
- ADMIN_EMAIL and ADMIN_PASSWORD add an admin. Use an address that's yours, since its mail can reset the password. A new address adds another, which is the way back in if no admin can sign in.
- SMTP is the mail relay's HOST:PORT, and SMTP_LOGIN is user:password@HOST if it needs a login. MAIL_FROM is the sender's address, and SITE_URL is where a mail's links lead. Without mail, nobody can be invited.
