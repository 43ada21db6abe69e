# Reviews
The four bugs below have since been mended, and disabling someone now ends their invitations. The other findings stand.

## 2027-01-09, at def9793
Three bugs, none of which loses data or leaves a task with the wrong person. None is in going off duty.

### What was tried
- **The built server:** a stranger, invitations across ranks, bad ids and cursors, and due times up to the last that it takes, in the year 20237. Seven people took, offered, accepted, finished and went off duty at once through three kills, and the log, the holders and the lists still agreed. Also 2,000 posts, wide and deep, 1,999 offers, removing a post with 100,000 closed tasks, and a full server.
- **The page, in Chromium and in scenes:** Go off duty with a blank or too long briefing, a double click, Escape, Back, an outage, a restart and an ended session. Also each side of a handover changing under the other, a post removed under an open form, a 49-hour outage of rounds, markup in names, the tables, a phone and a slow network.

The cases below use the chart in src/helpers.tests.

### Bugs
1. **One hidden character lets someone pass for another person, or have no name.**
   - Input: Ann has an account. Under Your account, Mal changes his name to "Ann" followed by U+FFFC, the object replacement character, which Chromium draws as nothing.
   - Right answer: it's refused, by rule 11 of NOTES.md, as it is with a zero-width space.
   - What happened: it's saved. The offer's Relief list has two entries that both read "Ann", so a post and its briefing can go to the wrong one. The chart and the loads show two Anns too.
   - The same character gets a second "Kitchen" on the chart, and gets "Chief (n*U+FFFC*ow Bo)" past the ban on "(now". It's also taken as a whole name, though NOTES.md refuses one that's drawn as nothing, and the log then reads " took Logistics". Of the 63 characters that left "Ann" looking the same in this Chromium, it's the only one that got through.
2. **A relief isn't always asked to look again at an offer whose tasks have changed.**
   - Input: Bo holds Logistics, which has a task. Ann offers him Shelter Lead, and his My duties says that it comes with 0 open tasks. He presses Finish on his own task, and that request takes 3 seconds. Meanwhile a coordinator adds a task to Kitchen. Bo then presses Accept Shelter Lead.
   - Right answer: he's asked to look again. NOTES.md says so of any task that's added while the relief is reading the offer, and he is asked if he hasn't pressed Finish.
   - What happened: the first press goes through, and the log has "Bo relieved Ann as Shelter Lead, with 1 open task". The task had appeared on the offer, with no warning.
   - It also happens on a fast network, if the task is added, 11 minutes pass, and he presses Finish and then Accept.
3. **All tasks can't find an open task by its number as that's written.**
   - Input: with task 12 open, search the Open tab for "#12".
   - Right answer: its row, which begins "#12". The app writes each number that way, and the Closed tab finds "#112".
   - What happened: "No results". Only "12" finds it.

### For the owner to decide
Each of these was seen. Most are gaps that README.md or NOTES.md already names.
- **One responder can stop the center, and disabling them doesn't restart it.** A script filled a 256 MB server with notes in 11 seconds. After its account was disabled, and after a restart, nobody could finish a task, take a post, accept one or go off duty. Nothing can be deleted, so it took more memory. Should notes and briefings have a quota?
- **README.md's way round a refused disabling may be out of reach.** On that full server, someone with 1,000 posts with the longest purposes couldn't be disabled. The page for standing them down didn't load either, so "empty some of their posts first" only worked by calling the server directly. With 600 such posts, disabling worked.
- **A briefing that's older than a post's latest 20 can't be read by anyone.** Ann went off duty with "The gas is off." Mal took the empty post and stepped down with a briefing 20 times, and then not even an admin could see hers. Twenty ordinary handovers would do the same.
- **My duties shows only a post's newest briefing.** Ann offered Kitchen with its details, and then went off duty with "Good night." Whoever covers Kitchen sees just that, with no sign that the post's page has more.
- **The question for standing someone down names nobody.** A coordinator opened it for Ann, and Bo then accepted the post. The first press was refused with "this has changed", but the question read just as before, and the second press stood Bo down.
- **A new briefing doesn't make a relief look again.** While Bo had an offer on his screen, Ann withdrew it and made another, with "Gas leak" in place of "All quiet". His Accept, 2 seconds later, went through.
- **Any responder can read an empty post's briefings,** by taking it or the empty post above it. That's logged, but needs nobody's consent.
- **"Ann" with a Cyrillic A is taken as a new name,** which has the same effect as bug 1.
- **My duties is slow for someone who covers many empty posts.** With 200, a 150 ms delay on the network and a change every 2 seconds, Finish took 4 seconds. With 1,999 and no delay, a new task took 7 to 13 seconds to appear.

The limit on an acceptance, which the owner has settled, is as README.md says: one that named 70,000 tasks of removed duties was refused as too large.

## 2027-01-09, a second review, at 663df6d
One more bug, which loses no data. The code is as it was for the review above, whose findings weren't tried again.

### What was tried
This looked where that review didn't.
- **Accounts and mail:** an invitation that's repeated, or whose sender or invitee is disabled, a reset link after a change of password, and an ADMIN_EMAIL that someone already has. Also a relay that refuses, defers or hangs on some addresses among good ones.
- **The data:** an upgrade from 0197cf3 with an offer waiting, a file cut short, two servers on one folder, and a search of 100,000 closed tasks. Also a next round in the year 20237, a restart with the clock set back, and a year's pause.
- **The page, in Chromium:** the chart's editor by keyboard, two people editing one task or duty, half-typed dates, the hours that summer time skips and repeats, and four other languages and zones. Also the Relief list with close names, a chart that's reordered under an open form, plain HTTP by a local name, Back after signing out, and a demotion under an open briefing.
- **Not tried:** backups, since `stet deploy docker` doesn't run with this copy of Stet.

### Bugs
1. **A briefing or a log entry from an earlier year reads as this year's.**
   - Input: on March 1, 2027 at 9:00, Ann finishes a task on Shelter Lead, and steps down with the briefing "The gas is off." On March 1, 2028 at 10:01, Bo takes the post and opens its briefing on My duties. This was a scene, with the clock moved on.
   - Right answer: her briefing's date has its year, as a due time in another year does. The center never closes, and a post may stand empty from one emergency to the next. That date is all that tells Bo whether her words still hold.
   - What happened: it's signed "Ann, Mar 1, 9:00 AM", under "Yours since 10:01 AM", so it looks an hour old. The log has "Bo took Shelter Lead" at "Mar 1, 10:01 AM", just above "Ann stepped down from Shelter Lead" at "Mar 1, 9:00 AM". The task's page, its history and the Closed tab leave out the year too.

### For the owner to decide
Each of these was seen, and breaks no written rule.
- **Disabling a stolen account leaves its invitations working.** Mal, an admin, invited another address of his as the admin "Night Desk", and was then disabled. The link still worked. Night Desk read a post's briefings, disabled Admin and took over the top post. People lists the invitation, but neither it nor the log says who sent it, and the question for disabling doesn't mention it. Should disabling end someone's invitations, or name them?
- **The count in the tab's title stops while the tab is hidden.** An hour after Ann was given a task, her hidden tab still read "My duties (0)". It changed when she went back to it.
- **Nobody is told that an invitation couldn't be mailed.** The relay refused one address, and couldn't take "güs@example.com". Both invitations were accepted as usual, and only the server's log said that it had given up.
- **Someone who is disabled and enabled before they've joined still shows as "Invited",** but their link no longer works.
- **A space after a name keeps it from being typed in the Relief list.** With "Dee " and "Aydee" there, typing "Dee" and Enter chose Aydee, and Tab chose nobody. Without such a space, a whole name chooses its owner.
- **Long words and titles run off a phone's screen.** At 375 pixels, the Accept button for a title of 60 characters reached to 519. A long link in a post's purpose made its page 1,080 wide.
