# Notes

## Open questions
None.

## Rules that must always hold
1. Every open task has exactly one person who answers for it: the holder of its post, or else the holder of the nearest filled post above.
2. The top post is never empty, and can't be removed or put under another. Every other post leads up to it.
3. Two people never hold one post at once, and nobody is put in a post by someone else. They take an empty one, or accept one that's on offer to them, and until then its holder keeps it. The only held post that passes without an offer is the top one, when someone disables its holder and accepts it.
4. Only its holder or a coordinator can offer a post or empty it. An offer always has its briefing, and stays as it was made until they or its relief end it.
5. If an offer's tasks change while its relief is reading it, they're asked to look again before they accept, however long it has been and whatever else they've done on that screen.
6. Going off duty happens whole or not at all. It only empties that person's own posts that they were asked about, and changes no task and no other post.
7. Only whoever answers for a task can finish it. No task is ever deleted, gets another author, or is closed in someone else's name.
8. Only a coordinator changes the chart or its standing duties. Redrawing the chart changes no holder and no offer, and leaves no task without a post.
9. A standing duty never has two open tasks, even once it's removed. Raising arrival tasks never keeps anyone from taking a post or accepting one.
10. Each round of an unpaused duty raises one task or is counted as missed, exactly once and never early, whatever restarts happen.
11. A post's briefings are read only by whoever answers for it, the relief that it's on offer to, and coordinators.
12. Nothing in the log is ever changed or removed. It has each change of holder or offer, each change that someone makes to their name or to a standing duty, and each change to a task, apart from a missed round and its passing up from a removed post.
13. Nobody is given a name, and no post a title, that differs from another's only in case, spacing, hidden characters or a letter's form, such as a wide one. Compared in that way, no new name contains "(now".
14. No post is added to a chart that has 2,000, and no standing duty to a center that has 500. No task is added or reopened while its author has 2,000 open ones. A raised task has no author, and counts toward nobody's.
15. Every holder and relief has an account that works, so nobody who is disabled holds a post.
16. No posts, offers, tasks, arrival duties or invitations keep someone from being disabled. The one exception is a full server, for someone who holds as many posts as README.md's limits say. No number of invitations stands in the way even there.
17. Nobody joins by an invitation whose sender has since been disabled or demoted, even if they've been enabled or promoted again. Its sender is whoever last invited that person, whatever password resets have been asked for since.

### Who may see and do what
| Person | Sees | Does |
|-|-|-|
| A visitor | Only the sign-in form | Nothing. People join by invitation |
| A responder | The chart, every task and standing duty, everyone's load and the log | Takes empty posts, offers or steps down from their own, goes off duty, and answers offers. Adds a task to any post, and a note to any task. Finishes the tasks that they answer for. Edits, moves, cancels or reopens those, and any that they added or closed |
| A coordinator | Also every briefing, and people's email addresses | Also opens the center, draws the chart, adds, edits, pauses, resumes and removes standing duties, edits, moves, cancels or reopens any task, arranges anyone's relief, and invites or disables responders |
| An admin | The same | Also gives out roles, and demotes or disables anyone but themselves, even another admin |

## Other rules
### Posts and offers
- The center never closes.
- One person may hold several posts, so accepting one doesn't give up any other.
- A coordinator may offer a post on its holder's behalf, even to themselves, and the relief still has to accept. They may also stand someone down from any post but the top one.
- A post is on offer to one relief at a time. An offer needs a briefing, and doesn't expire. Whoever may withdraw it sees when it was made, written as in "Yours since".
- An offer ends if it's declined or withdrawn, if the relief is disabled, or if the post is emptied, which can be done while it's waiting. Its briefing stays with the post.
- An offer's tasks change when one is added, raised, edited, moved, closed or reopened, even by the relief. They don't when one only gets a note, misses a round, or passes up from an empty post that's removed, or when a standing duty changes. A relief who has been asked to look again isn't asked twice for the same change.

### Briefings
- Once a briefing has been typed, Escape and Cancel ask before they discard it. No draft is kept, so a reload loses it. One that's filled in from an offer that ended is already saved, and only counts as typed once it's edited.
- Whoever takes an empty post may read its briefings, and those of the empty posts that it covers, with nobody's consent. Each form that takes a briefing says who can read it.

### The chart
- Only an empty post can be removed. Its tasks, its repeating duties and the posts under it pass to the post above, and its briefings and arrival duties are deleted. The page first warns of that, and the log has just the post's removal.
- The standard chart can only be loaded while the top post is the only one.
- The chart indents 20 levels. Any deeper posts are in one list, where each says which it's under.

### Tasks and loads
- Tasks are listed by priority, then by when they're due, and then oldest first.
- A due time can't be set in the past, but an overdue task can still be edited. A closed one has to be reopened first.
- Both tabs of All tasks find a task by any part of its number as that's written, so "#2" finds 2 and 20, but not 12.
- My duties says how many of someone's tasks come from empty posts below them, or that all of them do.
- A load counts every open task alike, whatever its priority.
- "Where help is needed" ranks empty posts by the urgent tasks that they'd take over, then the overdue ones, then all, and then in the chart's order. It and the chart show the first two counts, and a task may be in both. A task turns overdue by the device's clock.

### Names, dates and the log
- People choose their own names. A change is logged under the old name, and is listed under Names. Saving the same name logs nothing.
- Each admin who is added by the server's settings starts as "Admin", or if that's taken as "Admin 2", and so on.
- A name or a title is refused if it would be drawn as nothing, or has a tab, any kind of line break or a character that sets the text's direction. One that an earlier release saved stays until it's changed, as do two that it let look alike.
- Wherever an entry is shown whose author now has another name, it has both, as in "Fire Chief (now Mal)". That includes a task's latest note in a list.
- The log keeps names and titles as they were at the time. Changing the order of the posts under one post isn't logged.
- A post's page shows its latest 20 log entries, and a task's shows its history 50 entries at a time.
- A date has its year unless that's the current one, by the clock and the zone of the reader's device. An open screen follows that.

### Disabling someone
- It asks first, names their posts, and says how many invitations will end, if any. Each post that they then hold below the top is logged as a stand-down. Enabling them gives no post back.
- If they hold the top post by then, it goes to whoever disables them, and any offer of it ends. If that person wasn't asked to accept it, nothing changes. A change to its tasks doesn't make them look again.

### Invitations
- Any step down in role ends someone's invitations, even from admin to coordinator, and a promotion ends none. Those who have already joined stay, and so do the invitations that they've sent.
- An invitation that has ended is as if withdrawn, even if it had expired or its invitee was disabled. It leaves People at once, and any coordinator can invite that address afresh. Its name is free for other people a moment later.
- People shows who invited each person, by the sender's current name, and can be sorted by that. Its search goes by a person's own name, address and role.

### Going off duty
- Anyone who holds a post has Go off duty on My duties, and it asks first. The question lists their posts in the chart's order. Each has its open tasks, including those of the empty posts that it covers, who will cover it once they've left them all, and any offer of it that will end.
- Whoever holds the top post can't go off duty until a relief has accepted it. Their button says so, and changes nothing.
- Confirming steps them down from all of those at once. Each post gets the briefing, if they wrote one, and its own log entry as a step-down, in the chart's order. Offers made to them stay open, and they stay signed in.
- If their posts aren't those that they were asked about, nothing changes, and they're asked to look again. That includes a post that they've lost and come to hold again. A change to tasks, offers or the chart doesn't stop them.
- The open question follows each change, and keeps what they've typed, even if they no longer hold any post.

### Standing duties
- A duty may have minutes allowed, from 1 to 1,440, which set its tasks' due time.
- Someone arrives at a post by taking it, accepting it or taking it over from a holder whom they disable. Covering it doesn't count. Its arrival duties are raised in the order they were added.
- A repeating duty has a next round, which can only be set in the future, and an interval of 5 to 1,440 minutes. Each round raises a task, even on an empty post. The following round counts from that round's own time.
- After an outage, tasks and rounds stand as if the server had kept running. The log has the time at which a task was really raised.
- While a duty's task is open, on any post, the duty raises no other, and its closed ones can't be reopened. A round that comes then is counted as missed on that task, which keeps the count once closed. An arrival isn't counted.
- A raised task is marked as a standing duty.
- Editing, pausing or removing a duty leaves its tasks as they are. A new interval applies after the next round, and an edit only moves that round if it gives a time for it.
- A paused duty raises and misses nothing, and resumes on its old schedule. It still counts toward the 500.
- A round that the server is too full to save waits until there's room, and then counts as after an outage.
- Duties outlast the account that added them. Changes to them are in their post's history, and under Chart changes in the log.
- An offer lists its own post's duties, including paused ones, and not those of the empty posts that it covers.
