// The rules that every change to the saved data has to follow, whichever mutation made it. If a
// change breaks one, nothing is saved. A rule that's followed by `proved require` is also proved,
// so no mutation can even try.
//
// Each subject has a file in rules/, which names its rules in plain words and then defines them.
// The .tests file beside it breaks them in the same order. state.stet runs them all.
import server/saved_state { Checks, Tx }
import ./account
import ./duties
import ./entry { Subject }
import ./invitations
import ./labels
import ./logbook
import ./outline
import ./post { Post, max_posts, top_id }
import ./raising
import ./roles { Role }
import ./soundness { is_sound }
import ./standing_duty { Duty, max_duties }
import ./state { State }
import ./task { Task, TaskDetails, max_open_by_author }

part rules/chart, rules/holders, rules/tasks, rules/standing_duties, rules/briefings
part rules/log, rules/labels, rules/invitations

fn is_coordinator(tx: Tx) -> Bool { tx.role >= Role.coordinator.rank() }
