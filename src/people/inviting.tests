import server/scenarios
import ../helpers { answerers, joined_with_id, open_center }
import ../main { play }
import ../people

test "a holder's account can't be removed as if it were an invitation" with scenarios {
  play(() => {
    (center, (ann, ann_id)) = (open_center(), joined_with_id("Ann"))
    ann.send(Server.staffing.take_post(center.shelter))
    expect center.admin.send(Server.people.withdraw(ann_id)) fails e and e.kind is :invalid
    expect answerers(ann)[2] == "Ann"
  })
}
