import test_tabs { css }
import server/scenarios
import ./board
import ./helpers { signed_in }
import ./main { play }

test "the standard chart can be loaded under a lone top post, and only then"
    with scenarios, test_tabs {
  play(() => {
    admin = signed_in("admin")
    tab = admin.open_tab("/chart/edit")
    tab.click("Open the center")
    tab.click("Load the standard chart")
    expect tab.count(css("[role=treeitem]")) == 14
    sections = admin.send(Server.board.posts()).filter(post => post.depth == 1)
    expect sections.map(post => post.title)
      == ["Operations Chief", "Planning Chief", "Logistics Chief", "Information Officer"]
    expect not tab.is_visible("Load the standard chart")
    expect admin.send(Server.standard_chart.load()) fails e
      and e.message == "The chart already has posts under the top one."
  })
}

test "the standard chart doesn't repeat the top post's title" with scenarios {
  play(() => {
    admin = signed_in("admin")
    admin.send(Server.chart.open_center("Supply Lead"))
    expect admin.send(Server.standard_chart.load()) fails e
      and e.message.contains("rename the top post first")
    expect admin.send(Server.board.posts()).size == 1
  })
}
