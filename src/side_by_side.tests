// The figures here are worked out from the table in campus.tests.
import test_tabs { css }
import server/scenarios
import ./account { joined }
import ./campus { small_campus }
import ./helpers { propose }
import ./main { play }

with scenarios

test "two proposals are compared on the journals that they treat differently" with test_tabs {
  play(() => {
    (campus, ann) = (small_campus(), joined("ann"))
    _ = propose(ann, "Big two", [campus.bundle, campus.archive, campus.single])
    _ = propose(ann, "Small two", [campus.archive, campus.single])
    tab = joined("bo").open_tab("/proposals")
    tab.click(css("tbody tr:first-child input"))
    expect tab.is_disabled("Compare two")
    tab.click(css("tbody tr:last-child input"))
    tab.click("Compare two")

    expect tab.texts(css("article h2")) == ["A: Big two", "B: Small two"]
    expect tab.texts(css("article dd"))
      == ["$10,500", "3,516", "8", "2", "$1,500", "3,006", "4", "1"]
    expect tab.texts(css("tbody td:not(.years-cell)")) == ["Acta", "510", "0"]
    expect tab.texts(css(".stretch .band")) == ["", "Lost", "Bundle", "Lost", "", "Bundle"]
  })
}

test "someone else's draft can't be read by comparing it" {
  play(() => {
    (ann, bo) = (joined("ann"), joined("bo"))
    (draft, own) = (propose(ann, "Secret", [], is_shared: false), propose(bo, "Mine", []))
    expect bo.send(Server.side_by_side.pair(draft, own)) fails e and e.kind is :not_found
    expect bo.send(Server.side_by_side.pair(own, draft)) fails e and e.kind is :not_found
    expect ann.send(Server.side_by_side.pair(own, draft)).journals.total == 0
  })
}

test "the widest gap comes first, whichever proposal it favors" {
  play(() => {
    (campus, ann) = (small_campus(), joined("ann"))
    (first, second) =
      (propose(ann, "A", [campus.bundle]), propose(ann, "B", [campus.archive, campus.single]))
    expect ann.send(Server.side_by_side.pair(first, second)).journals.rows.map(it => copy it.title)
      == ["Zoology", "Acta", "Annals"]
  })
}
