// Who a proposal is by, and who is given whose address.
import test_tabs { css }
import server/scenarios
import ./account { joined, joined_as, signed_in }
import ./helpers { propose }
import ./main { play }
import ./proposals
import ./campus { small_campus }
import ./comparison
import ./side_by_side
import ./people { invited }

with scenarios, test_tabs

test "namesakes' proposals are told apart on all three screens, and a draft gives no address" {
  play(() => {
    (ann, stranger) =
      (joined_as("Ann Lee", "ann@example.edu"), joined_as("Ann Lee", "other@example.org"))
    (real, fake) = (propose(ann, "Real", []), propose(stranger, "Fake", []))
    draft = propose(joined("cy"), "Secret", [], is_shared: false)
    bo = joined("bo")
    expect bo.open_tab("/proposals").texts(css("tbody .email"))
      == ["ann@example.edu", "other@example.org"]
    expect bo.open_tab("/proposals/{real}").has_text(css(".byline"), "By Ann Lee ann@example.edu")
    expect bo.open_tab("/proposals/{fake}").has_text(css(".byline"), "By Ann Lee other@example.org")
    expect bo.open_tab("/proposals/{fake}/against/{real}").texts(css("article .email"))
      == ["other@example.org", "ann@example.edu"]

    for reply in [
      bo.post_call(Server.comparison.overview()),
      bo.post_call(Server.proposals.one(real)),
      bo.post_call(Server.proposals.one(draft)),
      bo.post_call(Server.side_by_side.pair(real, fake)),
      bo.post_call(Server.side_by_side.pair(real, draft)),
      bo.post_call(Server.people.list()),
    ] {
      expect not reply.contains("cy@example.com")
    }
  })
}

test "however an author got their account, no screen names them without their own address" {
  play(() => {
    (admin, (lee, lee_id)) = (signed_in("admin"), invited("lee", :librarian))
    posing = "lee lee@example.com"
    authors = [
      (copy admin, "Admin", "admin@example.com"),
      (lee, "lee", "lee@example.com"),
      (joined_as(posing, "other@example.org"), posing, "other@example.org"),
    ]

    (author, name, email) = authors[each(0..3)]
    reader = joined("bo")
    (id, other) = (propose(author, "Theirs", []), propose(reader, "Bo's", [], is_shared: false))
    if each(false, true) { admin.send(Server.people.set_disabled(lee_id, true)) }
    for address in [
      "/proposals",
      "/proposals/{id}",
      "/proposals/{id}/against/{other}",
      "/proposals/{other}/against/{id}",
    ] {
      tab = reader.open_tab(address)
      shown = tab.texts(css("main"))[0]
      expect shown.contains("{name} {email}") == shown.contains("Theirs")
      expect not shown.replace("{name} {email}", "").contains(name)
      expect tab.texts(css(".email")).has(email) == shown.contains("Theirs")
    }
  })
}

test "wherever an author can share, they're first told that colleagues will see their address" {
  play(() => {
    warning = "If you share it, colleagues will see your name and email address."
    tab = joined("ann").open_tab("/?cancel={small_campus().bundle}")
    tab.click("Save as a proposal")
    expect tab.has_text(css("dialog"), warning)
    tab.type("Title", "Plan")
    tab.click("Share it with colleagues")
    tab.click("Save")
    expect tab.is_visible("Share") and tab.is_visible(warning)
    tab.click("Share")
    expect not tab.is_visible(warning)
    tab.click("Stop sharing")
    expect tab.is_visible(warning)
  })
}

test "the comparison can be searched by an author's address" {
  play(() => {
    _ = propose(joined_as("Ann Lee", "ann@example.edu"), "Real", [])
    _ = propose(joined_as("Ann Lee", "other@example.org"), "Fake", [])
    tab = joined("bo").open_tab("/proposals")
    tab.type("Search", "example.edu")
    expect tab.texts(css(".proposal-cell a")) == ["Real"]
  })
}
