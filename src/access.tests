import calls { Edit }
import server/access_test { Customer }
import server/scenarios { anonymous }
import server/two_worlds
import ./account { joined, signed_in }
import ./campus { small_campus }
import ./catalog { Contract, Extent, Masthead, PaidYears }
import ./contracts
import ./coverage
import ./journal_sheet { csv_file }
import ./journals
import ./main { play }
import ./people { invited }
import ./proposals
import ./side_by_side
import ./state { Pitch }
import ./target
import ./title_sheet

// This fails if a user can see or change what's another's, or use what's only for staff. It finds
// each export by itself, so keep it when you replace the example. If the app is meant to share
// something, list that here.
test "each route keeps users apart" with scenarios {
  set_time_limit(5m)
  access_test.run(play, set_up_users, [
    :shared("/_calls/account/join"),
    :shared("/_calls/reset/*"),
    :shared(
      "/_calls/journals/* /_calls/journal_sheet/* /journals.csv /_calls/readings/* /_calls/contracts/* /_calls/target/*"
    ),
    :shared("/_calls/coverage/* /_calls/forecasts/* /_calls/sample/*"),
    :shared("/_calls/title_sheet/* /contracts/* /forecast.csv"),
    :shared_input("/_calls/proposals/create", "canceled"),
    :shared_input("/_calls/proposals/set_canceled", "contract_id"),
    // These show the catalog and any shared proposal. The last test is about those that aren't.
    :shared_reply("/_calls/proposals/one /_calls/comparison/* /_calls/side_by_side/*"),
  ])
}

// The test above lets a `:shared` route send anything. This one plays a scene twice, changing only
// a secret, and fails if any route then sends an outsider something different. Copy it for each
// thing that your app hides, such as a private title or a bid.
test "only librarians can tell what a member's email address is" with scenarios {
  set_time_limit(5m)
  two_worlds.run(play, worlds => {
    (admin, (bo, _)) = (signed_in("admin"), invited("bo"))
    _ = worlds.secretly_either(
      owner: admin,
      outsiders: [bo, anonymous()],
      () => admin.post_call(Server.people.invite("Ann", "ann@example.com", :faculty)),
      () => admin.post_call(Server.people.invite("Ann", "amy@example.com", :faculty)),
    )
  })
}

test "nobody else can tell what's in a draft, not even an admin" with scenarios {
  set_time_limit(5m)
  two_worlds.run(play, worlds => {
    (campus, ann, bo) = (small_campus(), joined("ann"), joined("bo"))
    _ = worlds.secretly_either(
      owner: ann,
      outsiders: [bo, copy campus.librarian, anonymous()],
      () => ann.post_call(Server.proposals.create([campus.bundle], Pitch { title: "Bold" }, false)),
      () => ann.post_call(Server.proposals.create([campus.single], Pitch { title: "Mild" }, false)),
    )
  })
}

// List what a lower role may use after `except`, so that a route that's added later is refused too.
const only_for_librarians = """
  /_calls/people/* /_calls/journals/* /_calls/readings/* /_calls/contracts/* /_calls/target/*
  /_calls/coverage/* /_calls/sample/* /_calls/journal_sheet/* /_calls/title_sheet/*
  except /_calls/journals/list /_calls/journals/one /_calls/journals/providers
  /_calls/contracts/list /_calls/contracts/one
  /_calls/target/get /_calls/coverage/list /_calls/sample/contents
  """

const only_for_admins = """
  /_calls/people/* except /_calls/people/list /_calls/people/invite /_calls/people/withdraw
  /_calls/people/set_disabled
  """

// This is called for each of two users, on one server. If the test can't make an export work, it
// prints a line to add here, and a release waits for that.
fn set_up_users(name: Str) -> Customer {
  (user, signed_out, admin) = (joined(name), joined("old-{name}"), signed_in("admin"))
  expect signed_out.post("/_calls/sign_out", "").status() == 204
  ((clerk, _), (leaver, leaver_id)) =
    (invited("clerk-{name}", :librarian), invited("left-{name}", :librarian))

  // The catalog is for everyone to see, so it mustn't look like part of a user's data.
  contract = Contract {
    name: "Deal {name.size}",
    cost: 100,
    permanent: PaidYears { first: 2000, last: 2020 },
  }

  contract_id = admin.send(Server.contracts.add(contract))
  journal = Masthead { title: "Journal {name.size}", first_year: 1990, last_year: 2020 }
  journal_id = Int(admin.send(Server.journals.add(journal)))
  admin.send(Server.coverage.add(contract_id, journal_id, Extent {
    first_year: 1990,
    last_year: 2010,
  }))

  _ = admin.send(Server.journal_sheet.upload(csv_file("Title,2000\n{journal.title},5")))
  titles = csv_file("Title,First year,Last year,Permanent rights\n{journal.title},1995,,")
  _ = admin.send(Server.title_sheet.upload(contract_id, titles))
  id = user.send(Server.proposals.create([contract_id], Pitch { title: "Plan {name}" }, false))
  user.send(Server.proposals.set_canceled(id, contract_id, true))
  _ = user.send(Server.side_by_side.pair(id, id))
  asked_for = admin.send(Server.target.get())
  _ = admin.send(Server.target.set(Edit.of(asked_for, asked_for + 100)))
  Customer {
    people: [user],
    staff: [copy admin, copy clerk],  // They may see every user's data.
    staff_only: [only_for_librarians],
    refused: [(signed_out, "/_calls/account/my_name"), (clerk, only_for_admins)],
    leavers: [(leaver, admin.new_call(Server.people.set_disabled(leaver_id, true)))],
  }
}
