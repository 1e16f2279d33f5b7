import calls { Edit, Seen }
import json
import server/access_test { Customer }
import server/scenarios { Checkpoint, Reply, TestClient, anonymous, checkpoint }
import server/two_worlds
import ./account { joined, mailed_code, signed_in }
import ./campus { Campus, small_campus }
import ./catalog { Contract, ContractId, Extent, Masthead, PaidYears }
import ./comparison
import ./contracts
import ./coverage
import ./helpers { change_contract, import_journals, import_titles, propose }
import ./journals
import ./main { play }
import ./people { invited }
import ./proposals
import ./reset
import ./sample
import ./side_by_side
import ./state { Pitch }
import ./target

// This fails if a user can see or change what's another's, or use what's only for librarians. It
// finds each export by itself. The catalog is meant for everyone, so it's listed as shared.
test "each route keeps users apart" with scenarios {
  set_time_limit(5m)
  access_test.run(play, set_up_users, [
    :shared("/_calls/account/join"),
    :shared("/_calls/reset/*"),
    :shared(catalog_routes),
    :shared_input("/_calls/proposals/create", "canceled"),
    :shared_input("/_calls/proposals/set_canceled", "contract_id"),
    // These show the catalog and any shared proposal. The tests of drafts below are about those
    // that aren't.
    :shared_reply("/_calls/proposals/one /_calls/comparison/* /_calls/side_by_side/*"),
  ])
}

// The test above lets a `:shared` route send anything. This one plays a scene twice, changing only
// a secret, and fails if any route then sends an outsider something different.
test "only librarians can tell what a member's email address is" with scenarios {
  set_time_limit(5m)
  two_worlds.run(play, worlds => {
    (admin, (bo, _)) = (signed_in("admin"), invited("bo"))
    _ = worlds.secretly_either(
      owner: admin,
      outsiders: [bo, anonymous()],
      () => admin.post_call(Server.people.invite("Ann", "ann@example.com", :faculty)),
      () => admin.post_call(Server.people.invite("Ann", "amy@example.com", :faculty)),
    )
  })
}

// Cy's draft was once shared. Bo's proposal gives each screen an author to show.
test "faculty can't tell the address of someone who only has a draft" with scenarios {
  set_time_limit(5m)

  // The outsiders try the scene's own arguments, which include Cy's address with her password.
  two_worlds.run(play, except: ["POST /_calls/account/sign_in"], worlds => {
    (admin, bo, since) = (signed_in("admin"), joined("bo"), checkpoint())
    id = propose(bo, "Plan", [])
    draft = worlds.secretly_either(
      owner: admin,
      outsiders: [copy bo, anonymous()],
      () => invite_a_drafter(admin, "cy", since),
      () => invite_a_drafter(admin, "di", since),
    )

    _ = bo.send(Server.side_by_side.pair(id, id))
    look_for(draft, [id], [copy bo, anonymous()])
  })
}

fn invite_a_drafter(admin: TestClient, mailbox: Str, since: Checkpoint) -> Reply {
  admin.send(Server.people.invite("Cy", "{mailbox}@example.com", :faculty))
  anonymous().send(Server.reset.set_password(mailed_code(mailbox, since), "a-password"))
  author = signed_in(mailbox)
  draft = author.post_call(Server.proposals.create([], Pitch { title: "Mild" }, true))
  author.send(Server.proposals.set_shared(json.decode<Text>(draft.body), false))
  draft
}

test "nobody else can tell what's in a draft, not even an admin" with scenarios {
  set_time_limit(10m)
  two_worlds.run(play, worlds => {
    (campus, ann, bo) = (small_campus(), joined("ann"), joined("bo"))
    others = [propose(bo, "Earlier", [campus.archive])] + more_proposals(ann, bo)
    draft = worlds.secretly_either(
      owner: ann,
      outsiders: [copy bo, copy campus.librarian, anonymous()],
      () => ann.post_call(Server.proposals.create([campus.bundle], Pitch { title: "Bold" }, false)),
      () => ann.post_call(Server.proposals.create([campus.single], Pitch { title: "Mild" }, false)),
    )

    look_for(draft, others, [copy bo, copy campus.librarian, anonymous()])
    edit_the_catalog(campus)
  })
}

// Ann's draft would outdo Bo's proposal, which loses more reading for the same savings.
test "nobody else can tell that there's a draft at all" with scenarios {
  set_time_limit(10m)
  two_worlds.run(play, worlds => {
    (campus, ann, bo) = (small_campus(), joined("ann"), joined("bo"))
    change_contract(campus.librarian, campus.single, contract => { contract.cost = 1_000 })
    others = [propose(bo, "Earlier", [campus.single])] + more_proposals(ann, bo)
    draft = worlds.secretly(
      owner: ann,
      outsiders: [copy bo, copy campus.librarian, anonymous()],
      () => ann.post_call(
        Server.proposals.create([campus.archive], Pitch { title: "Mild" }, false)
      ),
    )

    // These would show a shared counter, a title that's taken, or a contract that's still ticked.
    later = propose(bo, "Mild", [campus.archive, campus.single])
    look_for(draft, others + [later], [copy bo, copy campus.librarian, anonymous()])
    archive = campus.librarian.send(Server.contracts.one(campus.archive))
    campus.librarian.send(Server.contracts.delete(Seen.of(archive)))
    edit_the_catalog(campus)
  })
}

// The sample needs an empty library, which the scenes above don't have.
test "loading the sample and choosing a password don't hint at a draft either" with scenarios {
  set_time_limit(5m)
  two_worlds.run(play, worlds => {
    (admin, ann, visitor) = (signed_in("admin"), joined("ann"), anonymous())
    since = checkpoint()
    admin.send(Server.people.invite("cy", "cy@example.com", :faculty))
    code = mailed_code("cy", since)
    _ = worlds.secretly(
      owner: ann,
      outsiders: [copy admin, copy visitor],
      () => ann.post_call(Server.proposals.create([], Pitch { title: "Mild" }, false)),
    )

    // Ann is active in both worlds. If only one had her session's last use to save, a sign-in that
    // comes after that could draw a different random token.
    _ = ann.send(Server.account.my_name())
    visitor.send(Server.reset.set_password(code, "a-password"))
    admin.send(Server.sample.load())
    admin.send(Server.sample.remove())
  })
}

// Either might open the way to a draft that it's paired with: one that the drafter has shared, and
// an outsider's own draft.
fn more_proposals(drafter: TestClient, outsider: TestClient) -> List<Text> {
  [propose(drafter, "Open", []), propose(outsider, "Own", [], is_shared: false)]
}

// With a year, side by side has more combinations of inputs than two_worlds will try. So each
// outsider asks for every pair of the scene's proposals and a missing one, in both orders, and for
// each with itself. They do so with no year, the current one, a later one and a refused one.
fn look_for(draft: Reply, others: [Text], outsiders: [TestClient]) {
  id = json.decode<Text>(draft.body)
  ids = others + [copy id, "missing"]
  for outsider in outsiders {
    for year in [none, some(2027), some(2030), some(2038)] {
      _ = outsider.post_call(Server.comparison.overview(year))
      _ = outsider.post_call(Server.proposals.one(id, year: year))
      for first in ids {
        for second in ids {
          _ = outsider.post_call(Server.side_by_side.pair(first, second, year: year))
        }
      }
    }
  }
}

// two_worlds can't make up these calls by itself.
fn edit_the_catalog(campus: Campus) {
  librarian = campus.librarian
  _ = import_journals(librarian, "Title,First year\nFerns,2000")
  titles = "Title,First year,Last year,Permanent rights\nFerns,2001,,"
  _ = import_titles(librarian, campus.bundle, titles)
  line = copy librarian.send(Server.coverage.list(campus.bundle)).rows[0]
  _ = librarian.send(Server.coverage.update(line.id, Edit.of(line.extent, Extent {
    first_year: 2025,
  })))

  expect librarian.send(Server.sample.load()) fails e and e.kind is :invalid
}

const catalog_routes = """
  /_calls/journals/* /_calls/readings/* /_calls/journal_sheet/* /journals.csv
  /_calls/contracts/* /_calls/coverage/* /_calls/title_sheet/* /_calls/rights/* /contracts/*
  /_calls/target/* /_calls/sample/* /_calls/forecasts/* /forecast.csv
  """

// List what a lower role may use after `except`, so that a route that's added later is refused too.
const only_for_librarians = """
  /_calls/people/* /_calls/journals/* /_calls/readings/* /_calls/contracts/* /_calls/target/*
  /_calls/coverage/* /_calls/sample/* /_calls/journal_sheet/* /_calls/title_sheet/* /_calls/rights/*
  except /_calls/journals/list /_calls/journals/one /_calls/journals/providers
  /_calls/contracts/list /_calls/contracts/one
  /_calls/target/get /_calls/coverage/list /_calls/sample/contents
  """

const only_for_admins = """
  /_calls/people/* except /_calls/people/list /_calls/people/invite /_calls/people/withdraw
  /_calls/people/set_disabled
  """

// This is called for each of two users, on one server. If the test can't make an export work, it
// prints a line to add here, and a release waits for that.
fn set_up_users(name: Str) -> Customer {
  (user, signed_out, admin) = (joined(name), joined("old-{name}"), signed_in("admin"))
  expect signed_out.post("/_calls/sign_out", "").status() == 204
  ((clerk, _), (leaver, leaver_id)) =
    (invited("clerk-{name}", :librarian), invited("left-{name}", :librarian))

  contract_id = set_up_catalog(admin, name.size)
  id = user.send(Server.proposals.create([contract_id], Pitch { title: "Plan {name}" }, false))
  user.send(Server.proposals.set_canceled(id, contract_id, true))
  _ = user.send(Server.side_by_side.pair(id, id))

  Customer {
    people: [user],
    staff: [copy admin, copy clerk],
    staff_only: [only_for_librarians],
    refused: [(signed_out, "/_calls/account/my_name"), (clerk, only_for_admins)],
    leavers: [(leaver, admin.new_call(Server.people.set_disabled(leaver_id, true)))],
  }
}

// The catalog is for everyone to see, so it has a number where a user's own data has their name.
fn set_up_catalog(librarian: TestClient, number: Int) -> ContractId {
  paid = PaidYears { first: 2000, last: 2020 }
  contract = Contract { name: "Deal {number}", cost: 100, permanent: paid }
  contract_id = librarian.send(Server.contracts.add(contract))
  journal = Masthead { title: "Journal {number}", first_year: 1990, last_year: 2020 }
  journal_id = Int(librarian.send(Server.journals.add(journal)))
  extent = Extent { first_year: 1990, last_year: 2010 }
  librarian.send(Server.coverage.add(contract_id, journal_id, extent))

  _ = import_journals(librarian, "Title,2000\n{journal.title},5")
  titles = "Title,First year,Last year,Permanent rights\n{journal.title},1995,,"
  _ = import_titles(librarian, contract_id, titles)
  asked_for = librarian.send(Server.target.get())
  _ = librarian.send(Server.target.set(Edit.of(asked_for, asked_for + 100)))
  contract_id
}
