// Which proposals are in the comparison, when many people share them and some are disabled.
import calls { Edit, Seen }
import random
import tasks
import test_tabs { BrowserTab, css }
import server/scenarios { TestClient, becomes_true }
import ./account { joined, signed_in }
import ./catalog { Contract, ContractId }
import ./comparison
import ./helpers { import_contract, import_journals, propose }
import ./main { play }
import ./people { invited }
import ./proposals
import ./state { Pitch }
import ./target

with scenarios

fn shown_ids(reader: TestClient) -> List<Text> {
  reader.send(Server.comparison.overview()).proposals.map(it => copy it.summary.id).sorted()
}

fn markers(tab: BrowserTab) -> List<Text> { tab.texts(css(".point")) }

fn notices(tab: BrowserTab) -> List<Text> { tab.texts(css("main .alert")) }

test "of 210 shared proposals the newest 200 are shown, and an edit doesn't move one up"
    with test_tabs {
  set_time_limit(5m)
  play(() => {
    people = List.filled_by(7, i => invited("person{i}"))
    ids = people.flat_map(it => List.filled_by(30, n => propose(it.0, "Plan {n}", [])))
    (first, bo) = (people[0].0, joined("bo"))
    drafts = List.filled_by(2, n => propose(bo, "Draft {n}", [], is_shared: false))
    expect shown_ids(bo) == ids[10..] + drafts and shown_ids(first) == ids
    (tab, first_tab) = (bo.open_tab("/proposals"), first.open_tab("/proposals"))
    expect markers(tab) == ["×202"] and markers(first_tab) == ["×210"]
    expect notices(tab) is [notice]
      and notice.starts_with("This shows 200 of 210 proposals that other people have shared")
    expect notices(first_tab).is_empty()
    first_tab.close()

    rewording = Edit.of(Pitch { title: "Plan 0" }, Pitch { title: "Oldest" })
    _ = first.send(Server.proposals.reword(ids[0], rewording))
    for is_shared in [false, true] { first.send(Server.proposals.set_shared(ids[0], is_shared)) }
    expect shown_ids(bo) == ids[10..] + drafts
    expect bo.open_tab("/proposals/{ids[0]}").texts(css("h1")) == ["Oldest"]
    expect bo.open_tab("/proposals/{ids[0]}/against/{drafts[0]}").texts(css("article h2"))
      == ["A: Oldest", "B: Draft 0"]

    invited("lee", :librarian).0.send(Server.people.set_disabled(people[6].1, true))
    expect shown_ids(bo) == ids[..180] + drafts
    expect becomes_true(5s, () => markers(tab) == ["×182"] and notices(tab).is_empty())
  })
}

// The target is $100. Each contract costs that, and they lose 10 and 20 reads.
fn two_contracts(librarian: TestClient) -> (ContractId, ContractId) {
  _ = librarian.send(Server.target.set(Edit.of(0, 100)))
  _ = import_journals(librarian, "Title,First year,2020\nA,2020,10\nB,2020,20")
  ids = ["A", "B"].map(name => {
    import_contract(librarian, Contract { name, cost: 100 }, "{name},2020,,")
  })

  (ids[0], ids[1])
}

fn standings(tab: BrowserTab) -> List<Text> { tab.texts(css(".proposal-cell a, td .badge")) }

test "a disabled author's proposal is left out and outdoes nothing, but still opens"
    with test_tabs {
  play(() => {
    ((librarian, _), (ann, _), bo) = (invited("lee", :librarian), invited("ann"), joined("bo"))
    (mild, harsh) = two_contracts(librarian)
    (anns, bos) = (propose(ann, "Ann's", [mild]), propose(bo, "Bo's", [harsh]))
    (tab, desk) = (bo.open_tab("/proposals"), librarian.open_tab("/people"))
    both: List<Text> = [
      "Ann's",
      "Meets the target with least loss",
      "Bo's",
      "Meets the target",
      "Outdone",
    ]
    expect standings(tab) == both
    expect desk.is_visible(
      "While an account is disabled, its proposals are left out of the comparison. They return when it's enabled."
    )

    desk.click("Disable ann@example.com")
    expect becomes_true(5s, () => standings(tab) == ["Bo's", "Meets the target with least loss"])
    expect notices(tab).is_empty()
    expect bo.open_tab("/proposals/{anns}").texts(css("h1")) == ["Ann's"]
    expect bo.open_tab("/proposals/{anns}/against/{bos}").texts(css("article dd"))
      == ["$100", "10", "8", "1", "$100", "20", "8", "1"]

    desk.click("Enable ann@example.com")
    expect becomes_true(5s, () => standings(tab) == both)
  })
}

test "a proposal that's past the limit outdoes nothing, and a draft takes no place" {
  set_time_limit(5m)
  play(() => {
    (admin, ann) = (signed_in("admin"), joined("ann"))
    (mild, harsh) = two_contracts(admin)
    _ = propose(ann, "Mild", [mild])
    people = List.filled_by(8, i => joined("person{i}"))
    for i in 0..199 { _ = propose(people[i % 8], "Harsh", [harsh]) }
    before = admin.send(Server.comparison.overview())
    expect before.proposals.count(it => it.standing is :outdone) == 199
    expect (before.shared_shown, before.shared_in_all) == (200, 200)

    last = propose(people[0], "Harsh", [harsh], is_shared: false)
    expect admin.send(Server.comparison.overview()) == before
    people[0].send(Server.proposals.set_shared(last, true))
    after = admin.send(Server.comparison.overview())
    expect after.proposals.count(it => it.standing is :gentlest) == 200
    expect (after.shared_shown, after.shared_in_all) == (200, 201)
  })
}

test "the comparison is whole while others join, share and are disabled" {
  play(() => {
    (admin, (ann, ann_id), bo) = (signed_in("admin"), invited("ann"), joined("bo"))
    (anns, bos) = (propose(ann, "Ann's", []), propose(bo, "Bo's", [], is_shared: false))
    simulate(only: [], () => {
      _ = tasks.map_index(4, i => match i {
        0 => admin.send(Server.people.set_disabled(ann_id, true))
        1 => bo.send(Server.proposals.set_shared(bos, true))
        2 => _ = propose(joined("cy"), "Cy's", [])
        else => for _ in 0..3 {
          overview = admin.send(Server.comparison.overview())
          expect overview.shared_in_all == overview.proposals.size
          expect overview.proposals.all(it => {
            it.summary.is_shared
              and it.summary.author.email == "{it.summary.author.name}@example.com"
          })
        }
      })
    })

    shown = shown_ids(admin)
    expect shown.size == 2 and shown.has(bos) and not shown.has(anns)
  })
}

// A plain model, in which a person is a number, and the proposals are in the order of creation.
data Made { id: Text, author: Int, is_shared: Bool }

fn expected_ids(made: [Made], disabled: Set<Int>, reader: Int) -> List<Text> {
  var ids = List<Text>(), places = 200
  for it in reverse made {
    if it.author == reader {
      ids.push(it.id)
    } else if it.is_shared and not disabled.has(it.author) and places > 0 {
      ids.push(it.id)
      places -= 1
    }
  }

  ids.sorted()
}

test "whatever a crowd does, each reader has their own proposals and the newest 200 of the rest" {
  set_time_limit(5m)
  play(() => {
    var chance = random.new(each(1, 2, 3))
    (admin, people) = (signed_in("admin"), List.filled_by(9, i => invited("person{i}")))
    var made = List<Made>(), disabled = Set<Int>(), clients = people.map(it => copy it.0)
    var turns = List.filled_by(9 * 28, i => i % 9)
    chance.shuffle(edit turns)
    for author in turns {
      is_shared = chance.below(12) > 0
      id = propose(clients[author], "Plan", [], is_shared: is_shared)
      made.push(Made { id, author, is_shared })
    }

    for step in 0..24 {
      place = chance.below(made.size)
      Made { id, author, is_shared } = copy made[place]
      if disabled.has(author) {
        admin.send(Server.people.set_disabled(people[author].1, false))
        disabled.swap_remove(author)
        clients[author] = signed_in("person{author}")
      } else {
        client = clients[author]
        saved = client.send(Server.proposals.one(id)).saved
        match chance.below(6) {
          0 => {
            admin.send(Server.people.set_disabled(people[author].1, true))
            disabled.add(author)
          }
          1 => {
            rewording = Edit.of(saved.pitch, Pitch { title: "Plan {step}" })
            _ = client.send(Server.proposals.reword(id, rewording))
          }
          2 => {
            client.send(Server.proposals.delete(Seen.of(saved)))
            _ = made.remove(place)
            made.push(Made { id: propose(client, "Another", []), author, is_shared: true })
          }
          else => {
            client.send(Server.proposals.set_shared(id, not is_shared))
            made[place].is_shared = not is_shared
          }
        }
      }

      expect_shown(admin, made, disabled, -1)
      reader = chance.below(9)
      if not disabled.has(reader) { expect_shown(clients[reader], made, disabled, reader) }
    }
  })
}

fn expect_shown(client: TestClient, made: [Made], disabled: Set<Int>, reader: Int) {
  overview = client.send(Server.comparison.overview())
  expect overview.proposals.map(it => copy it.summary.id).sorted()
    == expected_ids(made, disabled, reader)
  in_all = made.count(it => it.author != reader and it.is_shared and not disabled.has(it.author))
  expect (overview.shared_shown, overview.shared_in_all) == (min(in_all, 200), in_all)
}
