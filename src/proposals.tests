// Proposals, by direct calls. The figures are worked out from the table in campus.tests.
import tasks
import server/scenarios { TestClient, anonymous, kill, start }
import ./account { joined }
import ./campus { small_campus }
import ./contracts
import ./helpers { change_contract, propose }
import ./main { play }

with scenarios

fn read(reader: TestClient, id: Str) -> ProposalDetails { reader.send(Server.proposals.one(id)) }

// Tries every way to change a proposal, and expects each to be refused with `message`.
fn expect_no_changes(caller: TestClient, seen: Saved, contract_id: ContractId, message: Str) {
  id = seen.id
  expect caller.send(Server.proposals.set_canceled(id, contract_id, true)) fails e
    and e.message == message
  expect caller.send(Server.proposals.set_shared(id, true)) fails e and e.message == message
  rewording = Edit.of(seen.pitch, Pitch { title: "Mine now" })
  expect caller.send(Server.proposals.reword(id, rewording)) fails e and e.message == message
  expect caller.send(Server.proposals.delete(Seen.of(seen))) fails e and e.message == message
}

test "only its author can change a shared proposal, and not even an admin can" {
  play(() => {
    (campus, ann) = (small_campus(), joined("ann"))
    id = propose(ann, "Drop the bundle", [campus.bundle])
    before = read(ann, id)
    for other in [joined("bo"), copy campus.librarian] {
      expect not read(other, id).may_edit
      expect_no_changes(
        other,
        before.saved,
        campus.single,
        "Only its author can change a proposal.",
      )
    }

    expect read(ann, id) == before and before.may_edit
    expect anonymous().send(Server.proposals.one(id)) fails e and e.kind is :signed_out
  })
}

test "to everyone else, a draft is the same as no proposal" {
  play(() => {
    (campus, ann) = (small_campus(), joined("ann"))
    id = propose(ann, "Secret", [campus.bundle], is_shared: false)
    missing = "That proposal has been deleted, or isn't shared."
    for other in [joined("bo"), copy campus.librarian] {
      for asked in [copy id, "nothing"] {
        expect read(other, asked) fails e and e.message == missing
      }

      expect_no_changes(other, read(ann, id).saved, campus.single, missing)
    }
  })
}

test "saving, ticking and deleting a proposal leave the real contracts as they were" {
  play(() => {
    campus = small_campus()
    librarian = campus.librarian
    (contracts_before, today) =
      (librarian.send(Server.contracts.list()), librarian.send(Server.forecasts.trial([])))
    id = propose(librarian, "Everything", [campus.bundle, campus.archive, campus.bundle])
    librarian.send(Server.proposals.set_canceled(id, campus.single, true))
    expect read(librarian, id).forecast.totals.savings == 10_500
    expect librarian.send(Server.forecasts.trial([])) == today
    librarian.send(Server.proposals.delete(Seen.of(read(librarian, id).saved)))
    expect librarian.send(Server.contracts.list()) == contracts_before
  })
}

test "a contract that has ended or gone can't be ticked, but can be unticked" {
  play(() => {
    (campus, ann) = (small_campus(), joined("ann"))
    id = propose(ann, "Small", [campus.single])
    change_contract(campus.librarian, campus.single, contract => { contract.has_ended = true })
    expect propose(ann, "Late", [campus.single]) fails e
      and e.message == "Single has already ended."
    expect propose(ann, "Odd", [ContractId(999)]) fails e and e.kind is :not_found
    ann.send(Server.proposals.set_canceled(id, campus.single, false))
    expect read(ann, id).saved.canceled.is_empty()
  })
}

test "ticks that are made at once are all kept, while a librarian changes a price" {
  play(() => {
    (campus, ann) = (small_campus(), joined("ann"))
    id = propose(ann, "Everything", [])
    ids = [campus.bundle, campus.archive, campus.single]
    simulate(only: [], () => {
      _ = tasks.map_index(4, i => {
        if i == 3 {
          return change_contract(campus.librarian, campus.single, contract => {
            contract.cost = 600
          })
        }

        ann.send(Server.proposals.set_canceled(id, ids[i], true))
      })
    })

    expect read(ann, id).forecast.totals.savings == 10_600
  })
}

test "a proposal is saved once, even if the server crashes or its disk fails" {
  play(() => {
    (campus, ann) = (small_campus(), joined("ann"))
    same_call = ann.with_header("idempotency-key", "first")
    creating = Server.proposals.create([campus.bundle], Pitch { title: "Once" }, true)
    _ = simulate(() => same_call.post_call(creating))
    id = same_call.send(creating)
    kill()
    start([])
    expect same_call.send(creating) == id
    expect read(ann, id).forecast.totals.reads_lost == 480
  })
}

test "an author can have only so many proposals, which doesn't limit anyone else" {
  play(() => {
    ann = joined("ann")
    for number in 1..=30 { _ = propose(ann, "Plan {number}", []) }
    expect propose(ann, "One more", []) fails e and e.message.contains("Delete one")
    _ = propose(joined("bo"), "First", [])
  })
}
