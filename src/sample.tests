import calls { Edit, Seen }
import test_tabs { css }
import extra/data_table { Query }
import server/scenarios { TestClient }
import ./account { joined, signed_in }
import ./campus { small_campus }
import ./catalog { Contract, Dollars, Extent }
import ./helpers { contract_named, sample_librarian }
import ./journals
import ./main { play }
import ./forecasts
import ./target

with scenarios

test "a librarian loads the sample into an empty library, and removes it" with test_tabs {
  play(() => {
    tab = joined("ann").open_tab("/")
    expect tab.is_visible("The shelves are empty") and not tab.is_visible("Load a sample library")

    desk = signed_in("admin").open_tab("/")
    desk.click("Load a sample library")
    expect desk.count(css(".ticks label")) == 8
    desk.click("Remove the sample")
    desk.click("Remove")
    expect desk.is_visible("The shelves are empty")
  })
}

test "the sample's Academic Gateway has a three-year embargo, and no last year" {
  play(() => {
    librarian = sample_librarian()
    gateway = contract_named(librarian, "Academic Gateway")
    rows = librarian.send(Server.coverage.list(gateway)).rows
    expect rows.size == 13
    expect rows.all(it => it.extent.embargo == 3 and it.extent.last_year is none)
  })
}

test "the sample is never loaded over real data, and removing it leaves that alone" {
  play(() => {
    librarian = small_campus().librarian
    before = librarian.send(Server.forecasts.trial([]))
    expect librarian.send(Server.sample.load()) fails e and e.message.contains("only be loaded")
    librarian.send(Server.sample.remove())
    expect librarian.send(Server.forecasts.trial([])) == before
  })
}

test "a contract that's added to the sample outlasts it, with the journal that it covers" {
  play(() => {
    librarian = sample_librarian()
    ours = librarian.send(Server.contracts.add(Contract { name: "Ours", cost: 5 }))
    covered = librarian.send(Server.journals.list(Query {})).rows[0].id
    librarian.send(Server.coverage.add(ours, Int(covered), Extent { first_year: 2000 }))
    librarian.send(Server.sample.remove())
    expect librarian.send(Server.contracts.list()).map(it => it.id) == [ours]
    expect librarian.send(Server.journals.list(Query {})).rows.map(it => it.id) == [covered]
  })
}

test "a target of the library's own outlasts the sample, even if it's the same as the sample's" {
  play(() => {
    librarian = signed_in("admin")
    _ = librarian.send(Server.target.set(Edit.of(0, 250_000)))
    librarian.send(Server.sample.load())
    librarian.send(Server.sample.remove())
    expect librarian.send(Server.target.get()) == 250_000
  })
}

fn delete_every_journal(librarian: TestClient) {
  for contract in librarian.send(Server.contracts.list()) {
    for line in librarian.send(Server.coverage.list(contract.id, Query { page_size: 100 })).rows {
      librarian.send(Server.coverage.remove(Seen.of(line)))
    }
  }

  for journal in librarian.send(Server.journals.list(Query { page_size: 100 })).rows {
    librarian.send(Server.journals.delete(Seen.of(librarian.send(Server.journals.one(journal.id)))))
  }
}

test "the sample's contracts are still called made up once its journals have been deleted" {
  play(() => {
    librarian = sample_librarian()
    delete_every_journal(librarian)
    expect librarian.send(Server.sample.contents()) is :sample
  })
}

type Step =
  | load
  | remove
  | set_target(Amount)
  | add_own_contract
  | delete_journals
  | delete_contracts

type Steps = List<Step> where it.size <= 8

table Amount | dollars: Dollars {
  zero       | 0
  small      | 100
  as_sample  | 250_000
}

test "whatever a librarian does, what's made up is said to be, and only that is removed" (
  steps: Steps,
) {
  set_time_limit(3m)
  play(() => {
    librarian = signed_in("admin")
    var own_target = 0, is_target_made_up = false
    for number, step in [Step.load] + steps + [Step.remove] {
      match step {
        :load => if librarian.send(Server.sample.contents()) is :empty {
          librarian.send(Server.sample.load())
          if own_target == 0 { is_target_made_up = true }
        }
        :remove => {
          librarian.send(Server.sample.remove())
          is_target_made_up = false
        }
        :set_target(amount) => {
          shown = librarian.send(Server.target.get())
          _ = librarian.send(Server.target.set(Edit.of(shown, amount.dollars)))
          (own_target, is_target_made_up) = (amount.dollars, false)
        }
        :add_own_contract =>
          _ = librarian.send(Server.contracts.add(Contract { name: "Ours {number}", cost: 5 }))
        :delete_journals => delete_every_journal(librarian)
        :delete_contracts => for listed in librarian.send(Server.contracts.list()) {
          librarian.send(Server.contracts.delete(Seen.of(listed)))
        }
      }

      names = librarian.send(Server.contracts.list()).map(it => copy it.contract.name)
      has_journals = librarian.send(Server.journals.list(Query {})).total > 0
      is_made_up = is_target_made_up or has_journals or names.any(it => not it.starts_with("Ours"))
      expect librarian.send(Server.target.get())
        == if is_target_made_up { 250_000 } else { own_target }
      expect librarian.send(Server.sample.contents())
        == if names.is_empty() and not has_journals {
          Contents.empty
        } else if is_made_up {
          :sample
        } else {
          :real
        }
    }
  })
}

test "a librarian who presses things at random breaks no screen" with test_tabs {
  play(() => {
    librarian = sample_librarian()
    librarian.open_tab(each("/?cancel=1-4", "/contracts/1", "/journals/10")).run_random_steps(40)
  })
}
