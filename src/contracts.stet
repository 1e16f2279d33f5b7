// The contracts, as they really stand. Only a librarian changes them.
import calls { Edit, Seen }
import time
import unicode
import server/backend { Now, Staff, User }
import ./access
import ./catalog { Contract, ContractId, CoverageId }
import ./state { State }

pub data ListedContract { key id: ContractId, contract: Contract, title_count: Int }

export query list(_: User, db: State) -> List<ListedContract> {
  db.contracts.all().keys().map(id => listed(db, id))
}

export query one(_: User, db: State, id: ContractId) -> ListedContract { listed(db, id) }

fn listed(db: State, id: ContractId) -> ListedContract {
  journal_ids = db.coverage.all_with_key(it => it.contract, id).map(row => row.value().journal_id)
  ListedContract { id, contract: access.contract(db, id), title_count: Set.of(journal_ids).size }
}

// allow(mass-assignment): A librarian may set every field of a contract.
export mutation add(_: Staff, edit db: State, now: Now, contract: Contract) -> ContractId {
  insert(edit db, contract, time.date(now).year)
}

// allow(mass-assignment): A librarian may set every field of a contract.
export mutation update(
  _: Staff,
  edit db: State,
  now: Now,
  id: ContractId,
  change: Edit<Contract>,
) -> Contract {
  contract = change.over(access.contract(db, id))
  save(edit db, id, contract, time.date(now).year)
  contract
}

// allow(mass-assignment): What was seen is only compared.
export mutation delete(_: Staff, edit db: State, seen: Seen<ListedContract>) {
  id = seen.value.id
  if not db.contracts.has(id) { return }
  seen.check_unchanged(listed(db, id))
  remove(edit db, id)
}

pub fn insert(edit db: State, contract: Contract, this_year: Int) -> ContractId {
  id = ContractId(db.next_id())
  save(edit db, id, contract, this_year)
  id
}

pub fn remove(edit db: State, id: ContractId) {
  // Its coverage goes with it, and no other contract's does.
  claim every key: CoverageId {
    spec line = (old db).coverage.row(key)
    identical(db.coverage.row(key), if line?.contract_id == id { none } else { line })
  }

  keys = db.coverage.all_with_key(it => it.contract, id).keys()
  for done, key in keys {
    invariant every other: CoverageId {
      identical(
        db.coverage.row(other),
        if keys[..done].has(other) { none } else { (old db).coverage.row(other) },
      )
    }

    db.coverage.remove(key)
  }

  prove every key: CoverageId {
    db.coverage.rows_with(it => it.contract, id).get(key) is none
  }

  prove db.coverage.count_by(it => it.contract, id) == 0
  db.contracts.remove(id)
}

fn save(edit db: State, id: ContractId, contract: Contract, this_year: Int) {
  // A kept year is explained by its contract's name, so that has to be unambiguous.
  if db.contracts.find(it => it.name, unicode.name_key(contract.name)) is some((other, _))
      and other != id {
    fail calls.invalid("Another contract has that name.", field: "name")
  }

  if contract.permanent is some(paid) {
    if paid.last < paid.first {
      fail calls.invalid("The last year can't come before the first.", field: "permanent.last")
    }

    if paid.last > this_year {
      fail calls.invalid(
        "Permanent rights are to years already paid for, and {paid.last} hasn't begun.",
        field: "permanent.last",
      )
    }
  }

  db.contracts.put(id, contract)
}
