// Lets a librarian try the planner on made-up data, and then clear that away.
import calls
import time
import server/backend { Now, Staff, User }
import ./catalog { ContractId, Coverage, CoverageId, Journal, JournalId }
import ./contracts
import ./coverage
import ./journals
import ./sample_data { Deal }
import ./state { State }

pub type Contents = empty | sample | real

export query contents(_: User, db: State) -> Contents { contents_of(db) }

fn contents_of(db: State) -> Contents {
  if db.journals.size() == 0 and db.contracts.size() == 0 { return :empty }
  has_sample = db.journals.all().limit(1).keys().any(id => Int(id) < db.last_sample_id)
    or db.contracts.all().limit(1).keys().any(id => Int(id) < db.last_sample_id)
    or has_sample_target(db)
  if has_sample { :sample } else { :real }
}

// A target that was set before the app recorded who chose it can only be told by its amount.
fn has_sample_target(db: State) -> Bool {
  db.last_sample_id != 0 and not db.is_target_chosen and db.target == sample_data.target
}

export mutation load(_: Staff, edit db: State, now: Now) {
  if contents_of(db) is not :empty {
    fail calls.invalid("The sample can only be loaded while there are no journals or contracts.")
  }

  this_year = time.date(now).year
  var contract_ids = List<ContractId>()
  for deal in Deal.all {
    contract_ids.push(contracts.insert(edit db, deal.contract(this_year), this_year))
  }

  for entry in sample_data.entries() {
    invariant db.adds_no_twin_title(old db)

    var journal = Journal { masthead: entry.masthead }
    for year in entry.masthead.first_year..=this_year {
      journal.reads[year] = entry.reads_at(this_year - year)
    }

    journal_id = JournalId(db.next_id())
    journals.save(edit db, journal_id, journal, this_year)
    for deal in entry.deals {
      var extent = deal.extent()
      extent.first_year = max(extent.first_year, entry.masthead.first_year)
      coverage.insert(edit db, Coverage {
        contract_id: contract_ids[Int(deal)],
        journal_id,
        extent,
      })
    }
  }

  db.last_sample_id = db.next_id()
  if db.target == 0 {
    (db.target, db.is_target_chosen) = (sample_data.target, false)
  }
}

// What a librarian has added since stays, and so does a sample journal that their contract covers.
export mutation remove(_: Staff, edit db: State) {
  claim every id: ContractId {
    if Int(id) >= (old db).last_sample_id {
      identical(db.contracts.row(id), (old db).contracts.row(id))
    }
  }

  claim every id: JournalId {
    if Int(id) >= (old db).last_sample_id {
      identical(db.journals.row(id), (old db).journals.row(id))
    }
  }

  claim if (old db).is_target_chosen { db.target == (old db).target }

  if db.last_sample_id == 0 { return }
  for id in db.contracts.all().keys() {
    invariant every key: CoverageId {
      if db.coverage.row(key) is some(line)
          and (old db).contracts.row(line.contract_id) is not none {
        db.contracts.row(line.contract_id) is not none
      }
    }

    if Int(id) < db.last_sample_id { contracts.remove(edit db, id) }
  }

  prove every id: ContractId {
    if (old db).contracts.row(id) is not none and db.contracts.row(id) is none {
      db.coverage.count_by(it => it.contract, id) == 0
    }
  } by {
    prove every key: CoverageId {
      db.coverage.rows_with(it => it.contract, id).get(key) is none
    }
  }

  for id in db.journals.all().keys() {
    if Int(id) < db.last_sample_id and db.coverage.count_by(it => it.journal, id) == 0 {
      db.journals.remove(id)
    }
  }

  if has_sample_target(db) { db.target = 0 }
  db.last_sample_id = 0
}
