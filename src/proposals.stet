// Saved proposals. Each is only a list of ticks, so its figures always come from today's catalog.
import calls { Edit, Seen }
import time
import extra/data_table { Query }
import server/backend { Now, Request, Tx, User }
import server/members { Members }
import ../share/horizon { Horizon }
import ./access
import ./authors { Author }
import ./catalog { ContractId }
import ./forecasts { Forecast }
import ./state { Pitch, Proposal, Readable, State, database }

// Every proposal is worked out afresh for the comparison, so one person mustn't be able to swamp
// it.
pub const max_per_author = 30

// What its author decides on when they delete it.
pub data Saved { id: Text, pitch: Pitch, canceled: List<ContractId>, is_shared: Bool }

pub data ProposalDetails {
  saved: Saved,
  author: Author,
  changed_at: Moment,
  may_edit: Bool,
  forecast: Forecast,
}

export query one(
  user: User,
  request: Request,
  now: Now,
  id: Text,
  query: Query = Query {},
  year: Int? = none,
) -> ProposalDetails {
  (accounts, horizon) = (database.members(), Horizon.chosen(time.date(now).year, year))
  database.read(request, db => details(db, accounts, user, horizon, id, query))
}

fn details(
  db: State,
  accounts: Members,
  user: User,
  horizon: Horizon,
  id: Str,
  query: Query,
) -> ProposalDetails {
  claim succeeds == (db.readable_proposal(user, id) is not none)
  claim if succeeds and db.readable_proposal(user, id) is some(it) {
    result.forecast.is_true_of(db, horizon, it.proposal.canceled)
      and result.author.is_true_of(db, accounts, it)
      and result.saved.pitch == it.proposal.pitch
      and result.saved.canceled == it.proposal.canceled
      and result.saved.is_shared == it.proposal.is_shared
  }

  readable = access.proposal(db, user, id)
  Readable { author_id, proposal, .. } = readable
  ProposalDetails {
    saved: saved(id, proposal),
    author: authors.of(db, accounts, readable),
    changed_at: proposal.changed_at,
    may_edit: access.may_edit(user, author_id),
    forecast: forecasts.forecast(db, horizon, proposal.canceled, query),
  }
}

fn saved(id: Str, proposal: Proposal) -> Saved {
  Saved { id, pitch: proposal.pitch, canceled: proposal.canceled, is_shared: proposal.is_shared }
}

export mutation create(
  user: User,
  edit db: State,
  edit tx: Tx,
  canceled: List<ContractId>,
  pitch: Pitch,
  is_shared: Bool,
) -> Text {
  claim if succeeds {
    as_saved(db, user, result) is some(it)
      and it.pitch == pitch
      and it.is_shared == is_shared
      and every other: ContractId { it.canceled.has(other) == canceled.has(other) }
  }

  claim if succeeds {
    every other in canceled { is_running(db, other) }
  }

  if db.own_proposal_count(user) >= max_per_author {
    fail calls.invalid("You have {max_per_author} proposals already. Delete one to make room.")
  }

  var proposal = Proposal { pitch, is_shared, changed_at: tx.now }
  for done, contract_id in canceled {
    invariant proposal.pitch == pitch and proposal.is_shared == is_shared
    invariant every other: ContractId {
      proposal.canceled.has(other) == canceled[..done].has(other)
    }

    tick(db, edit proposal, contract_id)
  }

  id = tx.new_id()
  db.add_proposal(user, id, proposal)
  id
}

// This sets one tick, so it can't undo another that was made meanwhile on a different device.
export mutation set_canceled(
  user: User,
  edit db: State,
  now: Now,
  id: Text,
  contract_id: ContractId,
  is_canceled: Bool,
) {
  claim if succeeds {
    as_saved(old db, user, id) is some(was)
      and as_saved(db, user, id) is some(it)
      and it.pitch == was.pitch
      and it.is_shared == was.is_shared
      and every other: ContractId {
        it.canceled.has(other)
          == if other == contract_id { is_canceled } else { was.canceled.has(other) }
      }
  }

  claim if succeeds and is_canceled { is_running(db, contract_id) }

  var proposal = access.own_proposal(db, user, id)
  proposal.canceled.retain(other => other != contract_id)
  if is_canceled { tick(db, edit proposal, contract_id) }
  save(edit db, user, id, proposal, now)
}

export mutation set_shared(user: User, edit db: State, now: Now, id: Text, is_shared: Bool) {
  claim succeeds == (as_saved(old db, user, id) is not none)
  claim if succeeds and as_saved(old db, user, id) is some(was) {
    as_saved(db, user, id) == Proposal { ..was, is_shared, changed_at: now }
  }

  proposal = access.own_proposal(db, user, id)
  save(edit db, user, id, Proposal { ..proposal, is_shared }, now)
}

export mutation reword(
  user: User,
  edit db: State,
  now: Now,
  id: Text,
  change: Edit<Pitch>,
) -> Pitch {
  claim if succeeds {
    as_saved(old db, user, id) is some(was)
      and as_saved(db, user, id) == Proposal { ..was, pitch: result, changed_at: now }
  }

  var proposal = access.own_proposal(db, user, id)
  proposal.pitch = change.over(proposal.pitch)
  save(edit db, user, id, proposal, now)
  proposal.pitch
}

export mutation delete(user: User, edit db: State, seen: Seen<Saved>) {
  id = seen.value.id
  seen.check_unchanged(saved(id, access.own_proposal(db, user, id)))
  db.remove_proposal(id)
}

fn tick(db: State, edit proposal: Proposal, id: ContractId) {
  contract = access.contract(db, id)
  if contract.has_ended { fail calls.invalid("{contract.name} has already ended.") }
  if not proposal.canceled.has(id) { proposal.canceled.push(id) }
}

fn save(edit db: State, author: User, id: Str, proposal: Proposal, now: Moment) {
  db.put_proposal(author, id, Proposal { ..proposal, changed_at: now })
}

spec fn is_running(db: State, id: ContractId) -> Bool { db.contracts.row(id)?.has_ended == false }

// It's none unless the user is its author.
spec fn as_saved(db: State, user: User, id: Str) -> Proposal? {
  found = try db.readable_proposal(user, id)
  if found.author_id == user.id { found.proposal } else { none }
}
