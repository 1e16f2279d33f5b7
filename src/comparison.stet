// Proposals, compared on today's catalog.
import system
import time
import server/backend { Now, Request, User }
import server/members { Members }
import ../share/horizon { Horizon }
import ./access
import ./account
import ./authors { Author }
import ./catalog { ContractId }
import ./library { Library, Totals }
import ./proofs/lists
import ./ranking { Score, Standing }
import ./state { Listed, Readable, State, database }

// `cancels` names the running contracts that it ticks.
pub data Summary {
  key id: Text,
  title: Text,
  author: Author,
  is_shared: Bool,
  is_mine: Bool,
  cancels: Text,
  totals: Totals,
}

pub data Ranked { summary: Summary, standing: Standing }

// Each proposal is worked out afresh, so a crowd mustn't be able to swamp the comparison.
const max_from_others = 200

// That many lists of every contract's name can come to 600 MB, which a browser can't open.
const max_cancels_chars = 4_000

// The proposals that save most come first. `shared_in_all` counts those that other people with
// enabled accounts have shared, and `shared_shown` those of them that are here.
pub data Overview {
  horizon: Horizon,
  target: Int,
  proposals: List<Ranked>,
  shared_shown: Int,
  shared_in_all: Int,
}

// A query that takes `db` can't read the accounts.
export query overview(user: User, request: Request, now: Now, year: Int? = none) -> Overview {
  (accounts, horizon) = (database.members(), Horizon.chosen(time.date(now).year, year))
  database.read(request, db => overview_of(db, accounts, user, horizon))
}

fn overview_of(db: State, accounts: Members, user: User, horizon: Horizon) -> Overview {
  spec others = from_others(db, accounts, user)
  claim result.horizon == horizon
  claim result.target == db.target and are_fairly_ranked(result.proposals, db.target)
  claim result.shows(to_show(db, accounts, user), db, accounts, user, horizon)
  claim result.shared_in_all == others.size and result.shared_shown == min(others.size, 200)

  // However much other people share, they can't swamp it.
  claim result.proposals.count(it => not it.summary.is_mine) <= 200

  Selection { chosen, shared_shown, shared_in_all } = select(db, accounts, user)
  shelves = library.load(db, horizon)
  summaries = chosen.map(it => {
    readable = db.readable_proposal(user, it.id) else panic("it was listed for this reader")
    summarize(shelves, accounts, user, readable, max_cancels_chars)
  })

  prove summaries.map(it => it.id) == chosen.map(it => it.id)
  prove summaries.map(it => it.is_mine) == chosen.map(it => it.author_id == user.id)
  prove every it in summaries {
    db.readable_proposal(user, it.id) is some(saved) and it.is_true_of(db, accounts, horizon, saved)
  }

  proposals = rank(summaries, db.target)
  spec shown = proposals.map(it => it.summary)
  proof permutation_map(shown, summaries, it => it.id)
  prove proposals.map(it => it.summary.id) == shown.map(it => it.id)
  prove shown.count(it => not it.is_mine) == summaries.count(it => not it.is_mine)
  prove proposals.count(it => not it.summary.is_mine) == shown.count(it => not it.is_mine)
  prove summaries.map(it => it.is_mine).count(it => not it) == summaries.count(it => not it.is_mine)
  prove chosen.map(it => it.author_id == user.id).count(it => not it)
    == chosen.count(it => it.author_id != user.id)
  Overview { horizon, target: db.target, proposals, shared_shown, shared_in_all }
}

data Selection { chosen: List<Listed>, shared_shown: Int, shared_in_all: Int }

fn select(db: State, accounts: Members, user: User) -> Selection {
  spec others = from_others(db, accounts, user)
  claim result.chosen == to_show(db, accounts, user)
  claim result.shared_in_all == others.size and result.shared_shown == min(others.size, 200)
  claim result.chosen.count(it => it.author_id != user.id) == result.shared_shown
  claim every it in result.chosen { db.readable_proposal(user, it.id)?.author_id == it.author_id }

  listed = db.readable_proposals(user)
  own = listed.filter(it => it.author_id == user.id)
  shared =
    listed.filter(it => it.author_id != user.id and account.is_enabled(accounts, it.author_id))
  newest = shared[max(0, shared.size - max_from_others)..]
  prove shared == others
  prove own.count(it => it.author_id != user.id) == 0
  prove every it in shared {
    it.author_id != user.id and db.readable_proposal(user, it.id)?.author_id == it.author_id
  }

  prove newest.count(it => it.author_id != user.id) == newest.size
  proof lists.the_last_are_the_newest(others, max_from_others)
  Selection { chosen: own + newest, shared_shown: newest.size, shared_in_all: shared.size }
}

// Ties go by age, whoever their authors are.
fn rank(summaries: [Summary], target: Int) -> List<Ranked> {
  claim is_permutation(result.map(it => it.summary), summaries)
  claim are_fairly_ranked(result, target)

  sorted = summaries.sorted_by(it => (-it.totals.savings, it.totals.reads_lost, it.id[..]))
  scores = sorted.map(score)
  sorted.map(it => Ranked { summary: it, standing: ranking.standing(score(it), scores, target) })
}

fn score(summary: Summary) -> Score {
  Score { savings: summary.totals.savings, reads_lost: summary.totals.reads_lost }
}

pub fn summarize(
  shelves: Library,
  accounts: Members,
  user: User,
  readable: Readable,
  max_chars: Int = system.no_limit,
) -> Summary {
  claim result.is_true_of(shelves.db, accounts, shelves.horizon, readable)

  Readable { id, author_id, proposal } = readable
  names = proposal.canceled.filter_map(contract_id => running_name(shelves, contract_id)).sorted()
  Summary {
    id,
    title: proposal.pitch.title,
    author: authors.of(shelves.db, accounts, readable),
    is_shared: proposal.is_shared,
    is_mine: access.may_edit(user, author_id),
    cancels: join_up_to(names, max_chars),
    totals: shelves.totals(Set.of(proposal.canceled)),
  }
}

fn running_name(shelves: Library, id: ContractId) -> Text? {
  contract = try shelves.contracts.get(id)
  if contract.has_ended { none } else { contract.name }
}

// Lists as many whole names as fit, and counts the rest.
fn join_up_to(names: [Text], max_chars: Int) -> Text {
  var chars = 0
  for i, name in names {
    chars += name.char_count() + if i == 0 { 0 } else { 2 }
    if chars > max_chars {
      return "{names[..i].join(", ")} and {(names.size - i).with_commas()} more"
    }
  }

  names.join(", ")
}

expect join_up_to(["Éa", "Bo", "Cy"], 10) == "Éa, Bo, Cy"
expect join_up_to(["Éa", "Bo", "Cy"], 9) == "Éa, Bo and 1 more"

// ## What a reader is promised

pub spec fn Summary.is_true_of(
  self,
  db: State,
  accounts: Members,
  horizon: Horizon,
  readable: Readable,
) -> Bool {
  @id == readable.id
    and @title == readable.proposal.pitch.title
    and @author.is_true_of(db, accounts, readable)
    and @is_shared == readable.proposal.is_shared
    and @totals.are_true_of(db, horizon, Set.of(readable.proposal.canceled))
}

// What other people with enabled accounts have shared.
spec fn from_others(db: State, accounts: Members, user: User) -> [Listed] {
  db.readable_proposals(user).filter(it => {
    it.author_id != user.id and accounts.get(it.author_id) is some(author) and not author.disabled
  })
}

// The reader's own, and each of the others unless 200 of those were created after it.
spec fn to_show(db: State, accounts: Members, user: User) -> [Listed] {
  others = from_others(db, accounts, user)
  db.readable_proposals(user).filter(it => it.author_id == user.id)
    + others.filter(it => others.count(later => later.id > it.id) < 200)
}

spec fn Overview.shows(
  self,
  listed: [Listed],
  db: State,
  accounts: Members,
  user: User,
  horizon: Horizon,
) -> Bool {
  is_permutation(@proposals.map(it => it.summary.id), listed.map(it => it.id))
    and every it in @proposals {
      db.readable_proposal(user, it.summary.id) is some(saved)
        and it.summary.is_true_of(db, accounts, horizon, saved)
    }
}

// Each is weighed by the figures that are shown, against just the others that are.
spec fn are_fairly_ranked(proposals: [Ranked], target: Int) -> Bool {
  scores = proposals.map(it => Score {
    savings: it.summary.totals.savings,
    reads_lost: it.summary.totals.reads_lost,
  })

  every i, it in proposals { it.standing == ranking.standing(scores[i], scores, target) }
}
