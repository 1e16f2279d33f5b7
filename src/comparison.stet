// Proposals, compared on today's catalog.
import fields
import time
import server/backend { Now, User }
import ./access
import ./account
import ./library { Library, Totals }
import ./ranking { Score, Standing }
import ./state { Proposal, State }

// `cancels` names the running contracts that it ticks.
pub data Summary {
  key id: Text,
  title: Text,
  author: Text,
  is_shared: Bool,
  is_mine: Bool,
  cancels: Text,
  totals: Totals,
}

pub data Ranked { summary: Summary, standing: Standing }
pub Ranked is fields.Fields

// The proposals that save most come first.
pub data Overview { target: Int, proposals: List<Ranked> }

export query overview(user: User, db: State, now: Now) -> Overview {
  shelves = library.load(db, time.date(now).year)
  var summaries = List<Summary>()
  for row in db.proposals.all() {
    stored = row.value()
    proposal = access.read_proposal(user, stored) else continue
    summaries.push(summarize(db, user, shelves, row.key(), stored.owner, proposal))
  }

  summaries.sort_by(it => (-it.totals.savings, it.totals.reads_lost))
  scores = summaries.map(score)
  proposals = summaries.map(it => Ranked {
    summary: it,
    standing: ranking.standing(score(it), scores, db.target),
  })

  Overview { target: db.target, proposals }
}

fn score(summary: Summary) -> Score {
  Score { savings: summary.totals.savings, reads_lost: summary.totals.reads_lost }
}

pub fn summarize(
  db: State,
  user: User,
  shelves: Library,
  id: Str,
  author_id: Str,
  proposal: Proposal,
) -> Summary {
  claim result.id == id and result.is_true_of(shelves.db, shelves.this_year, proposal)

  ticked = proposal.canceled.filter_map(contract_id => shelves.contracts.get(contract_id))
  Summary {
    id,
    title: proposal.pitch.title,
    author: account.name_of(db, author_id),
    is_shared: proposal.is_shared,
    is_mine: access.may_edit(user, author_id),
    cancels: ticked.filter(it => not it.has_ended).map(it => copy it.name).sorted().join(", "),
    totals: shelves.totals(Set.of(proposal.canceled)),
  }
}

pub spec fn Summary.is_true_of(self, db: State, this_year: Int, proposal: Proposal) -> Bool {
  @title == proposal.pitch.title and @totals.are_true_of(db, this_year, Set.of(proposal.canceled))
}
