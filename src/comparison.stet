// Proposals, compared on today's catalog.
import fields
import time
import server/backend { Now, User }
import ./access
import ./account
import ./library { Library, Totals }
import ./ranking { Score, Standing }
import ./state { Readable, State }

// `cancels` names the running contracts that it ticks.
pub data Summary {
  key id: Text,
  title: Text,
  author: Text,
  is_shared: Bool,
  is_mine: Bool,
  cancels: Text,
  totals: Totals,
}

pub data Ranked { summary: Summary, standing: Standing }
pub Ranked is fields.Fields

// The proposals that save most come first.
pub data Overview { target: Int, proposals: List<Ranked> }

export query overview(user: User, db: State, now: Now) -> Overview {
  shelves = library.load(db, time.date(now).year)
  var summaries = db.readable_proposals(user).map(it => summarize(shelves, user, it))
  summaries.sort_by(it => (-it.totals.savings, it.totals.reads_lost))
  scores = summaries.map(score)
  proposals = summaries.map(it => Ranked {
    summary: it,
    standing: ranking.standing(score(it), scores, db.target),
  })

  Overview { target: db.target, proposals }
}

fn score(summary: Summary) -> Score {
  Score { savings: summary.totals.savings, reads_lost: summary.totals.reads_lost }
}

pub fn summarize(shelves: Library, user: User, readable: Readable) -> Summary {
  claim result.is_true_of(shelves.db, shelves.this_year, readable)

  Readable { id, author_id, proposal } = readable
  ticked = proposal.canceled.filter_map(contract_id => shelves.contracts.get(contract_id))
  Summary {
    id,
    title: proposal.pitch.title,
    author: account.name_of(shelves.db, author_id),
    is_shared: proposal.is_shared,
    is_mine: access.may_edit(user, author_id),
    cancels: ticked.filter(it => not it.has_ended).map(it => copy it.name).sorted().join(", "),
    totals: shelves.totals(Set.of(proposal.canceled)),
  }
}

// ## What a reader is promised

pub spec fn Summary.is_true_of(self, db: State, this_year: Int, readable: Readable) -> Bool {
  @id == readable.id
    and @title == readable.proposal.pitch.title
    and @totals.are_true_of(db, this_year, Set.of(readable.proposal.canceled))
}
