// Proposals, compared on today's catalog.
import fields
import time
import server/backend { Now, User }
import ./access
import ./account
import ./library { Library, Totals }
import ./ranking { Score, Standing }
import ./state { Readable, State }

// `cancels` names the running contracts that it ticks.
pub data Summary {
  key id: Text,
  title: Text,
  author: Text,
  is_shared: Bool,
  is_mine: Bool,
  cancels: Text,
  totals: Totals,
}

pub data Ranked { summary: Summary, standing: Standing }
pub Ranked is fields.Fields

// The proposals that save most come first.
pub data Overview { target: Int, proposals: List<Ranked> }

export query overview(user: User, db: State, now: Now) -> Overview {
  claim if succeeds { result.target == db.target and result.is_fairly_ranked() }
  claim if succeeds {
    result.shows(db.readable_proposals(user), db, time.date(now).year)
  }

  // However much other people share, they can't swamp it.
  claim if succeeds { result.proposals.count(it => not it.summary.is_mine) <= 200 }

  shelves = library.load(db, time.date(now).year)
  readable = db.readable_proposals(user)
  var summaries = readable.map(it => summarize(shelves, user, it))
  prove every it in summaries {
    any saved in readable { it.is_true_of(db, time.date(now).year, saved) }
  }

  spec unsorted = summaries
  prove unsorted.map(it => it.id) == readable.map(it => it.id)
  summaries.sort_by(it => (-it.totals.savings, it.totals.reads_lost))
  scores = summaries.map(score)
  proposals = summaries.map(it => Ranked {
    summary: it,
    standing: ranking.standing(score(it), scores, db.target),
  })

  proof permutation_map(summaries, unsorted, it => it.id)
  prove proposals.map(it => it.summary.id) == summaries.map(it => it.id)
  Overview { target: db.target, proposals }
}

fn score(summary: Summary) -> Score {
  Score { savings: summary.totals.savings, reads_lost: summary.totals.reads_lost }
}

pub fn summarize(shelves: Library, user: User, readable: Readable) -> Summary {
  claim result.is_true_of(shelves.db, shelves.this_year, readable)

  Readable { id, author_id, proposal } = readable
  ticked = proposal.canceled.filter_map(contract_id => shelves.contracts.get(contract_id))
  Summary {
    id,
    title: proposal.pitch.title,
    author: account.name_of(shelves.db, author_id),
    is_shared: proposal.is_shared,
    is_mine: access.may_edit(user, author_id),
    cancels: ticked.filter(it => not it.has_ended).map(it => copy it.name).sorted().join(", "),
    totals: shelves.totals(Set.of(proposal.canceled)),
  }
}

// ## What a reader is promised

pub spec fn Summary.is_true_of(self, db: State, this_year: Int, readable: Readable) -> Bool {
  @id == readable.id
    and @title == readable.proposal.pitch.title
    and @is_shared == readable.proposal.is_shared
    and @totals.are_true_of(db, this_year, Set.of(readable.proposal.canceled))
}

spec fn Overview.shows(self, readable: [Readable], db: State, this_year: Int) -> Bool {
  is_permutation(@proposals.map(it => it.summary.id), readable.map(it => it.id))
    and every it in @proposals {
      any saved in readable { it.summary.is_true_of(db, this_year, saved) }
    }
}

// Each is weighed by the figures that are shown, against just the others that are.
spec fn Overview.is_fairly_ranked(self) -> Bool {
  scores = @proposals.map(it => Score {
    savings: it.summary.totals.savings,
    reads_lost: it.summary.totals.reads_lost,
  })

  every i, it in @proposals { it.standing == ranking.standing(scores[i], scores, @target) }
}
