// Every way to reach the table of proposals, which is private to this module. So a reply can only
// hint at someone else's draft through the three reads here, and the proofs below rule that out.
part of state

// A proposal that's been taken out for someone who may read it.
pub data Readable { id: Text, author_id: Text, proposal: Proposal }

// A list has only this much of each, since there's no limit to how many are shared.
pub data Listed { id: Text, author_id: Text }

// Returns none for someone else's draft. main.stet claims that nothing else can look inside a row.
fn open_for(user: User, stored: Private<Proposal>) -> read Proposal? {
  from stored

  claim if result is some(it) { it.is_shared or stored.owner == user.id }
  claim if stored.owner == user.id { result is not none }

  proposal = try stored.read(private_rows.read_as(stored.owner))
  if not proposal.is_shared and stored.owner != user.id { return none }
  proposal
}

fn list_for(user: User, id: Str, stored: Private<Proposal>) -> Listed? {
  if open_for(user, stored) is none { return none }
  Listed { id, author_id: stored.owner }
}

// ## Reads

pub fn State.readable_proposal(self, user: User, id: Str) -> Readable? {
  claim if result is some(it) {
    it.id == id
      and it.author_id == @proposals.row(id)?.owner
      and (it.proposal.is_shared or it.author_id == user.id)
  }

  stored = try @proposals.get(id)
  Readable { id, author_id: stored.owner, proposal: try open_for(user, stored) }
}

// They're in the order of their ids, which is the order in which they were created.
pub fn State.readable_proposals(self, user: User) -> List<Listed> {
  claim identical(result, @proposals.entries().filter_map(it => list_for(user, it.0, it.1)))
  claim result.strictly_sorted((a, b) => a.id < b.id)
  claim every it in result { @readable_proposal(user, it.id)?.author_id == it.author_id }

  ids = @proposals.all().keys()
  prove ids == @proposals.entries().map(it => it.0)
  ids.filter_map(id => try @proposals.read(id, stored => list_for(user, id, stored)))
}

pub fn State.own_proposal_count(self, user: User) -> Int {
  @proposals.count_by(it => it.author, user.id)
}

// ## Writes, which `State.rules` keeps to the caller's own proposals

pub fn State.add_proposal(edit self, author: User, id: Str, proposal: Proposal) {
  @proposals.insert(id, Private(author.id, proposal))
}

pub fn State.put_proposal(edit self, author: User, id: Str, proposal: Proposal) {
  @proposals.put(id, Private(author.id, proposal))
}

pub fn State.remove_proposal(edit self, id: Str) { @proposals.remove(id) }

// ## What must never happen

// Whatever a draft says, each read gives everyone but its author just what it would if there were
// no such draft. Nothing calls these. Add one for any new read.
pub fn a_draft_changes_no_lookup(
  edit db: State,
  user: User,
  author: User,
  id: Str,
  draft: Proposal,
  asked_id: Str,
) -> ProofOnly<Bool> fails nothing {
  claim result

  if draft.is_shared or author.id == user.id or db.proposals.has(id) { return proof_only(true) }
  before = (db.readable_proposal(user, asked_id), db.own_proposal_count(user))
  db.add_proposal(author, id, draft)
  after = (db.readable_proposal(user, asked_id), db.own_proposal_count(user))
  proof_only(identical(before, after))
}

pub fn a_draft_changes_no_list(
  edit db: State,
  user: User,
  author: User,
  id: Str,
  draft: Proposal,
) -> ProofOnly<Bool> fails nothing {
  claim result

  if draft.is_shared or author.id == user.id or db.proposals.has(id) { return proof_only(true) }
  before = db.readable_proposals(user)
  spec earlier = db.proposals.entries()
  db.add_proposal(author, id, draft)
  spec later = db.proposals.entries()
  prove every it in later {
    if it.0 == id { list_for(user, it.0, it.1) is none }
  }

  prove identical(
    later.filter(it => it.0 != id).filter_map(it => list_for(user, it.0, it.1)),
    later.filter_map(it => list_for(user, it.0, it.1)),
  )

  // Apart from the draft, the table has the same rows as before, in the order of their keys.
  spec rest = later.filter(it => it.0 != id)
  prove earlier.strictly_sorted((a, b) => a.0 < b.0)
  prove later.strictly_sorted((a, b) => a.0 < b.0)
  prove rest.strictly_sorted((a, b) => a.0 < b.0)
  prove every it in earlier {
    any other in later { identical(it, other) }
  }

  prove every it in earlier {
    any other in rest { identical(it, other) }
  }

  prove every it in rest {
    any other in earlier { identical(it, other) }
  }

  proof same_members_sorted(rest, earlier, (a, b) => a.0 < b.0)
  after = db.readable_proposals(user)
  proof_only(identical(before, after))
}

// Hiding everything would keep drafts private too.
pub fn a_shared_or_own_proposal_is_read_as_saved(
  edit db: State,
  user: User,
  author: User,
  id: Str,
  proposal: Proposal,
) -> ProofOnly<Bool> fails nothing {
  claim result

  if not proposal.is_shared and author.id != user.id { return proof_only(true) }
  db.put_proposal(author, id, proposal)
  saved = Readable { id, author_id: author.id, proposal }
  (found, listed) = (db.readable_proposal(user, id), db.readable_proposals(user))
  prove any it in db.proposals.entries() {
    list_for(user, it.0, it.1) == Listed { id, author_id: author.id }
  }

  proof_only(found == saved and listed.has(Listed { id, author_id: author.id }))
}
