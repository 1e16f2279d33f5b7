// Who a proposal is by. This is the only way that a faculty member is given someone's address.
import server/members { Members }
import ./account
import ./state { Readable, State }

// People choose their own names, and two may have the same one, so a name is never sent alone.
pub data Author { name: Text, email: Text }

// It takes the proposal, and not an id, so that an address only goes to someone who may read that.
pub fn of(db: State, accounts: Members, readable: Readable) -> Author {
  claim result.is_true_of(db, accounts, readable)

  member = accounts.get(readable.author_id) else panic("only an invitation is ever withdrawn")
  if member.unconfirmed {
    panic("an account's address is confirmed as it's made, and never changes")
  }

  Author { name: account.name_of(db, readable.author_id), email: member.name }
}

pub spec fn Author.is_true_of(self, db: State, accounts: Members, readable: Readable) -> Bool {
  @name == (db.names.row(readable.author_id) else "")
    and accounts.get(readable.author_id) is some(member)
    and @email == member.name
    and not member.unconfirmed
}
