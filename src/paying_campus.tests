// A library whose contracts are due another year of rights. Scenes begin in 2027.
//
//                                          2022  2023  2024  2025  2026  2027
//   Alpha, reads                             10    20    30    40    50    60
//     Publisher, $1,000, rights to 2022–2026  x     x     x     x     x     x
//   Beta, reads                               5     5     5     5     5     5
//     Publisher, left out of its rights       x     x     x     x     x     x
//
// Society has rights to 2022–2024, and Gateway has none. Former has ended, with rights to
// 2022–2023.
import calls { Seen }
import server/scenarios { TestClient }
import ../share/years { Year }
import ./account { signed_in }
import ./catalog { Contract, ContractId, Extent, PaidYears }
import ./contracts { ListedContract }
import ./coverage
import ./helpers { add_contract, add_journal }

pub data PayingCampus { librarian: TestClient, publisher: ContractId, society: ContractId }

pub fn with_rights(name: Str, last: Year) -> Contract {
  Contract { name, cost: 1_000, permanent: PaidYears { first: 2022, last } }
}

// Society is recorded first, so that the order of names isn't that of ids.
pub fn paying_campus() -> PayingCampus {
  librarian = signed_in("admin")
  alpha = add_journal(librarian, "Alpha", 2022, counts: [10, 20, 30, 40, 50, 60])
  beta = add_journal(librarian, "Beta", 2022, counts: [5, 5, 5, 5, 5, 5])
  society = librarian.send(Server.contracts.add(with_rights("Society", 2024)))
  whole = Extent { first_year: 2022 }
  publisher = add_contract(librarian, with_rights("Publisher", 2026), whole, [alpha])
  librarian.send(Server.coverage.add(publisher, Int(beta), Extent { ..whole, has_rights: false }))
  _ = librarian.send(Server.contracts.add(Contract { name: "Gateway", cost: 300 }))
  former = Contract { ..with_rights("Former", 2023), has_ended: true }
  _ = librarian.send(Server.contracts.add(former))
  PayingCampus { librarian, publisher, society }
}

pub fn PayingCampus.delete_society(self) {
  @librarian.send(Server.contracts.delete(Seen.of(@librarian.send(Server.contracts.one(@society)))))
}

pub fn PayingCampus.contracts(self) -> List<ListedContract> {
  @librarian.send(Server.contracts.list())
}

// Society's and Publisher's last years of rights.
pub fn PayingCampus.last_years(self) -> (Int?, Int?) {
  listed = @contracts()
  (last_year_in(listed, @society), last_year_in(listed, @publisher))
}

fn last_year_in(listed: [ListedContract], id: ContractId) -> Int? {
  contract = (try listed.first_where(it => it.id == id)).contract
  (try contract.permanent).last
}
