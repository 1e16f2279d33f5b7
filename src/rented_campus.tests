// A library with an embargo, for looking ahead by hand. Scenes begin in 2027.
//
//                                          2020  2021  2022  2023  2024  2025  2026  2027
//   Alpha, reads                                         10    20    30    40    50    60
//     Publisher, $1,000, rights to 2022–2026              x     x     x     x     x     x
//     Gateway, $300, embargo of 2                         x     x     x     x
//   Old, reads                               20    20    20    20    20     (ceased)
//     Archive, $1,000                         x     x     x     x     x
import calls { Edit }
import server/scenarios { TestClient }
import ./account { signed_in }
import ./catalog { Contract, ContractId, Extent, JournalId, Masthead, PaidYears }
import ./coverage
import ./helpers { add_contract, add_journal }
import ./journals
import ./target

pub data RentedCampus {
  librarian: TestClient,
  publisher: ContractId,
  gateway: ContractId,
  archive: ContractId,
  alpha: JournalId,
}

// The savings target is $1,000.
pub fn rented_campus() -> RentedCampus {
  librarian = signed_in("admin")
  alpha = add_journal(librarian, "Alpha", 2022, counts: [10, 20, 30, 40, 50, 60])
  ceased = add_journal(librarian, "Old", 2020, last_year: 2024, counts: [20, 20, 20, 20, 20])
  publisher = add_contract(
    librarian,
    Contract { name: "Publisher", cost: 1_000, permanent: PaidYears { first: 2022, last: 2026 } },
    Extent { first_year: 2022 },
    [alpha],
  )
  rented = Extent { first_year: 2022, has_rights: false, embargo: 2 }
  gateway = add_contract(librarian, Contract { name: "Gateway", cost: 300 }, rented, [alpha])
  whole = Extent { first_year: 2020 }
  archive = add_contract(librarian, Contract { name: "Archive", cost: 1_000 }, whole, [ceased])
  _ = librarian.send(Server.target.set(Edit.of(0, 1_000)))
  RentedCampus { librarian, publisher, gateway, archive, alpha }
}

// Beta began in 2024 and has no counts. Gateway covers it from then, with an embargo of 2.
pub fn RentedCampus.add_beta(self, last_year: Int?) {
  id = @librarian.send(Server.journals.add(Masthead { title: "Beta", first_year: 2024 }))
  extent = Extent { first_year: 2024, last_year, has_rights: false, embargo: 2 }
  @librarian.send(Server.coverage.add(@gateway, Int(id), extent))
}
