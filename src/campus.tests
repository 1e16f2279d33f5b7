// A library that's small enough to work out by hand. Scenes begin in 2027.
//
//                                          2021  2022  2023  2024  2025  2026  2027
//   Acta (Botany), reads                      5    10    20    40    80   160   320
//     Bundle, $9,000, rights to 2024–2025           x     x     x     x     x     x
//     Archive, $1,000                               x     x
//   Annals (History), reads                   1     2     4     (ceased)
//     Archive                                 x     x     x
//     Old deal, ended, rights to 2021         x     x     x
//   Zoology (Biology), reads                                            1,000 2,000
//     Single, $500                                                          x     x
import calls { Edit }
import server/scenarios { TestClient }
import ./account { joined, signed_in }
import ./catalog { Contract, ContractId, Extent, JournalId, PaidYears }
import ./coverage
import ./helpers { add_contract, add_journal, propose }
import ./target

pub data Campus {
  librarian: TestClient,
  bundle: ContractId,
  archive: ContractId,
  single: ContractId,
  acta: JournalId,
}

// The savings target is $9,500.
pub fn small_campus() -> Campus {
  librarian = signed_in("admin")
  acta =
    add_journal(librarian, "Acta", 2021, subject: "Botany", counts: [5, 10, 20, 40, 80, 160, 320])
  annals =
    add_journal(librarian, "Annals", 2021, last_year: 2023, subject: "History", counts: [1, 2, 4])
  zoology = add_journal(librarian, "Zoology", 2026, subject: "Biology", counts: [1_000, 2_000])

  bundle = add_contract(
    librarian,
    Contract { name: "Bundle", cost: 9_000, permanent: PaidYears { first: 2024, last: 2025 } },
    Extent { first_year: 2022 },
    [acta],
  )
  archive = add_contract(
    librarian,
    Contract { name: "Archive", cost: 1_000 },
    Extent { first_year: 2021, last_year: 2023 },
    [annals],
  )
  librarian.send(Server.coverage.add(archive, Int(acta), Extent {
    first_year: 2022,
    last_year: 2023,
  }))

  everything = Extent { first_year: 1900 }
  single = add_contract(librarian, Contract { name: "Single", cost: 500 }, everything, [zoology])
  paid = PaidYears { first: 2021, last: 2021 }
  old_deal = Contract { name: "Old deal", cost: 70_000, permanent: paid, has_ended: true }
  _ = add_contract(librarian, old_deal, everything, [annals])

  _ = librarian.send(Server.target.set(Edit.of(0, 9_500)))
  Campus { librarian, bundle, archive, single, acta }
}

// Uncounted began in 2020 and has no counts. The contract covers all of it.
pub fn Campus.add_uncounted(self, contract_id: ContractId) {
  id = add_journal(@librarian, "Uncounted", 2020)
  @librarian.send(Server.coverage.add(contract_id, Int(id), Extent { first_year: 2020 }))
}

// Returns Bo, who can see four proposals. Ann's draft would be the gentlest to save $9,000.
pub fn Campus.add_proposals(self) -> TestClient {
  (ann, bo) = (joined("ann"), joined("bo"))
  _ = propose(ann, "Secret", [@bundle], is_shared: false)
  _ = propose(ann, "Big two", [@bundle, @archive])
  _ = propose(ann, "Spare the archive", [@single, @bundle])
  _ = propose(bo, "Small", [@archive], is_shared: false)
  _ = propose(bo, "Everything", [@bundle, @archive, @single])
  bo
}
