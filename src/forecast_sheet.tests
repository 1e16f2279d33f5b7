import test_tabs
import server/scenarios { anonymous }
import ./campus { small_campus }
import ./main { play }

test "the spreadsheet that the planner links to has every year's outcome and contract"
    with scenarios, test_tabs {
  play(() => {
    campus = small_campus()
    tab = campus.librarian.open_tab("/")
    tab.click("Cancel Bundle")
    address = tab.attribute("Download every journal", "href") else ""
    expect campus.librarian.get(address).body.lines()[1..] == [
      "Acta,Botany,2021,2021,Not held today,,5",
      "Acta,Botany,2022,2023,Kept by a contract,Archive,30",
      "Acta,Botany,2024,2025,Kept by permanent rights,Bundle,120",
      "Acta,Botany,2026,2027,Lost,Bundle,480",
      "Acta,Botany,New issues,,Lost,Bundle,",
      "Annals,History,2021,2023,Kept by a contract,Archive,7",
      "Zoology,Biology,2026,2027,Kept by a contract,Single,3000",
      "Zoology,Biology,New issues,,Kept by a contract,Single,",
    ]
    expect anonymous().get(address).status() == 401
  })
}
