import test_tabs
import server/scenarios { anonymous }
import ./campus { small_campus }
import ./journals
import ./main { play }
import ./rented_campus { rented_campus }

test "the spreadsheet that the planner links to has every year's outcome and contract"
    with scenarios, test_tabs {
  play(() => {
    campus = small_campus()
    tab = campus.librarian.open_tab("/")
    tab.click("Cancel Bundle")
    address = tab.attribute("Download every journal", "href") else ""
    expect campus.librarian.get(address).body.lines()[1..] == [
      "Acta,Botany,2021,2021,Not held today,,5",
      "Acta,Botany,2022,2023,Kept by a contract,Archive,30",
      "Acta,Botany,2024,2025,Kept by permanent rights,Bundle,120",
      "Acta,Botany,2026,2027,Lost,Bundle,480",
      "Acta,Botany,New issues,,Lost,Bundle,",
      "Annals,History,2021,2023,Kept by a contract,Archive,7",
      "Zoology,Biology,2026,2027,Kept by a contract,Single,3000",
      "Zoology,Biology,New issues,,Kept by a contract,Single,",
    ]
    expect anonymous().get(address).status() == 401
  })
}

test "a later year's spreadsheet names it and calls its reads estimates" with scenarios {
  play(() => {
    campus = rented_campus()
    campus.add_beta(none)
    recorded = campus.librarian.get("/journals.csv").body
    reply =
      campus.librarian.get("/forecast.csv?cancel={campus.publisher}-{campus.gateway}&year=2030")
    expect reply.body.lines() == [
      "Title,Subject,From,To,Outcome,Contract,Estimated reads a year in 2030",
      "Alpha,,2022,2026,Kept by permanent rights,Publisher,30",
      "Alpha,,2027,2030,Lost,Publisher,180",
      "Alpha,,New issues,,Lost,Publisher,",
      "Beta,,2024,2028,Lost,Gateway,0",
      "Beta,,2029,2030,Not held in 2030,,0",
      "Beta,,New issues,,Not held in 2030,,",
      "Old,,2020,2024,Kept by a contract,Archive,40",
    ]
    expect reply.header("content-disposition").contains("what-survives-2030.csv")

    expect recorded.lines()[1] == "Alpha,,2022,,60,50,40,30,20,10,,"
    expect campus.librarian.get("/journals.csv").body == recorded
    expect campus.librarian.send(Server.journals.one(campus.alpha)).reads
        .map(it => "{it.year}:{it.count else -1}")
        .join(" ")
      == "2022:10 2023:20 2024:30 2025:40 2026:50 2027:60"
  })
}

test "a spreadsheet is sent for this year and the next ten, and any other is refused in words"
    with scenarios {
  play(() => {
    librarian = rented_campus().librarian
    expect librarian.get("/forecast.csv?year=2027").body == librarian.get("/forecast.csv").body
    expect librarian.get("/forecast.csv?year=2037").body.contains("Alpha,,2022,2037,")
    for year in ["2026", "2038", "2030.5", "soon", "-9223372036854775808", "9".repeat(30)] {
      reply = librarian.get("/forecast.csv?year={year}")
      expect reply.status() == 400 and reply.body.contains("Choose one from 2027 to 2037.")
    }
  })
}
