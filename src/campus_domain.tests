import server/scenarios { anonymous }
import ./account
import ./main { play_with }
import ./people { invited }

test "with JOIN_DOMAIN set, an outsider needs an invitation" with scenarios {
  play_with(["JOIN_DOMAIN=Uni.edu"], () => {
    anonymous().send(Server.account.join("Ann", "ann@uni.edu", "a-password", none))
    expect anonymous().send(Server.account.join("Bo", "bo@example.com", "a-password", none)) fails e
      and e.message == "Use your uni.edu address, or ask a librarian to invite you."
    expect invited("bo").0.send(Server.account.my_name()) == "bo"
  })
}
