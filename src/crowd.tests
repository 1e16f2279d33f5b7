// Which proposals are in the comparison, when many people share them and some are disabled.
import calls { Edit, Seen }
import random
import server/scenarios { TestClient }
import ./account { signed_in }
import ./comparison
import ./main { play }
import ./people { invited }
import ./proposals { propose }
import ./state { Pitch }

with scenarios

// A plain model, in which a person is a number, and the proposals are in the order of creation.
data Made { id: Text, author: Int, is_shared: Bool }

fn expected_ids(made: [Made], disabled: Set<Int>, reader: Int) -> List<Text> {
  var ids = List<Text>(), places = 200
  for it in reverse made {
    if it.author == reader {
      ids.push(it.id)
    } else if it.is_shared and not disabled.has(it.author) and places > 0 {
      ids.push(it.id)
      places -= 1
    }
  }

  ids.sorted()
}

test "whatever a crowd does, each reader has their own proposals and the newest 200 of the rest" {
  set_time_limit(5m)
  play(() => {
    var chance = random.new(each(1, 2, 3))
    (admin, people) = (signed_in("admin"), List.filled_by(9, i => invited("person{i}")))
    var made = List<Made>(), disabled = Set<Int>(), clients = people.map(it => copy it.0)
    var turns = List.filled_by(9 * 28, i => i % 9)
    chance.shuffle(edit turns)
    for author in turns {
      is_shared = chance.below(12) > 0
      id = propose(clients[author], "Plan", [], is_shared: is_shared)
      made.push(Made { id, author, is_shared })
    }

    for step in 0..24 {
      place = chance.below(made.size)
      Made { id, author, is_shared } = copy made[place]
      if disabled.has(author) {
        admin.send(Server.people.set_disabled(people[author].1, false))
        disabled.swap_remove(author)
        clients[author] = signed_in("person{author}")
      } else {
        client = clients[author]
        saved = client.send(Server.proposals.one(id)).saved
        match chance.below(6) {
          0 => {
            admin.send(Server.people.set_disabled(people[author].1, true))
            disabled.add(author)
          }
          1 => {
            rewording = Edit.of(saved.pitch, Pitch { title: "Plan {step}" })
            _ = client.send(Server.proposals.reword(id, rewording))
          }
          2 => {
            client.send(Server.proposals.delete(Seen.of(saved)))
            _ = made.remove(place)
            made.push(Made { id: propose(client, "Another", []), author, is_shared: true })
          }
          else => {
            client.send(Server.proposals.set_shared(id, not is_shared))
            made[place].is_shared = not is_shared
          }
        }
      }

      expect_shown(admin, made, disabled, -1)
      reader = chance.below(9)
      if not disabled.has(reader) { expect_shown(clients[reader], made, disabled, reader) }
    }
  })
}

fn expect_shown(client: TestClient, made: [Made], disabled: Set<Int>, reader: Int) {
  overview = client.send(Server.comparison.overview())
  expect overview.proposals.map(it => copy it.summary.id).sorted()
    == expected_ids(made, disabled, reader)
}
