// One account can't fill the server, and the limit on it holds up nobody else.
import tasks
import test_tabs { css }
import server/scenarios { Reply, TestClient, checkpoint, wait }
import ./helpers/accounts { joined, signed_in }
import ./helpers/leads { opened, sample_plan }
import ./helpers/testers { enrolled, withdraw, withdrawal }
import ./main { play }
import ./people
import ./sessions { Feedback }
import ./studies

test "an account that repeats a withdrawal as fast as it can is refused" with scenarios {
  play(() => {
    (_, id) = opened()
    mallory = enrolled("mallory", id)
    statuses = List.filled_by(300, _ => mallory.post_call(withdrawal(id)).status())
    expect statuses.count(it => it == 200) < 100 and statuses.all(it => it is 200 | 429)

    wait(5s)
    withdraw(mallory, id)
  })
}

// Each of these is saved however often it's repeated.
type Write = withdraw | reopen | create | invite

fn send_write(client: TestClient, write: Write, own_id: Str, joined_id: Str) -> Reply {
  match write {
    :withdraw => client.post_call(withdrawal(joined_id))
    :reopen => client.post_call(Server.studies.set_open(own_id, true))
    :create => client.post_call(Server.studies.create(sample_plan()))
    :invite => client.post_call(Server.people.invite("di", "di@example.com", :tester))
  }
}

type Writes = List<Write> where 1 <= it.size <= 6

test "whatever one account writes, from however many devices, only its share is saved" (
  writes: Writes,
) with scenarios {
  set_time_limit(2m)
  play(() => {
    ((_, joined_id), ann) = (opened(), joined("ann"))
    devices = List.filled_by(3, _ => signed_in("admin"))
    own_id = devices[0].send(Server.studies.create(sample_plan()))
    devices[0].send(Server.sessions.join(joined_id))

    began = checkpoint().at
    statuses = List.filled_by(120, i => {
      send_write(devices[i % 3], writes[i % writes.size], own_id, joined_id).status()
    })

    // README.md gives the limit as 50 at once, and then 10 a second.
    share = 50 + (checkpoint().at - began).ceil_div(100)
    expect statuses.count(it => it == 200) <= share and statuses.all(it => it is 200 | 429)
    ann.send(Server.sessions.join(joined_id))
  })
}

test "a flood holds up neither 30 testers at one address, nor their lead's screen"
    with scenarios, test_tabs {
  set_time_limit(5m)
  play(() => {
    (lena, id) = opened(sample_plan(["A", "B", "C", "D", "E", "F", "G", "H"]))
    (mallory, testers) = (enrolled("mallory", id), List.filled_by(30, i => joined("tester{i}")))
    tab = lena.open_tab("/studies/{id}")
    _ = tasks.map_index(31, i => {
      if i == 30 {
        for _ in 0..1_000 {
          _ = mallory.post_call(withdrawal(id))
          wait(35ms)
        }
      } else {
        wait(150ms * i)
        expect testers[i].post_call(Server.sessions.join(id)).status() == 200
        for position in 0..8 {
          wait(5s)
          answering = Server.sessions.submit(id, position, Feedback { sharpness: 4, comfort: 4 })
          expect testers[i].post_call(answering).status() == 200
        }
      }
    })

    wait(2s)
    expect tab.texts(css(".stats dd")) == ["24", "The goal is 16", "30", "0", "1"]
    tab.click("Close study")
    expect tab.is_visible("Reopen study")
  })
}
