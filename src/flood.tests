// One account can't fill the server, and the limit on it holds up nobody else.
import server/scenarios { wait }
import ./main { play }
import ./sessions { enrolled }
import ./studies { opened }

test "an account that repeats a withdrawal as fast as it can is refused" with scenarios {
  play(() => {
    (_, id) = opened()
    mallory = enrolled("mallory", id)
    statuses = List.filled_by(300, _ => mallory.post_call(Server.sessions.withdraw(id)).status())
    expect statuses.count(it => it == 200) < 100 and statuses.all(it => it is 200 | 429)

    wait(5s)
    mallory.send(Server.sessions.withdraw(id))
  })
}
