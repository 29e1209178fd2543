// What a tester does, and what they're sent.
import calls
import test_tabs { BrowserTab, css }
import server/scenarios { TestClient, wait }
import ../../share/square
import ../sessions { Feedback }
import ./accounts { joined, usual_password }

pub const fair = Feedback { sharpness: 4, comfort: 4 }

// Has someone create an account and join the study.
pub fn enrolled(name: Str, id: Str) -> TestClient {
  client = joined(name)
  client.send(Server.sessions.join(id))
  client
}

pub fn order_of(client: TestClient, id: Str) -> Text {
  client.send(Server.sessions.one(id)).trials.map(it => square.letter(it.prototype)).join("")
}

// Answers the tester's next trials. Each pair is a sharpness and a comfort.
pub fn rate(client: TestClient, id: Str, ratings: [(Int, Int)]) {
  done = saved_ratings(client, id).size
  for i, (sharpness, comfort) in ratings {
    client.send(Server.sessions.submit(id, done + i, Feedback { sharpness, comfort }))
  }
}

pub fn saved_ratings(client: TestClient, id: Str) -> List<(Int, Int)> {
  answers = client.send(Server.sessions.one(id)).trials.filter_map(it => it.feedback)
  answers.map(it => (Int(it.sharpness), Int(it.comfort)))
}

// The call with which a tester withdraws, giving the right password.
pub fn withdrawal(id: Str) -> calls.ExportCall<()> { Server.sessions.withdraw(id, usual_password) }

pub fn withdraw(client: TestClient, id: Str) { client.send(withdrawal(id)) }

// ## Through the page

pub fn choose(tab: BrowserTab, sharpness: Int, comfort: Int) {
  tab.click("Sharpness {sharpness}")
  tab.click("Comfort {comfort}")
}

pub fn confirm_withdrawal(tab: BrowserTab, password: Str = usual_password) {
  tab.type("Your password", password)
  tab.click("Withdraw")
}

// Zoe has saved an answer for her first trial, and filled in the second's form without sending it.
pub fn tablet_in_use(zoe: TestClient, id: Str) -> BrowserTab {
  zoe.send(Server.sessions.submit(id, 0, Feedback { sharpness: 6, comfort: 2, comment: "Glare" }))
  tablet = zoe.open_tab("/take-part/{id}")
  choose(tablet, 5, 3)
  tablet.type(css("textarea"), "Dizzy")
  wait(2s)
  tablet
}
