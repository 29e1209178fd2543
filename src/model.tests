// Runs generated steps on the real server and on a plain model of one study, and compares all that
// people are sent. The model is written from SPEC.md, README.md and NOTES.md, and calls none of the
// app's code but Student's t.
import calls { CallError, Seen }
import server/scenarios { TestClient, kill, start, wait }
import ../share/scale { Measure, Rating, Scores }
import ./closings { Finding }
import ./helpers/accounts { invited, joined }
import ./helpers/leads {
  downloaded_answers, opened, plan_of_four, replace_lead, row_of, send_away, set_open,
}
import ./helpers/plain_method { expect_plain_method_agrees, Mark }
import ./helpers/testers { order_of, saved_ratings, withdraw }
import ./main { play }
import ./progress { Standing }
import ./results { Scope }
import ./sessions { Feedback }

const orders: List<Text> = ["ABDC", "BCAD", "CDBA", "DACB"]
const goal = 2

// ## The model

data Volunteer { name: Text, order: Int, ratings: List<(Int, Int)> = [], has_left: Bool = false }

// A lead's notes of the results at a closing. `findings` is what the server then sent.
data Note { counted: List<Text>, is_provisional: Bool, findings: List<Finding> }

// `finishers` has their names, as they came in.
data Model {
  people: List<Volunteer> = [],
  finishers: List<Text> = [],
  is_open: Bool = true,
  notes: List<Note> = [],
}

fn Model.add(edit self, name: Str) {
  used = [0, 1, 2, 3].map(order => @people.count(it => it.order == order and not it.has_left))
  order = used.find_where(count => count == used.min()) else panic("there are four orders")
  @people.push(Volunteer { name, order })
}

fn Model.queue(self, order: Int) -> List<Text> {
  @finishers.filter(
    name => @people.any(it => it.name == name and it.order == order and not it.has_left)
  )
}

fn Model.finished(self) -> List<Int> { [0, 1, 2, 3].map(order => Int(@queue(order).size)) }

fn Model.standing(self, person: Volunteer) -> Standing {
  if person.has_left { return :withdrawn }
  place = @queue(person.order).find(person.name) else return :testing
  if @finished().all(count => count > place) { :counted } else { :waiting }
}

// A `letter` or a `position` that's none stands for all of them.
fn Model.ratings(self, scope: Scope, letter: u8?, position: Int?) -> List<(Int, Int)> {
  var found = List<(Int, Int)>()
  for person in @people {
    if person.has_left or (scope is :balanced and @standing(person) is not :counted) { continue }
    for at, pair in person.ratings {
      if (letter is none or letter == orders[person.order][at])
          and (position is none or position == at) {
        found.push(pair)
      }
    }
  }

  found.sorted()
}

fn Model.marks(self, measure: Measure) -> List<Mark> {
  var marks = List<Mark>()
  for tester, person in @people {
    if @standing(person) is not :counted { continue }
    for position, (sharpness, comfort) in person.ratings {
      prototype = Int(orders[person.order][position] - 'A')
      score = if measure is :sharpness { sharpness } else { comfort }
      marks.push(Mark { tester, position, prototype, score })
    }
  }

  marks
}

// ## Taking a step in both

// `who` picks one of those who have joined.
type Step =
  | join
  | answer(who: u8, sharpness: Rating, comfort: Rating)
  | answer_at(who: u8, position: u8)
  | finish(who: u8)
  | leave(who: u8)
  | send_away(who: u8)
  | set_open(Bool)
  | hand_over
  | crash

type Steps = List<Step> where it.size <= 20

data Run {
  lead: TestClient,
  lead_name: Text = "lena",
  former_leads: List<TestClient> = [],
  id: Text,
  clients: List<TestClient> = [],
  accounts: Int = 0,
  model: Model = Model {},
}

// Any failure but a plain refusal fails the test.
fn is_accepted(send: fn() fails CallError) -> Bool {
  send() catch refusal {
    expect refusal.kind is :invalid | :forbidden
    return false
  }

  true
}

fn Run.join(edit self) {
  @accounts += 1
  name = "tester{@accounts}"
  client = joined(name)
  expect is_accepted(() => client.send(Server.sessions.join(@id))) == @model.is_open
  if not @model.is_open { return }
  @clients.push(client)
  @model.add(name)
}

fn Run.answer(edit self, who: Int, position: Int, sharpness: Int, comfort: Int) {
  person = copy @model.people[who]
  is_due =
    @model.is_open and not person.has_left and position == person.ratings.size and position < 4
  answering = Server.sessions.submit(@id, position, Feedback { sharpness, comfort })
  expect is_accepted(() => @clients[who].send(answering)) == is_due
  if not is_due { return }
  @model.people[who].ratings.push((sharpness, comfort))
  if position == 3 { @model.finishers.push(person.name) }
}

fn Run.finish(edit self, who: Int) {
  for position in @model.people[who].ratings.size..4 {
    @answer(who, position, (who + position) % 7 + 1, (3 * who + 5 * position) % 7 + 1)
  }
}

fn Run.leave(edit self, who: Int) {
  withdraw(@clients[who], @id)
  @model.people[who].has_left = true
}

fn Run.send_away(edit self, who: Int) {
  person = copy @model.people[who]
  user_id = copy row_of(@lead, @id, person.name).user_id
  withdrawing = Server.progress.withdraw_tester(@id, user_id, Seen.of(Int(person.ratings.size)))
  is_allowed = @model.is_open and person.ratings.size < 4
  expect is_accepted(() => @lead.send(withdrawing)) == is_allowed
  if is_allowed { @model.people[who].has_left = true }
}

fn Run.set_open(edit self, is_open: Bool) {
  if @model.is_open and not is_open { @take_notes() }
  set_open(@lead, @id, is_open)
  @model.is_open = is_open
}

fn Run.take_notes(edit self) {
  @compare_verdicts()
  counted = @model.people.filter(it => @model.standing(it) is :counted).map(it => it.name)
  judged = @lead.send(Server.results.of_study(@id, :balanced)).head_to_head
  findings = (judged?.by_measure else []).map(((measure, given)) => {
    Finding { measure, headline: given.headline, margin: given.margin }
  })

  @model.notes.push(Note { counted, is_provisional: judged?.is_provisional == true, findings })
}

// The model stays as it is, since only the lead changes.
fn Run.hand_over(edit self) {
  name = "lead{@former_leads.size}"
  (successor, successor_id) = invited(name, :lead)
  replace_lead(@id, @lead_name, successor_id)
  @former_leads.push(replace(edit @lead, successor))
  @lead_name = name
}

fn Run.apply(edit self, step: Step) {
  size = Int(@clients.size)
  match step {
    :join => @join()
    :answer(who, sharpness, comfort) => {
      done = @model.people[who % size].ratings.size
      @answer(who % size, done, sharpness, comfort)
    }
    :answer_at(who, position) => @answer(who % size, position % 5, 1, 7)
    :finish(who) => @finish(who % size)
    :leave(who) => @leave(who % size)
    :send_away(who) => @send_away(who % size)
    :set_open(is_open) => @set_open(is_open)
    :hand_over => @hand_over()
    :crash => {
      kill()
      start([])
    }
  }
}

// ## Comparing them

fn Run.compare_progress(self) {
  so_far = @lead.send(Server.progress.of_study(@id))
  expect so_far.testers.map(it => "{it.name} {it.order} {it.answered} {it.standing.name}").sorted()
    == @model.people
      .map(it => "{it.name} {it.order} {it.ratings.size} {@model.standing(it).name}")
      .sorted()

  finished = @model.finished()
  target = max(goal, finished.max() else 0)
  expect so_far.orders.map(it => (it.finished, it.needed)) == finished.map(it => (it, target - it))
  expect so_far.rounds == finished.min()
}

fn pairs(scores: Scores) -> List<(Int, Int)> {
  List
    .filled_by(scores.sharpness.size, i => (Int(scores.sharpness[i]), Int(scores.comfort[i])))
    .sorted()
}

fn Run.compare_results(self, scope: Scope) {
  found = @lead.send(Server.results.of_study(@id, scope))
  expect found.tester_count == @model.ratings(scope, none, 0).size
  expect found.withdrawn_count
    == @model.people.count(it => it.has_left and not it.ratings.is_empty())
  for position in 0..4 {
    expect pairs(found.by_position[position]) == @model.ratings(scope, none, position)
  }

  for i, letter in "ABCD".bytes {
    about = found.by_prototype[i]
    expect pairs(about.overall) == @model.ratings(scope, letter, none)
    for position in 0..4 {
      expect pairs(about.by_position[position]) == @model.ratings(scope, letter, position)
    }
  }
}

fn Run.compare_verdicts(self) {
  expect @lead.send(Server.results.of_study(@id, :everyone)).head_to_head is none
  found = @lead.send(Server.results.of_study(@id, :balanced)).head_to_head
  expect (found is none) == @model.finished().has(0)
  judged = found else return
  expect judged.is_provisional == @model.finished().any(count => count < goal)
  expect judged.by_measure.map(it => it.0) == [:sharpness, :comfort]
  for (measure, given) in judged.by_measure {
    expect_plain_method_agrees(given, @model.marks(measure), 4, 1.0)
  }
}

fn Run.compare_closings(self) {
  lines = @lead.send(Server.closings.of_study(@id))
  expect lines.size == min(@model.notes.size, 10)
  for i, line in lines {
    expect line.number == @model.notes.size - i
    note = @model.notes[line.number - 1]
    expect line.goal == goal and line.tester_count == note.counted.size
    expect line.is_provisional == note.is_provisional
    if note.findings.is_empty() {
      expect line.outcome is :no_verdict
    } else if @model.people.any(it => it.has_left and note.counted.has(it.name)) {
      expect line.outcome is :withheld
    } else {
      expect line.outcome == :found(note.findings)
    }
  }
}

fn Run.compare_answers_file(self) {
  var expected = List<Text>()
  for person in @model.people {
    if person.has_left { continue }
    is_counted = @model.standing(person) is :counted
    for at, (sharpness, comfort) in person.ratings {
      letter = orders[person.order][at..at + 1]
      expected.push("{person.name} {at + 1} {letter} {sharpness} {comfort} {is_counted}")
    }
  }

  written = downloaded_answers(@lead, @id).map(it => {
    "{it.name} {it.position} {it.letter} {it.sharpness} {it.comfort} {it.in_balanced_comparison}"
  })

  expect written.sorted() == expected.sorted()
}

fn Run.compare_all(self) {
  @compare_progress()
  for scope in Scope.all { @compare_results(scope) }
  @compare_verdicts()
  @compare_closings()
  @compare_answers_file()
  for who, person in @model.people {
    expect order_of(@clients[who], @id) == orders[person.order]
    expect saved_ratings(@clients[who], @id) == person.ratings
  }

  for former in @former_leads {
    expect former.send(Server.results.of_study(@id, :everyone)) fails e and e.kind is :not_found
    expect former.send(Server.sessions.join(@id)) fails e and e.kind is :forbidden
  }
}

test "the server agrees with a plain model of a study" (steps: Steps) with scenarios {
  set_time_limit(5m)
  play(() => {
    (lena, id) = opened(plan_of_four())
    var run = Run { lead: lena, id }
    for _ in 0..6 { run.join() }
    for step in steps {
      run.apply(step)
      run.compare_progress()
      wait(1s)  // so that the lead and the admin stay within an account's limit
    }

    run.compare_all()

    // Random steps seldom fill a round, so now everyone finishes, starting with the last to join.
    run.apply(:set_open(true))
    for _ in 0..2 { run.join() }
    for who in reverse 0..run.clients.size {
      run.finish(who)
      for is_open in [false, true] { run.set_open(is_open) }
      wait(1s)
    }

    run.compare_all()

    // Some of those closings counted this tester, and some didn't.
    run.leave(steps.size % run.clients.size)
    run.compare_closings()
  })
}
