// Who may see and do what. Queries and mutations ask these functions, and don't test the user
// themselves. `State.rules` and the claims make their own tests, so as to notice a mistake here.
import calls
import server/backend
import server/backend { Password, Request, Staff, User }
import server/members { Member, Members }
import server/private_rows
import ../share/square { Index }
import ./answer { Answer }
import ./balance { Entry }
import ./leadership { has_led }
import ./roles { Role }
import ./state { database, State }
import ./study { Study }
import ./tester { Tester }

// What a tester answered at one position. Only claims can call this.
pub spec fn saved_answer(db: State, study_id: Str, tester_id: Str, position: Index) -> Answer? {
  stored = try db.answers.row((study_id, tester_id, position))
  stored.read(private_rows.read_as(tester_id))
}

// ## Leads

pub fn may_lead(user: User) -> Bool { user.role >= Role.lead.rank() }

pub fn check_may_lead(user: User) {
  if not may_lead(user) {
    fail calls.forbidden("That's only for study leads. An admin can make you one.")
  }
}

fn leads(user: User, study: Study) -> Bool { may_lead(user) and study.lead_id == user.id }

// A study, in the hands of its lead. Only this module can make one.
pub check LedStudy { pub readonly id: Text, pub readonly study: Study }

pub fn led_study(db: State, user: User, id: Str) -> LedStudy {
  claim if succeeds { result.id == id and db.studies.get(id)?.lead_id == user.id }

  check_may_lead(user)
  if db.studies.get(id) is some(study) and leads(user, study) { return LedStudy { id, study } }

  fail calls.not_found("That isn't one of the studies that you lead.")
}

// The newest is first.
pub fn led_study_ids(db: State, user: User) -> List<Text> {
  if not may_lead(user) { return [] }
  db.studies.all_with_key(it => it.lead, user.id).reversed().keys()
}

// Everyone who has joined, including those who withdrew.
pub fn entries(db: State, led: LedStudy) -> List<Entry> { db.entries_of(led.id) }

// Once a tester has withdrawn, the lead can't read their answers.
pub fn answer_for_lead(db: State, led: LedStudy, tester_id: Str, position: Int) -> Answer? {
  claim if db.testers.get((led.id, tester_id))?.is_withdrawn == true { result is none }

  author = try db.testers.get((led.id, tester_id))
  if author.is_withdrawn { return none }
  stored = try db.answers.get((led.id, tester_id, position))
  copy stored.read(private_rows.read_as(tester_id))
}

pub fn tester_to_withdraw(db: State, led: LedStudy, tester_id: Str) -> Tester {
  found =
    db.testers.get((led.id, tester_id)) else fail calls.not_found("They aren't in this study.")
  if found.finish_place is not none {
    fail calls.forbidden("They've finished, so only they can withdraw.")
  }

  found
}

// ## Accounts

pub fn is_admin(user: User) -> Bool { user.role >= Role.admin.rank() }

fn check_is_admin(user: User) {
  if not is_admin(user) { fail calls.forbidden("Your role doesn't allow that.") }
}

pub fn check_may_manage_accounts(staff: Staff) { check_is_admin(User.of_staff(staff)) }

// Stet refuses a change to one's own role or standing, so the page doesn't offer it.
pub fn may_change_account(staff: Staff, id: Str) -> Bool { id != staff.id }

pub fn invitable_roles(staff: Staff) -> List<Role> {
  if is_admin(User.of_staff(staff)) { Role.all } else { [:tester] }
}

pub fn check_may_invite(staff: Staff, role: Role) {
  if role is not :tester { check_may_manage_accounts(staff) }
}

// ## Handovers

// Someone who has only been invited has no password, so can't sign in yet.
fn can_run_a_study(member: Member?) -> Bool {
  member is some(found)
    and found.role >= Role.lead.rank()
    and not found.disabled
    and not found.invited
}

fn is_stranded(accounts: Members, study: Study) -> Bool {
  study.status is not :draft and not can_run_a_study(accounts.get(study.lead_id))
}

// Each comes with its id, and the newest is first.
pub fn stranded_studies(db: State, accounts: Members, user: User) -> List<(Text, Study)> {
  check_is_admin(user)
  db.studies.all().reversed().to_list().filter(((_, study)) => is_stranded(accounts, study))
}

// The refusal doesn't tell an admin whether it's a draft, or there's no such study.
pub fn stranded_study(db: State, accounts: Members, user: User, id: Str) -> Study {
  check_is_admin(user)
  if db.studies.get(id) is some(study) and is_stranded(accounts, study) { return study }

  fail calls.forbidden("That study isn't stranded. Its lead can run it, so they keep it.")
}

pub fn successors(db: State, accounts: Members, study_id: Str) -> List<Member> {
  accounts.list().items.filter(it => can_run_a_study(it) and not db.testers.has((study_id, it.id)))
}

pub fn check_may_succeed(db: State, accounts: Members, study_id: Str, successor_id: Str) {
  if not can_run_a_study(accounts.get(successor_id)) {
    fail calls.invalid("A study can only go to a lead or an admin who can sign in.")
  }

  if db.testers.has((study_id, successor_id)) {
    fail calls.invalid("They joined this study as a tester, so they can't lead it.")
  }
}

// ## Testers

// A study, and the user's own part in it if they've joined. Only this module can make one.
pub check Visit {
  pub readonly study_id: Text,
  pub readonly study: Study,
  pub readonly user_id: Text,
  pub readonly tester: Tester?,
}

// A study's id can't be guessed, so an unlisted one is only for those who were given its link.
pub fn visit(db: State, user: User, study_id: Str) -> Visit {
  if db.studies.get(study_id) is some(study)
      and (study.status is not :draft or leads(user, study)) {
    return Visit { study_id, study, user_id: user.id, tester: db.testers.get((study_id, user.id)) }
  }

  fail calls.not_found("There's no study at this link. It may not have opened yet.")
}

pub fn Visit.is_by_lead(self) -> Bool { @study.lead_id == @user_id }

pub fn Visit.is_by_former_lead(self) -> Bool { @study.former_lead_ids.has(@user_id) }

pub fn Visit.own_part(self) -> Tester {
  @tester else fail calls.forbidden("You haven't joined this study.")
}

pub fn own_answer(db: State, visiting: Visit, position: Int) -> Answer? {
  stored = try db.answers.get((visiting.study_id, visiting.user_id, position))
  copy stored.read(private_rows.read_as(visiting.user_id))
}

// The user is there in person, and hasn't just left a device signed in. Only this module can make
// one.
pub type PasswordGiven {}

// Stet slows down repeated guesses.
pub fn confirm_password(request: Request, user: User, password: Password) -> PasswordGiven {
  backend.confirm_password(request, user, password, database)
  PasswordGiven {}
}

// The user is offered the studies that they've joined, and the listed ones that they could.
pub spec fn is_offered(db: State, user: User, study_id: Str) -> Bool {
  saved = db.studies.row(study_id) else return false
  if db.testers.row((study_id, user.id)) is not none { return true }
  saved.plan.is_listed and saved.status is :open and not has_led(db, study_id, user.id)
}

// The newest is first.
pub fn offered_study_ids(db: State, user: User) -> List<Text> {
  claim every id: Text { result.has(id) == is_offered(db, user, id) }

  var ids = List<Text>()
  for row in db.studies.all().reversed() {
    study = row.value()
    is_recruiting =
      study.status is :open and study.plan.is_listed and not study.was_ever_led_by(user.id)
    if is_recruiting or db.testers.has((row.key(), user.id)) { ids.push(row.key()) }
  }

  ids
}
