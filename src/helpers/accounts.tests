// People, and the firms that they work at.
import calls { Seen }
import test_tabs { BrowserTab }
import server/scenarios {
  Checkpoint, Reply, TestClient, anonymous, as_user, becomes_true, checkpoint, last_as_reply,
}
import ../../share/joining { anyone_may_join }
import ../account
import ../admissions { Applicant }
import ../colleagues
import ../firms
import ../people
import ../reset
import ../roles { Role }
import ../rows { FirmDetails, Name }

// `Server.FILE.NAME(…)` makes the call that the page would. A client's `send` sends it and returns
// the result, or fails as it would on the page. `post_call` returns the whole reply.
pub fn joined(name: Str) -> TestClient {
  if not anyone_may_join { return invited(name).0 }
  since = checkpoint()
  _ = post_join(name, none)
  as_user(name).with_login(post_join(name, mailed_code(name, since)))
}

pub fn post_join(name: Str, code: Text?) -> Reply {
  anonymous().post_call(Server.account.join(name, "{name}@example.com", "a-password", code))
}

// Returns the code in the newest mail to them, which starts with that or with a link that ends in
// it.
pub fn mailed_code(name: Str, since: Checkpoint) -> Text {
  to_them: Text = "MAIL {name.lower_ascii()}@example.com"
  expect becomes_true(20s, () => not since.outgoing_calls(to_them).is_empty())
  line = copy last_as_reply(since.outgoing_calls(to_them)).body.lines()[0]
  Text(line.cut('#').1 else line)
}

// The settings in `play` add an admin, who is `signed_in("admin")`.
pub fn signed_in(name: Str) -> TestClient {
  signing_in = Server.account.sign_in("{name}@example.com", "a-password")
  as_user(name).with_login(anonymous().post_call(signing_in))
}

pub fn sign_in_by_form(tab: BrowserTab, name: Str, password: Str) {
  tab.type("Email", "{name}@example.com")
  tab.type("Password", password)
  tab.click("Sign in")
}

// Returns someone whom the admin has invited, and their account's id.
pub fn invited(name: Str, role: Role = :member) -> (TestClient, Text) {
  (admin, since) = (signed_in("admin"), checkpoint())
  admin.send(Server.people.invite(name, "{name}@example.com", role))
  anonymous().send(Server.reset.set_password(mailed_code(name, since), "a-password"))
  (signed_in(name), id_of(admin, name))
}

pub fn id_of(staff: TestClient, name: Str) -> Text {
  everyone = staff.send(Server.people.list())
  copy (everyone.first_where(it => it.email == "{name}@example.com") else panic("not listed")).id
}

// ## Firms

pub fn details_of(name: Name) -> FirmDetails {
  FirmDetails { name, town: "Leeds", phone: "0113 496" }
}

// The firm as the coordinator's list has it now.
pub fn applicant(name: Str) -> Seen<Applicant> {
  listed = signed_in("admin").send(Server.admissions.list())
  Seen.of((listed.first_where(it => it.firm.details.name == name) else panic("not listed")).firm)
}

// This also readmits a firm that's suspended.
pub fn admit_firm(firm: Str) {
  signed_in("admin").send(Server.admissions.admit(applicant(firm)))
}

pub fn suspend_firm(firm: Str) {
  signed_in("admin").send(Server.admissions.suspend(applicant(firm)))
}

// Returns the founder of a new firm that has been admitted.
pub fn founder(person: Str, firm: Name) -> TestClient {
  client = joined(person)
  client.send(Server.firms.register(details_of(firm)))
  admit_firm(firm)
  client
}

pub fn ask_to_join_firm(person: TestClient, firm: Str) {
  found = person.send(Server.firms.directory()).first_where(it => it.name == firm)
  person.send(Server.colleagues.ask_to_join((found else panic("not listed")).id))
}

pub fn id_of_colleague(member: TestClient, name: Str) -> Text {
  found = member.send(Server.colleagues.list()).first_where(it => it.name == name)
  copy (found else panic("not listed")).id
}

// Returns someone new whom `member` has let into their firm.
pub fn colleague(member: TestClient, name: Str) -> TestClient {
  newcomer = joined(name)
  ask_to_join_firm(newcomer, member.send(Server.firms.mine()).name)
  member.send(Server.colleagues.let_in(id_of_colleague(member, name)))
  newcomer
}
