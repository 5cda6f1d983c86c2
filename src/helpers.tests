// The steps that scenes share. A helper that only one file needs stays in that file.
//
// `Server.FILE.NAME(…)` makes the call that the page would. A client's `send` sends it and returns
// the result, or fails as it would on the page. `post_call` returns the whole reply.
import calls { Edit, ExportCall, Seen }
import random { Rng }
import test_tabs { BrowserTab, css }
import server/scenarios {
  Checkpoint, Reply, TestClient, anonymous, as_user, becomes_true, checkpoint, last_as_reply,
  move_clock, wait,
}
import ../share/inputs { Evidence, Note }
import ../share/roles { Role }
import ../share/timing { Days }
import ./account
import ./allowances { Balance }
import ./blocks
import ./closing { Situation }
import ./comebacks
import ./detail { Detail }
import ./keys
import ./own_allowances
import ./people
import ./policy { Settings }
import ./proposals
import ./repairs { Report }
import ./reset
import ./seconding
import ./test_names { TestName }

// ## People

// The settings in `play` add a lead, who is `signed_in("admin")`.
pub fn signed_in(name: Str) -> TestClient {
  signing_in = Server.account.sign_in("{name}@example.com", "a-password")
  as_user(name).with_login(anonymous().post_call(signing_in))
}

pub fn joined(name: Str) -> TestClient {
  since = checkpoint()
  _ = post_join(name, none)
  as_user(name).with_login(post_join(name, mailed_code(name, since)))
}

pub fn post_join(name: Str, code: Text?) -> Reply {
  anonymous().post_call(Server.account.join(name, "{name}@example.com", "a-password", code))
}

// Invites someone, and returns the code in their link.
pub fn invitation(sender: TestClient, name: Str, role: Role = :maintainer) -> Text {
  since = checkpoint()
  sender.send(Server.people.invite(name, "{name}@example.com", role))
  mailed_code(name, since)
}

// Returns someone whom the lead has invited, and their account's id.
pub fn invited(name: Str, role: Role = :contributor) -> (TestClient, Text) {
  admin = signed_in("admin")
  anonymous().send(Server.reset.set_password(invitation(admin, name, role: role), "a-password"))
  (signed_in(name), id_of(admin, name))
}

pub fn maintainer(name: Str) -> TestClient { invited(name, :maintainer).0 }

pub fn id_of(staff: TestClient, name: Str) -> Text {
  everyone = staff.send(Server.people.list())
  copy (everyone.first_where(it => it.email == "{name}@example.com") else panic("not listed")).id
}

pub fn join_by_form(tab: BrowserTab, name: Str) {
  tab.click("Create an account")
  tab.type("Email", "{name}@example.com")
  tab.type("Name", name)
  tab.type("Password", "a-password")
  since = checkpoint()
  tab.click("Join")
  tab.type("Code", mailed_code(name, since))
  tab.click("Join")
}

pub fn sign_in_by_form(tab: BrowserTab, name: Str, password: Str) {
  tab.type("Email", "{name}@example.com")
  tab.type("Password", password)
  tab.click("Sign in")
}

// ## Time and mail

// Only the date moves. An open tab keeps asking the server for news, and days of that are more
// requests than the simulator allows.
pub fn skip_days(count: Int) { move_clock(timing.day * count) }

// Returns the code in the newest mail to them, which starts with that or with a link that ends in
// it.
pub fn mailed_code(name: Str, since: Checkpoint) -> Text {
  to_them: Text = "MAIL {name.lower_ascii()}@example.com"
  expect becomes_true(20s, () => not since.outgoing_calls(to_them).is_empty())
  line = copy last_as_reply(since.outgoing_calls(to_them)).body.lines()[0]
  Text(line.cut('#').1 else line)
}

// The first line of each mail that someone has had, once the queue has had time to empty.
pub fn news_for(name: Str, since: Checkpoint) -> List<Text> {
  wait(20s)
  mails = since.outgoing_calls("MAIL {name}@example.com")
  mails.map(it => Text(last_as_reply([it]).body.lines()[0])).sorted()
}

// ## Proposals

pub fn proposed(
  proposer: TestClient,
  test_name: TestName = "test_retry",
  evidence: Evidence = Evidence { summary: "Times out." },
) -> Int {
  proposer.send(Server.proposals.propose(test_name, evidence))
}

pub fn propose_by_form(tab: BrowserTab, test_name: Str) {
  tab.type("Test", test_name)
  tab.type("What goes wrong", "Times out.")
  tab.click("Propose")
}

pub fn shown_to(reader: TestClient, number: Int = 1) -> Detail {
  reader.send(Server.detail.one(number))
}

// The call that edits a proposal's evidence, going by what the caller's page shows now.
pub fn rewording(proposer: TestClient, summary: Note, number: Int = 1) -> ExportCall<Evidence> {
  evidence = Evidence { summary, link: "https://ci.example/7", output: "Timed out." }
  Server.proposals.edit_evidence(number, Edit.of(shown_to(proposer, number).evidence, evidence))
}

pub fn second_by(seconder: TestClient, number: Int = 1) {
  seconder.send(Server.seconding.second(number))
}

// ## Blocks and repairs

const usual_promise: Note = "I'll fake the clock."

// The call that blocks a proposal for someone who hasn't yet.
pub fn first_pledge(days: Days, number: Int = 1) -> ExportCall<()> {
  Server.blocks.pledge(number, Seen.of(none), days, usual_promise)
}

pub fn block(owner: TestClient, days: Days, number: Int = 1, promise: Note = usual_promise) {
  seen = Seen.of(shown_to(owner, number).held_until)
  owner.send(Server.blocks.pledge(number, seen, days, promise))
}

pub fn days_left(owner: TestClient) -> Int { shown_to(owner).days_left }

// Reports a repair, and returns it as a page would now show it.
pub fn reported(owner: TestClient, number: Int = 1) -> Seen<Report> {
  owner.send(Server.repairs.report(number, "The clock is faked.", none))
  own = shown_to(owner, number).repairs.first_where(it => it.is_mine)
  Seen.of(own?.report else panic("it has just been reported"))
}

// ## Closing a proposal, and switching its test back on

fn as_seen_by(reader: TestClient, number: Int) -> Seen<Situation> {
  Seen.of(shown_to(reader, number).situation)
}

// Each of these makes the call that someone's page would send, going by what it shows now.
pub fn switching_off(lead: TestClient, number: Int = 1) -> ExportCall<()> {
  Server.closing.switch_off(as_seen_by(lead, number), none)
}

pub fn withdrawing(proposer: TestClient, number: Int = 1) -> ExportCall<()> {
  Server.closing.withdraw(as_seen_by(proposer, number), "It was my machine.")
}

pub fn declining(lead: TestClient, number: Int = 1) -> ExportCall<()> {
  Server.closing.decline(as_seen_by(lead, number), "It's finding a real bug.")
}

pub fn switching_on(lead: TestClient, number: Int = 1) -> ExportCall<()> {
  Server.comebacks.switch_on(as_seen_by(lead, number), "It passes now.")
}

// Proposes a test, and has the lead switch it off eight days later.
pub fn switched_off(proposer: TestClient, test_name: TestName = "test_a") -> Int {
  number = proposed(proposer, test_name)
  skip_days(8)
  lead = signed_in("admin")
  lead.send(switching_off(lead, number: number))
  number
}

// ## The tests that are off

pub fn list_for(reader: TestClient) -> Text {
  reply = reader.get("/off.txt")
  expect reply.status() == 200
  reply.body
}

pub fn off_rows(tab: BrowserTab) -> List<Text> {
  tab.texts(css("tbody :is(td, th)")).chunks(4).map(row => row.join(" | "))
}

pub fn script_with(secret: Str) -> TestClient {
  anonymous().with_header("authorization", "Bearer {secret}")
}

// Makes a key, and returns a client that has nothing else.
pub fn script_of(owner: TestClient) -> TestClient {
  script_with(owner.send(Server.keys.make("CI")))
}

// ## Settings and own allowances

// The call that changes the settings from those that a server starts with.
pub fn setting(notice_days: Days = 7, allowance: Days = 21) -> ExportCall<Settings> {
  initial = Settings { notice_days: 7, allowance: 21 }
  Server.policy.update(Edit.of(initial, Settings { notice_days, allowance }))
}

fn balance_of(reader: TestClient, name: Str) -> Balance {
  listed = reader.send(Server.allowances.this_quarter()).maintainers
  copy (listed.first_where(it => it.name == name) else panic("not listed"))
}

// These two calls go by what the caller's page shows now.
pub fn giving(lead: TestClient, name: Str, days: Days) -> ExportCall<()> {
  Server.own_allowances.give(Seen.of(balance_of(lead, name).grant), days)
}

pub fn removing(lead: TestClient, name: Str) -> ExportCall<()> {
  Server.own_allowances.remove(Seen.of(balance_of(lead, name).grant))
}

// As in "10 of 40, own".
pub fn standing(reader: TestClient, name: Str) -> Text {
  balance = balance_of(reader, name)
  "{balance.left} of {balance.allowance}{if balance.grant.days is none { "" } else { ", own" }}"
}

// ## Random steps

pub fn pick<T: Copy>(edit rng: Rng, choices: [T]) -> T {
  rng.choice(choices) else panic("no choices")
}
