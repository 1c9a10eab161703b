// Accounts for scenes to use, and the forms that get someone signed in.
import test_tabs { BrowserTab }
import server/scenarios {
  Checkpoint, Reply, TestClient, anonymous, as_user, becomes_true, checkpoint, last_as_reply,
}
import ../account
import ../reset

// `Server.FILE.NAME(…)` makes the call that the page would. A client's `send` sends it and returns
// the result, or fails as it would on the page. `post_call` returns the whole reply.
pub fn joined(mailbox: Str, name: Str? = none) -> TestClient {
  since = checkpoint()
  _ = post_join(mailbox, none)
  as_user(mailbox).with_login(post_join(mailbox, mailed_code(mailbox, since), name: name))
}

pub fn post_join(mailbox: Str, code: Text?, name: Str? = none) -> Reply {
  joining = Server.account.join(name else mailbox, "{mailbox}@example.com", "a-password", code)
  anonymous().post_call(joining)
}

// Joins a person under each of these names.
pub fn called(names: [Text]) -> List<TestClient> {
  List.filled_by(names.size, seat => joined("p{seat}", name: names[seat]))
}

// Their names are the same, so each is shown with a number too.
pub fn with_widest_names(count: Size) -> List<TestClient> {
  called(List.filled(count, "W".repeat(30)))
}

// Returns the code in the newest mail to them, which starts with that or with a link that ends in
// it.
pub fn mailed_code(name: Str, since: Checkpoint) -> Text {
  to_them: Text = "MAIL {name.lower_ascii()}@example.com"
  expect becomes_true(20s, () => not since.outgoing_calls(to_them).is_empty())
  line = copy last_as_reply(since.outgoing_calls(to_them)).body.lines()[0]
  Text(line.cut('#').1 else line)
}

pub fn join_by_form(tab: BrowserTab, name: Str) {
  tab.click("Create an account")
  tab.type("Email", "{name}@example.com")
  tab.type("Name", name)
  tab.type("Password", "a-password")
  since = checkpoint()
  tab.click("Join")
  tab.type("Code", mailed_code(name, since))
  tab.click("Join")
}

pub fn sign_in_by_form(tab: BrowserTab, name: Str, password: Str) {
  tab.type("Email", "{name}@example.com")
  tab.type("Password", password)
  tab.click("Sign in")
}

// This signs them out everywhere.
pub fn reset_password(name: Str, password: Str) {
  since = checkpoint()
  anonymous().send(Server.reset.send_link("{name}@example.com"))
  anonymous().send(Server.reset.set_password(mailed_code(name, since), password))
}
