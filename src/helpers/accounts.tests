// Everyone in a scene is an Account, apart from a visitor, who is `anonymous()`.
import calls { ExportCall }
import test_tabs { BrowserTab }
import server/scenarios {
  Checkpoint, Reply, TestClient, anonymous, as_user, becomes_true, checkpoint, last_as_reply,
}
import ../../share/joining { anyone_may_join }
import ../account
import ../people
import ../reset
import ../roles { Role }

pub data Account { client: TestClient, id: Text }

// `Server.FILE.NAME(…)` makes the call that the page would. This sends it and returns the result,
// or fails as it would on the page.
pub fn Account.send<T: Owned>(self, call: ExportCall<T>) -> T { @client.send(call) }

// The same, but it returns the whole reply, even a refusal.
pub fn Account.post_call<T: Owned>(self, call: ExportCall<T>) -> Reply { @client.post_call(call) }

pub fn Account.open_tab(self, address: Str) -> BrowserTab { @client.open_tab(address) }

// Whatever this sends counts as another try at one call.
pub fn Account.retrying(self) -> Account {
  Account { ..self, client: @client.with_header("idempotency-key", "k1") }
}

// Someone who has an account already. The settings in `play` add `signed_in("admin")`.
pub fn signed_in(name: Str) -> Account { Account { client: sign_in(name), id: id_of(name) } }

// Someone whom the admin has invited, and who has accepted.
pub fn invited(name: Str, role: Role = :coworker) -> Account {
  (admin, since) = (sign_in("admin"), checkpoint())
  admin.send(Server.people.invite(name, "{name.lower_ascii()}@example.com", role))
  anonymous().send(Server.reset.set_password(mailed_code(name, since), "a-password"))
  Account { client: sign_in(name), id: listed_id(admin, name) }
}

// Someone who has made their own account, and hasn't been let in.
pub fn joined(name: Str) -> Account {
  if not anyone_may_join { return invited(name) }
  since = checkpoint()
  _ = post_join(name, none)
  client = as_user(name).with_login(post_join(name, mailed_code(name, since)))
  Account { client, id: id_of(name) }
}

// For someone who has no Account yet, since their invitation is still out.
pub fn id_of(name: Str) -> Text { listed_id(sign_in("admin"), name) }

fn listed_id(admin: TestClient, name: Str) -> Text {
  everyone = admin.send(Server.people.list())
  copy (everyone.first_where(it => it.email == "{name.lower_ascii()}@example.com")
    else panic("not listed")).id
}

fn sign_in(name: Str) -> TestClient {
  signing_in = Server.account.sign_in("{name}@example.com", "a-password")
  as_user(name).with_login(anonymous().post_call(signing_in))
}

pub fn post_join(name: Str, code: Text?) -> Reply {
  anonymous().post_call(Server.account.join(name, "{name}@example.com", "a-password", code))
}

// Returns the code in the newest mail to them, which starts with that or with a link that ends in
// it.
pub fn mailed_code(name: Str, since: Checkpoint) -> Text {
  to_them: Text = "MAIL {name.lower_ascii()}@example.com"
  expect becomes_true(20s, () => not since.outgoing_calls(to_them).is_empty())
  line = copy last_as_reply(since.outgoing_calls(to_them)).body.lines()[0]
  Text(line.cut('#').1 else line)
}

pub fn join_by_form(tab: BrowserTab, name: Str) {
  if not anyone_may_join {
    _ = invited(name)
    return sign_in_by_form(tab, name, "a-password")
  }

  tab.click("Create an account")
  tab.type("Email", "{name}@example.com")
  tab.type("Name", name)
  tab.type("Password", "a-password")
  since = checkpoint()
  tab.click("Join")
  tab.type("Code", mailed_code(name, since))
  tab.click("Join")
}

pub fn sign_in_by_form(tab: BrowserTab, name: Str, password: Str) {
  tab.type("Email", "{name}@example.com")
  tab.type("Password", password)
  tab.click("Sign in")
}
