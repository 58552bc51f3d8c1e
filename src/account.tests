// Scenes get their users from `signed_in`, and from `invited` in people.tests.
//
// `Server.FILE.NAME(…)` makes the call that the page would. A client's `send` sends it and returns
// the result, or fails as it would on the page. `post_call` returns the whole reply.
import test_tabs { BrowserTab, css, open_tab, wait }
import extra/data_table { Query }
import server/scenarios {
  Checkpoint, TestClient, anonymous, as_user, becomes_true, checkpoint, last_as_reply,
}
import ./checks
import ./factory { open_factory, wet }
import ./main { play }
import ./page_steps { enter_check }
import ./people { invited }

// Returns the code in the newest mail to them, which starts with a link that ends in it.
pub fn mailed_code(name: Str, since: Checkpoint) -> Text {
  to_them: Text = "MAIL {name.lower_ascii()}@example.com"
  expect becomes_true(20s, () => not since.outgoing_calls(to_them).is_empty())
  line = copy last_as_reply(since.outgoing_calls(to_them)).body.lines()[0]
  Text(line.cut('#').1 else panic("the mail has no link"))
}

// The settings in `play` add an admin, who is `signed_in("admin")`.
pub fn signed_in(name: Str) -> TestClient {
  signing_in = Server.account.sign_in("{name}@example.com", "a-password")
  as_user(name).with_login(anonymous().post_call(signing_in))
}

pub fn sign_in_by_form(tab: BrowserTab, name: Str, password: Str) {
  tab.type("Email", "{name}@example.com")
  tab.type("Password", password)
  tab.click("Sign in")
}

test "signing in takes the right password, which its owner can change" with scenarios, test_tabs {
  play(() => {
    (_, tab) = (invited("ann"), open_tab("/"))
    sign_in_by_form(tab, "ann", "a-wrong-one")
    expect tab.is_visible("Those details don't match an account.")
    sign_in_by_form(tab, "ann", "a-password")
    tab.visit("/account")
    tab.type("Current password", "a-password")
    tab.type("New password", "another-password")
    tab.click("Change password")
    expect tab.is_visible("Your password has been changed.")
  })
}

test "someone whose session ends signs in again, and what they had typed is still there"
    with scenarios, test_tabs {
  play(() => {
    (plant, office) = (open_factory(), signed_in("admin").open_tab("/people"))
    tab = plant.olga.open_tab("/")
    enter_check(tab, "13.1")
    office.click("Disable olga@example.com")
    office.click("Enable olga@example.com")
    expect becomes_true(70s, () => tab.is_visible("Your session has ended."))
    expect tab.texts(css(".sign-in :is(a, button)")) == ["Sign in", "Forgot your password?"]

    sign_in_by_form(tab, "olga", "a-password")
    expect tab.value("Moisture (%)") == "13.1"
    tab.click("Save check")
    expect plant.quinn.send(Server.checks.list(Query {})).rows.map(it => it.moisture) == [wet]
  })
}

test "a stranger who asks to join is refused, and gets no account and no mail"
    with test_tabs, scenarios {
  play(() => {
    since = checkpoint()
    for code in ["null", `""`, `"k7qm-2x9d-ht4b"`] {
      // No page makes this call, so it's written as a stranger would send it.
      body = `{"name":"bo","email":"bo@example.com","password":"a-password","code":` + code + "}"
      reply = anonymous().post("/_calls/account/join", body)
      expect reply.status() == 403 and reply.contains("You need an invitation to join.")
    }

    wait(1m)
    expect since.outgoing_calls("MAIL").is_empty()
    expect anonymous().send(Server.account.sign_in("bo@example.com", "a-password")) fails _
  })
}
