import test_tabs { open_tab }
import server/scenarios { anonymous, checkpoint, wait }
import ./account { joined, mailed_code, sign_in_by_form }
import ./main { play }

test "a mailed link replaces a forgotten password, and works once" with scenarios, test_tabs {
  play(() => {
    (old_session, tab, since) = (joined("ann"), open_tab("/"), checkpoint())
    tab.click("Forgot your password?")
    tab.type("Email", "ann@example.com")
    tab.click("Send a link")
    code = mailed_code("ann", since)

    tab.visit("/reset#{code}")
    tab.type("Password", "another-password")
    tab.click("Set password")
    tab.click("Sign in with it")
    sign_in_by_form(tab, "ann", "another-password")
    expect tab.is_visible("Account")
    expect old_session.send(Server.account.me()) fails e and e.kind is :signed_out
    expect anonymous().send(Server.reset.set_password(code, "a-third-password")) fails _
  })
}

test "someone who sets a password while signed in is told that it worked"
    with scenarios, test_tabs {
  play(() => {
    (tab, since) = (joined("ann").open_tab("/forgot-password"), checkpoint())
    tab.type("Email", "ann@example.com")
    tab.click("Send a link")
    tab.visit("/reset#{mailed_code("ann", since)}")
    tab.type("Password", "another-password")
    tab.click("Set password")
    wait(1m)
    expect tab.is_visible("Your password has been set.") and not tab.is_visible("Please sign in.")
    tab.click("Sign in with it")
    sign_in_by_form(tab, "ann", "another-password")
    expect tab.is_visible("Account")
  })
}

test "someone whose session has ended can still ask for a link" with scenarios, test_tabs {
  play(() => {
    ann = joined("ann")
    tab = ann.open_tab("/nowhere")
    expect ann.post("/_calls/sign_out", "").status() == 204
    wait(1m)
    expect tab.is_visible("Your session has ended.")
    tab.click("Forgot your password?")
    wait(1m)
    expect tab.is_visible("Send a link") and not tab.is_visible("Your session has ended.")
  })
}
