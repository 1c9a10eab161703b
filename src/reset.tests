import test_tabs { open_tab }
import server/scenarios { anonymous, checkpoint, wait }
import ./account
import ./helpers/people { joined, mailed_code, sign_in_by_form }
import ./main { at_once, play }

test "a mailed link replaces a forgotten password, and works once" with scenarios, test_tabs {
  play(() => {
    (old_session, tab, since) = (joined("ann"), open_tab("/"), checkpoint())
    tab.click("Forgot your password?")
    tab.type("Email", "ann@example.com")
    tab.click("Send a link")
    code = mailed_code("ann", since)

    tab.visit("/reset#{code}")
    tab.type("Password", "another-password")
    tab.click("Set password")
    tab.click("Sign in with it")
    sign_in_by_form(tab, "ann", "another-password")
    expect tab.is_visible("Sign out")
    expect old_session.send(Server.account.my_name()) fails e and e.kind is :signed_out
    expect anonymous().send(Server.reset.set_password(code, "a-third-password")) fails _
  })
}

// The request search can't read mail, so it never gets this far.
test "of several who use one link at once, one sets the password, unless it has expired" (
  _order: u32,
  is_late: Bool,
) with scenarios {
  play(() => {
    (_, since) = (joined("ann"), checkpoint())
    anonymous().send(Server.reset.send_link("ann@example.com"))
    code = mailed_code("ann", since)
    if is_late { wait(61m) }
    replies =
      at_once(3, i => anonymous().post_call(Server.reset.set_password(code, "another-one-{i}")))
    expect replies.count(reply => reply.status() == 200) == if is_late { 0 } else { 1 }
    for i, reply in replies {
      signing_in =
        anonymous().post_call(Server.account.sign_in("ann@example.com", "another-one-{i}"))
      expect (signing_in.status() == 200) == (reply.status() == 200)
    }
  })
}
