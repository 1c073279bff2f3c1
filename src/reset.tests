import test_tabs { open_tab, role }
import server/scenarios { anonymous, checkpoint }
import ./account
import ./helpers/accounts { joined, mailed_code, pending_invitation, sign_in_by_form }
import ./main { play }

test "a mailed link replaces a forgotten password, and works once" with scenarios, test_tabs {
  play(() => {
    (old_session, tab, since) = (joined("ann"), open_tab("/sign-in"), checkpoint())
    tab.click("Forgot your password?")
    tab.type("Email", "ann@example.com")
    tab.click("Send a link")
    code = mailed_code("ann", since)

    tab.visit("/reset#{code}")
    tab.type("Password", "another-password")
    tab.click("Set password")
    tab.click("Sign in with it")
    sign_in_by_form(tab, "ann", "another-password")
    tab.click(role(:button, "Your account"))
    expect tab.is_visible("Sign out")
    expect old_session.send(Server.account.my_name()) fails e and e.kind is :signed_out
    expect anonymous().send(Server.reset.set_password(code, "a-third-password")) fails _
  })
}

test "an invitation still works after its page is switched to Welsh" with scenarios, test_tabs {
  play(() => {
    tab = open_tab("/reset#{pending_invitation("ann").1}")
    tab.click("Cymraeg")
    tab.type("Cyfrinair", "a-password")
    tab.click("Gosod y cyfrinair")
    expect tab.is_visible("Mae eich cyfrinair wedi’i osod.")
  })
}
