import test_tabs { open_tab }
import server/scenarios { Checkpoint, anonymous, checkpoint, wait }
import ./main { play }
import ./helpers/accounts { invited }
import ./helpers/screens { sign_in_by_form }

test "signing in takes the right password, which its owner can change" with scenarios, test_tabs {
  play(() => {
    (_, tab) = (invited("ann"), open_tab("/"))
    sign_in_by_form(tab, "ann", "a-wrong-one")
    expect tab.is_visible("Those details don't match an account.")
    sign_in_by_form(tab, "ann", "a-password")
    tab.visit("/account")
    tab.type("Current password", "a-password")
    tab.type("New password", "another-password")
    tab.click("Change password")
    expect tab.is_visible("Your password has been changed.")
  })
}

test "nobody joins without an invitation, with a code or without" with scenarios {
  play(() => {
    (since, code): (Checkpoint, Text?) = (checkpoint(), each(none, some("123456")))
    reply = anonymous().post_call(Server.account.join("Bo", "bo@example.com", "a-password", code))
    expect reply.status() == 403 and reply.contains("You need an invitation to join.")
    wait(1m)
    expect since.outgoing_calls("MAIL").is_empty()
    expect anonymous().send(Server.account.sign_in("bo@example.com", "a-password")) fails _
  })
}
