import test_tabs { BrowserTab, open_tab }
import server/scenarios {
  Checkpoint, Reply, TestClient, anonymous, as_user, becomes_true, checkpoint, last_as_reply,
  server_log, wait,
}
import ./main { play, play_with }
import ./page_helpers { join_by_form, sign_in_by_form }
import ./scene_helpers { joined, mailed_code, post_join }

test "signing in takes the right password, which its owner can change" with scenarios, test_tabs {
  play(() => {
    (_, tab) = (joined("ann"), open_tab("/"))
    sign_in_by_form(tab, "ann", "a-wrong-one")
    expect tab.is_visible("Those details don't match an account.")
    sign_in_by_form(tab, "ann", "a-password")
    tab.visit("/account")
    tab.type("Current password", "a-password")
    tab.type("New password", "another-password")
    tab.click("Change password")
    expect tab.is_visible("Your password has been changed.")
  })
}

test "nobody joins without the code that was mailed to their address" with scenarios {
  play(() => {
    since = checkpoint()
    _ = post_join("ann", none)
    expect post_join("bo", mailed_code("ann", since)).contains("That code is wrong")
    expect anonymous().send(Server.account.sign_in("bo@example.com", "a-password")) fails _
  })
}

test "a parent starts a family, and a sign-out clears every tab" with scenarios, test_tabs {
  play(() => {
    tab = open_tab("/")
    join_by_form(tab, "Mom")
    expect tab.is_visible("Hello, Mom")
    other = open_tab("/")
    other.click("Your account")
    other.click("Sign out")
    expect tab.is_visible("Sign in") and not tab.is_visible("Hello, Mom")
  })
}

// A test's server would print its mail if only this machine could reach it.
test "on a home network with no mail settings, a parent joins without a code"
    with scenarios, test_tabs {
  play_with(["HOST=0.0.0.0", "HOSTS=nas.lan", "STET_BEHIND_PROXY=none"], () => {
    tab = open_tab("/")
    tab.click("Start a family desk")
    tab.type("Email", "mom@example.com")
    tab.type("What your children call you", "Mom")
    tab.type("Password", "a-password")
    tab.click("Join")
    expect tab.is_visible("Hello, Mom")
    expect anonymous().send(Server.account.join("Dad", "dad", "a-password", "UTC", none)) fails e
      and e.message == "Enter an email address."
  })
}

test "with mail settings that are wrong, nobody joins" with scenarios {
  play_with(["MAIL_FROM=app@example.com"], () => {
    expect post_join("ann", none).contains("can't send email")
  })
}

test "the warning that mail can't be sent is a plain sentence" with scenarios {
  var settings: List<Str> = ["HOST=0.0.0.0", "HOSTS=nas.lan", "STET_BEHIND_PROXY=none"]
  var effect = "parents join without a code, and can't reset a password"
  if each(false, true) {
    settings.push("MAIL_FROM=app@example.com")
    effect = "nobody can join or reset a password"
  }

  play_with(settings, () => {
    wait(1s)
    warnings = server_log().filter(line => line.contains("mail can't be sent"))
    expect warnings.size == 1 and not warnings[0].has('"')
    expect warnings[0].contains("warn: {effect}, since mail can't be sent: ")
  })
}
