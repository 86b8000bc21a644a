// The first address, which leads each person to their own screen.
import router
import ../../src/account
import ./layout { Shell }

view HomeScreen() at "/" in Shell {
  live me = await Server.account.me()

  task lead_on {
    if not @me.is_parent { router.replace("/requests") }
  }

  <h1>"Hello, {@me.name}"</h1>
}
