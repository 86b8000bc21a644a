// The first address, which leads each person to their own screen.
import router
import ../../src/account
import ./layout { Shell }

view HomeScreen() at "/" in Shell {
  live me = await Server.account.me()

  task lead_on {
    router.replace(if @me.is_parent { "/desk" } else { "/requests" })
  }
}
