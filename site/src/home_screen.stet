// The first screen.
import ../../src/account
import ./layout { Heading }
import ./shell { Shell }

view HomeScreen() at "/" in Shell {
  live me = await Server.account.me()

  <Heading title="Board" about="Welcome, {@me.name}."/>
}
