// The first screen, which depends on who is signed in.
import ../../src/account
import ./board { Board }
import ./layout { Shell }
import ./my_drawers { MyDrawers }

view HomeScreen() at "/" in Shell {
  live me = await Server.account.me()

  if @me.role is :cashier { <MyDrawers/> } else { <Board/> }
}
