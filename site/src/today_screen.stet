// The first screen, which has today's lunch.
import ../../src/lunches
import ./layout { Layout }

view TodayScreen() at "/" in Layout {
  live current = await Server.lunches.current()

  <button on.click={Server.sign_out("/")}>"Sign out"</button>
  if @current.is_empty() { <h1>"No menu yet"</h1> }
  for listing in @current { <h1>{listing.restaurant}</h1> }
}
