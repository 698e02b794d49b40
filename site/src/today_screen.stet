// The first screen, which has today's lunch.
import ../../src/account
import ../../src/lunches
import ./layout { Placeholder, Shell }

view TodayScreen() at "/" in Shell {
  live current = await Server.lunches.current()

  <main class="flow">
    if @current.is_empty() {
      <Placeholder title="No menu yet">
        <p>"Today's menu will appear here as soon as it's posted."</p>
      </Placeholder>
    }
    for listing in @current { <h1>{listing.restaurant}</h1> }
  </main>
}
