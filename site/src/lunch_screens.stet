// One lunch. The first screen has today's, and every lunch also has an address of its own.
import locale
import widgets/relative_time { RelativeTime }
import ../../src/account
import ../../src/lunches { Listing, LunchView }
import ./layout { Placeholder, Shell }
import ./picker { ClosedPicker, Picker }
import ./wording { short_day }
import ./your_lunch { YourLunch }

view TodayScreen() at "/" in Shell {
  live todays = await Server.lunches.today()
  live current = await Server.lunches.current()
  live me = await Server.account.me()

  if @todays is some(lunch) {
    <LunchPage lunch={lunch} current={@current} key={lunch.id}/>
  } else {
    <main>
      <Placeholder title="No menu yet">
        <p>"Today's menu will appear here as soon as it's posted."</p>
        if @me.is_coordinator {
          <a class="button primary" href="/post">"Post today's menu"</a>
        }
      </Placeholder>
    </main>
  }
}

view LunchScreen(id: Text) at "/lunches/{id}" in Shell {
  live lunch = await Server.lunches.one(id)
  live current = await Server.lunches.current()

  <LunchPage lunch={@lunch} current={@current}/>
}

view LunchPage(lunch: LunchView, current: [Listing]) {
  <title>{lunch.menu.restaurant}</title>
  <main class="flow lunch">
    if current.any(listing => listing.id != lunch.id) {
      <Switcher current={current} shown={lunch.id}/>
    }
    <header>
      <hgroup>
        <h1>{lunch.menu.restaurant}</h1>
        <p>
          "{short_day(lunch.menu.cutoff)} · {lunch.coordinator} is ordering · "
          "{lunch.people_in_line.with_noun("person", "people")} in line"
        </p>
      </hgroup>
      <Progress lunch={lunch}/>
    </header>
    <YourLunch lunch={lunch}/>
    if lunch.is_open {
      <Picker lunch={lunch} key={lunch.id}/>
    } else {
      <ClosedPicker lunch={lunch}/>
    }
  </main>
}

view Switcher(current: [Listing], shown: Str) {
  <nav class="row switcher" aria-label="Current lunches">
    for listing in current {
      <a
        class="button small"
        href="/lunches/{listing.id}"
        aria-current={if listing.id == shown { "page" }}
      >
        "{short_day(listing.cutoff)} · {listing.restaurant}"
      </a>
    }
  </nav>
}

view Progress(lunch: LunchView) {
  live cutoff = lunch.menu.cutoff

  if lunch.is_open {
    <p class="status success progress">
      <span>"Picks close at {locale.moment_time(@cutoff)}, "<RelativeTime at={@cutoff}/></span>
    </p>
  } else {
    <p class="status warning progress">"Picks closed at {locale.moment_time(@cutoff)}"</p>
  }
}
