// One lunch. The first screen has today's, and every lunch also has an address of its own.
import locale
import widgets/tabs
import ../../src/account
import ../../src/lunches { Listing, LunchView }
import ./call_sheet { CallSheet }
import ./countdown { Countdown }
import ./handout { Handout }
import ./layout { Placeholder, Shell }
import ./lunch_actions { LunchActions }
import ./picker { ClosedPicker, Picker }
import ./wording { short_day }
import ./your_lunch { YourLunch, YourTab }

// A coordinator's tabs. Everyone else has only the first.
table Section | label: Str {
  menu        | "Menu"
  call        | "Call sheet"
  handout     | "Hand out"
}

view TodayScreen(edit section: Section = :menu) at "/" in Shell {
  live todays = await Server.lunches.today()
  live current = await Server.lunches.current()
  live me = await Server.account.me()

  if @todays is some(lunch) {
    passed_over =
      @current.filter(it => it.is_canceled and it.id != lunch.id and it.day <= lunch.day)
    <LunchPage
      lunch={lunch}
      current={@current}
      passed_over={passed_over}
      section={edit @section}
      key={lunch.id}
    />
  } else {
    <main>
      <Placeholder title="No menu yet">
        <p>"Today's menu will appear here as soon as it's posted."</p>
        if @me.is_coordinator {
          <a class="button primary" href="/post">"Post today's menu"</a>
        }
      </Placeholder>
    </main>
  }
}

view LunchScreen(id: Text, edit section: Section = :menu) at "/lunches/{id}" in Shell {
  live lunch = await Server.lunches.one(id)
  live current = await Server.lunches.current()

  <LunchPage lunch={@lunch} current={@current} section={edit @section}/>
}

view LunchPage(
  lunch: LunchView,
  current: [Listing],
  edit section: Section,
  passed_over: [Listing] = [],
) {
  <title>{lunch.menu.restaurant}</title>
  <main class="flow lunch">
    for listing in passed_over {
      <p class="alert danger passed-over" role="status">
        "Lunch from {listing.restaurant} on {short_day(listing.day)} was canceled."
      </p>
    }
    if current.any(listing => listing.id != lunch.id) {
      <Switcher current={current} shown={lunch.id}/>
    }
    <header>
      <hgroup>
        <h1>{lunch.menu.restaurant}</h1>
        <p>
          "{short_day(lunch.day)} · "
          if lunch.menu.lunchtime is some(lunchtime) {
            "Lunch at {locale.moment_time(lunchtime)} · "
          }
          "{lunch.collector} is ordering · "
          "{lunch.people_in_line.with_noun("person", "people")} in line"
        </p>
      </hgroup>
      <div class="row">
        <Progress lunch={lunch}/>
        if lunch.may_manage and lunch.phase is :picking | :calling { <LunchActions lunch={lunch}/> }
      </div>
    </header>
    if lunch.may_manage {
      <Sections lunch={lunch} section={edit @section}/>
    } else {
      <MenuSection lunch={lunch}/>
    }
  </main>
}

view Sections(lunch: LunchView, edit section: Section) {
  <tabs.Tabs
    id="sections"
    aria-label="Sections"
    items={Section.all}
    selected={@section}
    on.select={@section = value}
  >
    view label(tab) { {tab.label} }
  </tabs.Tabs>
  <tabs.Panel id="sections">
    match @section {
      :menu => <MenuSection lunch={lunch}/>
      :call => <CallSheet lunch={lunch}/>
      :handout => <Handout lunch={lunch}/>
    }
  </tabs.Panel>
}

view MenuSection(lunch: LunchView) {
  <div class="stack">
    <YourLunch lunch={lunch}/>
    <YourTab lunch={lunch}/>
    if lunch.phase is :picking {
      <Picker lunch={lunch}/>
    } else {
      <ClosedPicker lunch={lunch}/>
    }
  </div>
}

view Switcher(current: [Listing], shown: Str) {
  <nav class="row switcher" aria-label="Current lunches">
    for listing in current {
      <a
        class="button small"
        href="/lunches/{listing.id}"
        aria-current={if listing.id == shown { "page" }}
      >
        "{short_day(listing.day)} · {listing.restaurant}"
        if listing.is_canceled { " (canceled)" }
      </a>
    }
  </nav>
}

view Progress(lunch: LunchView) {
  live when = closing_time(lunch)

  match lunch.phase {
    :picking => <p class="status success progress">
      <span>"Picks close {@when}, "<Countdown until={lunch.menu.cutoff}/></span>
    </p>
    :calling => <p class="status warning progress">"Picks closed {@when}. Not ordered yet"</p>
    :ordered => <p class="status success progress">"Ordered"</p>
    :canceled => <p class="status danger progress">"Canceled"</p>
  }
}

// A time by itself would be taken for one on the lunch's own day.
fn closing_time(lunch: LunchView) -> Text {
  cutoff = lunch.menu.cutoff
  time = "at {locale.moment_time(cutoff)}"
  if locale.local_date(cutoff) == locale.local_date(lunch.day) { return time }
  "on {short_day(cutoff)} {time}"
}
