// Names needn't differ, so a coordinator is shown addresses.
import calls { Edit }
import test_tabs { BrowserTab, css }
import server/scenarios
import ../share/money { Amount, Money }
import ./account
import ./main { play }
import ./helpers/accounts { invited }
import ./helpers/office { Office }
import ./helpers/posted_lunch { PostedLunch, curry, soup, thai_menu_on }
import ./helpers/screens { open_statement }

with scenarios
with test_tabs

// Eli now calls himself Dana, and Ann owes each of the two 14.25.
fn two_danas() -> Office {
  office = Office()
  _ = office.eli.send(Server.account.rename(Edit.of("Eli", "Dana")))
  for placer in [office.dana, office.eli] {
    _ = office.bill(office.ann, 14.25, day: 0, placer: placer)
  }

  office
}

const both_tabs: List<Text> = [
  "ann@example.com dana@example.com",
  "ann@example.com eli@example.com",
]

// The addresses in each match.
fn addresses(page: BrowserTab, selector: Str) -> List<Text> {
  page.texts(css(selector))
    .map(text => text.split(' ').list().filter(it => it.has('@') and it.has('.')).join(" "))
}

test "a coordinator is told which Dana each of Ann's tabs is with, and Ann isn't" {
  set_time_limit(2m)
  play(() => {
    office = two_danas()
    bills = office.dana.open_tab("/bills")
    expect addresses(bills, "tbody tr") == both_tabs
    expect not office.ann.open_tab("/bills").has_text(css("body"), "@example.com")

    for (collector, email) in [(office.dana, "dana@example.com"), (office.eli, "eli@example.com")] {
      tab = office.tab(office.ann, collector)
      expect addresses(open_statement(office.dana, tab), "main hgroup")
        == ["ann@example.com {email}"]
      tab.enter(:payment, 14.25)
      expect not open_statement(office.ann, tab).has_text(css("body"), "@example.com")
    }

    bills.reload()
    bills.click("2 settled tabs")
    expect addresses(bills, "details li") == both_tabs
    hers = office.ann.open_tab("/bills")
    hers.click("2 settled tabs")
    expect not hers.has_text(css("body"), "@example.com")
  })
}

const long_name = "Elizabeth.Featherstonehaugh.Cholmondeley.Facilities"
const parts = "main li, tbody tr, main > header hgroup, dialog form, [popover] label, [role=option]"

// Wherever his name is on the screen, it's in a part that has his address, and all of that fits.
fn expect_eli_to_be_known(page: BrowserTab, width: Int) {
  email = "{long_name.lower_ascii()}@example.com"
  naming = page.texts(css(parts, showing: "Eli"))
  expect not naming.is_empty() and naming.all(text => text.contains(email))
  expect naming.sum(times_named) >= page.texts(css("body")).sum(times_named)

  holder = css(":is({parts}) :not(:has(*)), [role=option]", showing: email)
  expect page.bounding_boxes(holder).all(box => 0.0 <= box.x and box.x + box.width <= F64(width))
  expect not page.overflows_horizontally(holder) and not page.overflows_horizontally(css("html"))
}

fn times_named(text: Str) -> Int { text.split_text("Eli").list().size - 1 }

test "whoever a tab is with is never named to a coordinator without their address" {
  set_time_limit(5m)
  play(() => {
    (office, eli) = (Office(), invited(long_name, :coordinator))
    _ = office.eli.send(Server.account.rename(Edit.of("Eli", "Flo")))
    _ = eli.send(Server.account.rename(Edit.of(long_name, "Eli")))
    (payer, name) = each((office.ann, "Ann"), (office.dana, "Dana"))
    lunch = PostedLunch(office.dana, thai_menu_on(0))
    lunch.pick(payer, [curry])
    lunch.run_by(eli).place_order(0)
    (tab, paid) = (office.tab(payer, eli), each(Money(0), 14.25, 20.00))
    if Amount.of(paid) is some(amount) { tab.enter(:payment, amount) }

    width = each(1280, 320)
    page = office.dana.open_tab("/bills")
    page.resize(width, 800)
    if paid == 14.25 { page.click("1 settled tab") }
    expect_eli_to_be_known(page, width)
    if paid != 14.25 and name == "Ann" {
      page.click("Filter by Pays")
      expect_eli_to_be_known(page, width)
      page.press("escape")
    }

    page.click("Open a tab")
    page.type("Which coordinator they pay", "eli")
    expect_eli_to_be_known(page, width)

    page.visit("/tabs/{payer.id}/{eli.id}")
    expect_eli_to_be_known(page, width)
    page.click("Type an amount: {name}")
    expect_eli_to_be_known(page, width)
  })
}

test "Bills can be narrowed to one of two namesakes, and says which one was paid" {
  play(() => {
    office = two_danas()
    page = office.dana.open_tab("/bills")
    page.click("Filter by Pays")
    page.click(css("[popover] label", showing: "eli@example.com"))
    page.press("escape")
    expect addresses(page, "tbody tr") == both_tabs[1..]
    page.click("Collect $14.25: Ann")
    expect page.is_visible("Ann paid Dana (eli@example.com) $14.25.")
    expect [office.dana, office.eli].map(it => office.tab(office.ann, it).balance()) == [14.25, 0]
  })
}

test "on a phone, an ordinary address isn't broken over lines" {
  play(() => {
    page = two_danas().dana.open_tab("/bills")
    page.resize(320, 800)
    line = page.bounding_box(css(".how", text: "Eli's jar")).height
    expect page.bounding_boxes(css("tbody .collector + .email")).map(it => it.height)
      == [line, line]
  })
}

test "two people who have one name can be told apart when one of them pays" {
  play(() => {
    office = Office()
    lunch = PostedLunch(office.dana)
    for person in [office.ann, office.bo] { lunch.pick(person, [curry]) }
    lunch.place_order(0)
    _ = office.bo.send(Server.account.rename(Edit.of("Bo", "Ann")))
    people = office.dana.open_tab("/bills").texts(css("table .person"))
    expect people.size == 2 and people[0] != people[1]
  })
}

// A name can be copied, or imitated with other letters, but an address has been confirmed.
test "each of a coordinator's lists says whose account a row is for" {
  play(() => {
    office = Office()
    lunch = PostedLunch(office.dana)
    lunch.pick(office.bo, [curry, soup])
    lunch.limit(curry, 0)
    lunch.place_order(0)
    _ = office.bo.send(Server.account.rename(Edit.of("Bo", "Dana")))
    expect office.dana.open_tab("/bills").texts(css(".email"))
      == ["bo@example.com", "dana@example.com"]
    for screen in ["/?section=handout", "/?section=call"] {
      expect office.dana.open_tab(screen).texts(css(".email")) == ["bo@example.com"]
    }
  })
}
