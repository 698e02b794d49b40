// Opening, reading and using the screens that several files of scenes share.
import test_tabs { BrowserTab, css }
import server/scenarios { wait }
import ./accounts { Account }
import ./posted_lunch { PostedLunch }
import ./tab_keeper { TabKeeper }

pub fn open_call_sheet(lunch: PostedLunch) -> BrowserTab {
  tab = lunch.coordinator.open_tab("/")
  tab.click("Call sheet")
  tab
}

// The list to read aloud, with its notes and its warnings.
pub fn script(tab: BrowserTab) -> List<Text> { tab.texts(css(".script strong, .script p")) }

pub fn open_statement(reader: Account, tab: TabKeeper) -> BrowserTab {
  reader.open_tab("/tabs/{tab.person_id}/{tab.collector_id}")
}

pub fn statement_rows(page: BrowserTab, section: Str) -> List<Text> {
  cells = page.texts(css(".{section} tbody :is(th, td)"))
  cells.chunks(4).map(row => row.join(" | ").replace("\u{202f}", " "))
}

pub fn type_amount(page: BrowserTab, name: Str, amount: Str) {
  page.click("Type an amount: {name}")
  page.type("Amount", amount)
}

// Reloads the page, or leaves it and comes back.
pub fn interrupt(tab: BrowserTab) {
  wait(2s)
  if each(true, false) {
    tab.reload()
  } else {
    tab.click("Account")
    tab.click("Your account")
    tab.back()
  }
}

pub fn paste_dishes(tab: BrowserTab, text: Str) {
  tab.click("Paste a list")
  tab.type(css("textarea"), text)
  tab.click("Add these dishes")
}
