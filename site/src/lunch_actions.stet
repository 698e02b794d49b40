// What a coordinator can do to a lunch as a whole.
import icons { Icon }
import widgets/dialog
import widgets/menus as popup
import ../../src/lunches { LunchView }
import ../../src/menus
import ../../src/ordering

pub view LunchActions(lunch: LunchView) {
  fn close_now() {
    detail = "Nobody will be able to pick or change their picks, and you can't reopen them."
    if await dialog.confirm("Close picks now?", detail, accept: "Close picks") {
      await Server.menus.close_now(lunch.id)
    }
  }

  fn cancel() {
    detail = "Everyone will see that nothing is being ordered. You can't undo this."
    if await dialog.confirm(
      "Cancel this lunch?",
      detail,
      accept: "Cancel lunch",
      decline: "Keep it",
      is_destructive: true,
    ) {
      await Server.ordering.cancel(lunch.id)
    }
  }

  <popup.Menu aria-label="Manage this lunch">
    view label() { "Manage"<Icon name={icons.chevron_down}/> }
    <popup.MenuLink href="/lunches/{lunch.id}/edit">"Edit the menu"</popup.MenuLink>
    if lunch.phase is :picking {
      <popup.MenuItem on.click={await close_now()}>"Close picks now"</popup.MenuItem>
    }
    <popup.MenuItem on.click={await cancel()}>"Cancel this lunch"</popup.MenuItem>
  </popup.Menu>
}
