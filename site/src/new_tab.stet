// How a coordinator gets to a tab that isn't listed, such as that of someone who has never ordered.
import calls
import icons { Icon }
import router
import widgets/dialog
import ../../src/people
import ./person_field { PersonField }

pub view NewTabButton() {
  var is_asking = false

  <button on.click={@is_asking = true}><Icon name={icons.plus}/>"Open a tab"</button>
  if @is_asking { <NewTabDialog on.close={@is_asking = false}/> }
}

view NewTabDialog(on.close) {
  live everyone = Server.people.list()
  live let_in = (@everyone else []).filter(it => it.role is not :waiting and not it.is_invited)
  live coordinators = @let_in.filter(it => it.role is :coordinator | :admin and not it.is_disabled)

  // The tab is only opened by its first payment, which is entered on its statement.
  fn go_to_tab(person_id: Text, collector_id: Text) {
    if person_id == collector_id {
      fail calls.invalid("Nobody has a tab with themselves.", field: "collector_id")
    }

    router.push("/tabs/{person_id}/{collector_id}")
  }

  <dialog.Dialog aria-label="New tab" on.close={on.close()}>
    <form data-never-store="" on.submit={go_to_tab(form)}>
      <h2>"Open a tab"</h2>
      <PersonField label="Who is paying" name="person_id" people={@let_in}/>
      <PersonField label="Which coordinator they pay" name="collector_id" people={@coordinators}/>
      <footer>
        <button type="button" on.click={on.close()}>"Cancel"</button>
        <button class="primary">"Continue"</button>
      </footer>
    </form>
  </dialog.Dialog>
}
