// Says whose tab this is, whom it's with and where it stands.
import ../../src/tabs { Tab }
import ./directory { EmailOf }
import ./wording { who_owes }

pub view TabHeading(tab: Tab, shows_emails: Bool = true, is_in_dialog: Bool = false) {
  title = "{tab.name}'s tab with {tab.collector}"

  <hgroup>
    if is_in_dialog { <h2>{title}</h2> } else { <h1>{title}</h1> }
    if shows_emails {
      <EmailOf person_id={tab.standing.person_id}/>
      <EmailOf person_id={tab.standing.collector_id} lead="with "/>
    }
    <p class.balance={not is_in_dialog}>{who_owes(tab)}</p>
  </hgroup>
}
