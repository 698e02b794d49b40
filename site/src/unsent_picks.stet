// Where a lunch's unsent picks are kept. A device has one set of them for each lunch.
import drafts
import ../../src/lunches { LunchView }

// Its slash makes it the same on every screen. It has the saved picks too, so once those have
// changed, wherever that was done, a draft that was begun before then isn't found.
pub fn draft_name(lunch: LunchView) -> Text {
  mine = lunch.mine else return "/picks {lunch.id}"
  choices = mine.choices.map(choice => "{choice.dish_id} {choice.note}")
  "/picks {lunch.id} {mine.submitted_at} {choices.join("\n")}"
}

// Earlier releases kept them under the screen that they were begun on.
pub fn earlier_draft_name(lunch_id: Str) -> Text? {
  drafts.all.first_where(draft => draft.place.ends_with("#picks {lunch_id}"))?.place
}

// Each tab has a draft of its own, so an edit has to erase the ones that it replaces. Call this
// from a handler, since `drafts.all` is behind while a draft is being put back.
pub fn discard_others(lunch_id: Str) {
  for draft in drafts_of(lunch_id) {
    if draft.can_continue or not draft.has_form { drafts.discard(draft) }
  }
}

pub fn discard_all(lunch_id: Str) {
  for draft in drafts_of(lunch_id) { drafts.discard(draft) }
}

fn drafts_of(lunch_id: Str) -> List<drafts.Summary> {
  drafts.all.filter(draft => draft.place.contains("picks {lunch_id}"))
}
