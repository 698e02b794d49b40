// How a lunch's unsent picks are edited and kept. A device has one set of them for each lunch.
import drafts
import editing { Draft }
import widgets/toasts
import ../../share/choosing { max_choices }
import ../../src/lunches { LunchView }
import ../../src/menu { Remark }
import ../../src/picks { Choices }

pub fn dish_ids(draft: Draft<Choices>) -> List<Int> {
  draft.filter_map(choice => choice.dish_id.value())
}

// ## Edits
// Each browser tab has a draft of its own, so every edit has to erase the ones that it replaces. A
// task can't do that for them, since `drafts.all` is behind while a draft is being put back.

pub fn toggle(lunch_id: Str, edit draft: Draft<Choices>, dish_id: Int) {
  discard_others(lunch_id)
  picked = dish_ids(draft)
  if picked.has(dish_id) {
    draft.retain(choice => choice.dish_id.value() != dish_id)
  } else if picked.size < max_choices {
    draft.add().dish_id.set(dish_id)
  } else {
    toasts.show("You have two backups already. Remove one first.")
  }
}

pub fn move(lunch_id: Str, edit draft: Draft<Choices>, from: Int, to: Int) {
  discard_others(lunch_id)
  moved = draft.remove(from)
  draft.insert(to, moved)
}

pub view NoteInput(lunch_id: Str, edit note: Draft<Remark>, ...input) {
  <input value={edit @note} on.input={discard_others(lunch_id)} .../>
}

// For once the picks have been submitted or withdrawn.
pub fn discard_all(lunch_id: Str) {
  for draft in drafts_of(lunch_id) { drafts.discard(draft) }
}

fn discard_others(lunch_id: Str) {
  for draft in drafts_of(lunch_id) {
    // The form would offer to continue with another tab's draft. One with no form is under another
    // name, from other saved picks or an earlier release. That leaves the one that it's showing.
    if draft.can_continue or not draft.has_form { drafts.discard(draft) }
  }
}

// ## Names

// Every release has had this in the name of a lunch's draft.
fn stem(lunch_id: Str) -> Text { "picks {lunch_id}" }

fn drafts_of(lunch_id: Str) -> List<drafts.Summary> {
  drafts.all.filter(draft => draft.place.contains(stem(lunch_id)))
}

// Its slash makes it the same on every screen. It has the saved picks too, so once those have
// changed, wherever that was done, a draft that was begun before then isn't found.
pub fn draft_name(lunch: LunchView) -> Text {
  name = "/{stem(lunch.id)}"
  mine = lunch.mine else return name
  choices = mine.choices.map(choice => "{choice.dish_id} {choice.note}")
  "{name} {mine.submitted_at} {choices.join("\n")}"
}

// The name that a form keeps its draft under. Earlier releases named a draft for the screen that it
// was begun on, and one of those goes on under that name.
pub fn name_for_form(lunch: LunchView) -> Text {
  earlier_ending = "#{stem(lunch.id)}"
  drafts.all.first_where(it => it.place.ends_with(earlier_ending))?.place else draft_name(lunch)
}
