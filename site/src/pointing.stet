// Which sentence of the letter the player has chosen, by finger, keyboard or mouse.
import ./reasons { Reason }

// The sentence that has the focus, which a tap or Tab gives it.
var focused: Reason? = none

// The sentence that the mouse chose, until it moves off or another is chosen.
var pointed_at: Reason? = none

pub live chosen: Reason? = @pointed_at else @focused

// Moving about within the sentence that the mouse is already on doesn't choose it again.
var under_mouse: Reason? = none
var mouse_place: (F64, F64)? = none

// A tap or the keyboard chooses a sentence, or with none puts the light out.
pub fn choose(reason: Reason?) {
  @focused = reason
  @pointed_at = none
}

pub fn lose_focus() { @focused = none }

// Each move counts once, so a sentence hears it, and then the page around it ignores it. Nor does
// a move count if the mouse is where it was, as some browsers report after scrolling.
pub fn move_mouse(move: PointerEvent, onto: Reason?) {
  place = (move.client_x, move.client_y)
  if move.touch or place == @mouse_place { return }
  @mouse_place = place
  if onto is none or onto != @under_mouse { @pointed_at = onto }
  @under_mouse = onto
}

// Scrolling takes a sentence from under the mouse too, so this leaves the choice to its next move.
pub fn leave_sentence(move: PointerEvent) {
  if not move.touch { @under_mouse = none }
}

// No move is heard outside the window.
pub fn leave_window(move: PointerEvent) {
  if not move.touch { @pointed_at = none }
}
