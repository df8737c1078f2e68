// Rules about the caret and the focus.

part of proved

// Typing brings the caret into view within one glide, whatever was followed before.
pub fn typing_shows_caret(edit lens: Magnifier, reported: Rect, caret: Item) {
  proved require lens.is_settled(), not lens.is_dialog_waiting(), lens.caret() != caret
  proved require on_screen(reported, lens.screen()) == caret.rect

  claim lens.is_settled() and lens.following() == :caret and shows(lens.view(), caret)
  claim leaves_room(lens.view(), caret, lens.options().room_ahead, lens.screen())

  lens.key_pressed(:typing)
  lens.caret_moved(reported, caret.direction)
  prove not lens.is_dialog_waiting() and lens.following() == :caret
  prove lens.settles_within(lens.options().glide_time)
  _ = lens.advance(lens.options().glide_time)
}

// Tabbing to a new item that has no caret brings it into view within one glide.
pub fn tabbing_shows_focus(edit lens: Magnifier, reported: Rect, focus: Item) {
  proved require lens.is_settled(),
    not lens.is_dialog_waiting(),
    lens.focus() != focus,
    lens.caret() is none
  proved require on_screen(reported, lens.screen()) == focus.rect

  claim lens.is_settled() and lens.following() == :focus and shows(lens.view(), focus)

  lens.key_pressed(:command)
  lens.focus_moved(reported, focus.direction)
  prove not lens.is_dialog_waiting() and lens.following() == :focus
  prove lens.settles_within(lens.options().glide_time)
  _ = lens.advance(lens.options().glide_time)
}

// A typing key goes to a caret that stands anywhere in the focused item, from before its first
// letter to after its last, even if the key doesn't move it.
pub fn typing_finds_unmoved_caret(edit lens: Magnifier, caret: Item, field: Item) {
  proved require lens.caret() == caret, lens.focus() == field, stands_in(caret, field.rect)

  claim lens.following() == :caret and shows(lens.destination(), caret)

  lens.key_pressed(:typing)
}

spec fn stands_in(caret: Item, field: Rect) -> Bool {
  rect = caret.rect
  rect.is_proper()
    and if caret.direction.is_vertical {
      field.y <= rect.y <= field.bottom() and rect.x < field.right() and field.x < rect.right()
    } else {
      field.x <= rect.x <= field.right() and rect.y < field.bottom() and field.y < rect.bottom()
    }
}

// Once 500 ms have passed, and whatever else happens short of a report of the focus, a caret that's
// hidden or leaves the screen changes neither the view, the way back nor a dialog's return.
pub fn late_hidden_caret_moves_nothing(
  edit lens: Magnifier,
  pause: Interval,
  calls: [Call],
  gone_to: Rect?,
) -> ProofOnly<Bool> {
  proved require pause >= 500ms
  proved require if gone_to is some(rect) { on_screen(rect, lens.screen()) is none }

  claim result

  _ = lens.advance(pause)
  for call in calls {
    invariant not lens.owes_focus() and lens.screen() == (old lens).screen()

    if call is not :focus(_) { make(edit lens, call) }
  }

  spec before = lens
  if gone_to is some(rect) { lens.caret_moved(rect) } else { lens.caret_hidden() }
  proof_only(lens.has_same_places_as(before))
}
