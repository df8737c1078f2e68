// Rules about going back after a jump or an overview.

part of proved

// Whatever makes the view jump from a spot where it had come to rest, `go_back` returns exactly
// there. The only moves that aren't jumps are a followed pointer's pushes, a followed caret's small
// ones, and reading's own. A caret or a focus that moves during a scroll that's a jump is part of
// that jump. During any other scroll, only a followed focus's small move may leave no spot.
pub fn going_back_undoes_jump(edit lens: Magnifier, call: Call) -> ProofOnly<Bool> {
  proved require lens.is_at_rest()
  proved require if lens.is_drifting() { call is not :caret(_) | :hide_caret | :focus(_) }

  // These are ways back themselves, or only adjust the view of the same thing.
  proved require call is not :back | :close(_) | :zoom(_) | :options(_)

  claim result

  (spot, followed) = (lens.destination(), lens.following())
  spec before = lens
  make(edit lens, call)
  to = lens.destination()
  is_small = (to.x - spot.x).abs() <= spot.width / 4 and (to.y - spot.y).abs() <= spot.height / 4
  is_pan = match followed {
    :pointer => match call {
      :click(point) => spot.contains(point.pixel()) or not lens.screen().contains(point.pixel())
      else => call is :pointer(_)
    }
    :caret => is_small
    :text => call is :wait(_) | :scroll(_, _)
    :nothing | :focus | :dialog => false
  }

  spec is_no_jump = to == spot
    or (is_pan and lens.following() == followed)
    or lens.has_followed_focus_along_since(before)

  // The call has left the way back, so going back only has to follow it.
  prove is_no_jump or lens.previous_spot() == spot
  has_gone_back = lens.go_back()
  proof_only(is_no_jump or (has_gone_back and lens.destination() == spot))
}

// Whatever happens during an overview, zooming in again either lands exactly where the person was,
// or leaves that one step back. If that text has scrolled, it's the text that's one step back.
pub fn overview_keeps_place(edit lens: Magnifier, zoom: Zoom, calls: [Call]) -> ProofOnly<Bool> {
  proved require lens.has_zoom(zoom), lens.destination() != lens.screen(), not lens.is_zooming()

  claim result

  spec var place = lens.place()
  lens.set_zoom(100)
  for call in calls {
    invariant lens.before_overview() == place and lens.screen() == (old lens).screen()
    invariant place.view == (old lens).destination()

    if call is :scroll(pane, distance) {
      spec place = lens.after_scroll(place, pane, distance)
    }

    if call is not :zoom(_) { make(edit lens, call) }
  }

  lens.set_zoom(zoom)
  prove if place.is_in_reach() { lens.screen().contains(place.spot()) }
  prove lens.view().width == place.view.width and lens.view().height == place.view.height
  spec is_there = place.is_in_reach() and lens.destination() == place.spot()
  prove is_there or lens.previous_place() == place
  has_gone_back = lens.go_back()
  proof_only(is_there or (has_gone_back and lens.has_gone_back_to(place)))
}
