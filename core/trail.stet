// The spots that the view has jumped away from, oldest first. jumps.stet decides which to add.

import ./geometry { Rect }
import ./options { SpotCount }
import ./pane { Distance, Viewport }
import ./place { Place }

internal type Trail {
  // Bookmarks share this list, since one is made for each key and each frame of reading.
  pub readonly spots: Frozen<List<Place>> = Frozen.of([]),
}

internal fn Trail.new() -> Trail { Trail {} }

internal fn Trail.ends_at(self, spot: Place) -> Bool { is_last(spot, @spots) }

fn is_last(spot: Place, spots: [Place]) -> Bool {
  spots.last() is some(last) and last.is_same_as(spot)
}

// Adds a spot after at most `kept` older ones. It's an extra, since the view may stay on it.
internal fn Trail.add(edit self, spot: Place, kept: SpotCount) {
  claim @spots.last() == spot

  @drop_oldest(leaving: kept)
  @spots.edit_value(spots => spots.push(spot))
}

internal fn Trail.replace_newest(edit self, spot: Place) {
  claim @spots.last() == spot

  @drop_newest()
  @spots.edit_value(spots => spots.push(spot))
}

// Adds a spot behind this many newer ones, unless it's there already or too old to be kept.
internal fn Trail.add_behind(edit self, spot: Place, newer: Size, kept: SpotCount) {
  if newer > min(@spots.size, kept) { return }
  at = @spots.size - newer
  if is_last(spot, @spots[..at]) or @spots.get(at)?.is_same_as(spot) == true { return }
  @drop_oldest(leaving: kept)
  @spots.edit_value(spots => spots.insert(spots.size - newer, spot))
}

internal fn Trail.drop_newest(edit self) { _ = @spots.edit_value(spots => spots.pop()) }

// Drops the latest visit to a spot, and every spot since. That spot counts among those kept.
internal fn Trail.drop_back_to(edit self, spot: Place, kept: SpotCount) {
  if @spots.find_last_where(each => each == spot) is some(at) {
    @spots.edit_value(spots => spots.truncate(at))
  }

  @drop_oldest(leaving: kept - 1)
}

fn Trail.drop_oldest(edit self, leaving: Int) {
  require leaving >= 0

  if @spots.size > leaving {
    @spots.edit_value(spots => spots.remove_range(0, spots.size - leaving))
  }
}

// Moves the spots that belong to a pane.
internal fn Trail.scroll(edit self, viewport: Viewport, distance: Distance) {
  claim @spots.last() == (old @spots).last()?.after(viewport, distance)

  @spots.edit_value(spots => move_all(edit spots, viewport, distance))
}

fn move_all(edit spots: [Place], viewport: Viewport, distance: Distance) {
  claim every at, spot in spots { spot == (old spots)[at].after(viewport, distance) }

  for edit spot in spots { spot = spot.after(viewport, distance) }
}

// A spot to return to, and the way back from there. The spot alone wouldn't say how much of the
// trail to forget, since the view often comes to the same spot twice.
pub data Bookmark {
  spot: Place,
  spots: Frozen<List<Place>>,
  // How many of those came before it.
  earlier: Size,
  // What was really in view, which may have been an overview.
  seen: Rect,
}

internal fn Trail.bookmark(self, spot: Place, seen: Rect) -> Bookmark {
  earlier = if @ends_at(spot) { @spots.size - 1 } else { @spots.size }
  Bookmark { spot, spots: @spots, earlier, seen }
}

// Returns the way back from a bookmark's spot.
internal fn Trail.before(bookmark: Bookmark) -> Trail {
  var spots = bookmark.spots
  spots.edit_value(all => all.truncate(bookmark.earlier))
  Trail { spots }
}

pub fn Bookmark.scroll(edit self, viewport: Viewport, distance: Distance) {
  @spot = @spot.after(viewport, distance)
  @spots.edit_value(spots => move_all(edit spots, viewport, distance))
}
