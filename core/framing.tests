const screen = Rect(0, 0, 1600, 800)
const view = Rect(400, 200, 400, 200)

fn framed(rect: Rect, direction: Direction = :left_to_right, room: Room = :around) -> Rect {
  frame(Item { rect, direction }, room, 10, view, screen)
}

test "the view stays put for something that's well inside it" {
  expect framed(Rect(500, 250, 80, 20), each(Direction.all)) == view
}

test "the view moves just far enough to show an item with its margin" {
  expect framed(Rect(900, 250, 80, 20)) == Rect(620, 200, 400, 200)
  expect framed(Rect(100, 100, 80, 20)) == Rect(60, 80, 400, 200)
}

test "margins give way to the item and to the screen" {
  expect framed(Rect(900, 500, 380, 200)) == Rect(890, 500, 400, 200)
  expect framed(Rect(1590, 0, 10, 10)) == Rect(1200, 0, 400, 200)
}

test "room is left on the side where writing goes on" {
  expect framed(Rect(749, 250, 1, 20), :left_to_right, :ahead(30)) == Rect(470, 200, 400, 200)
  expect framed(Rect(450, 250, 1, 20), :right_to_left, :ahead(30)) == Rect(330, 200, 400, 200)

  vertical = each(Direction.vertical_right_to_left, Direction.vertical_left_to_right)
  expect framed(Rect(500, 369, 20, 1), vertical, :ahead(30)) == Rect(400, 230, 400, 200)
}

test "an item that's too large is shown from where its reading begins" {
  page = Rect(100, 50, 1000, 700)
  expect framed(page, :left_to_right) == Rect(100, 50, 400, 200)
  expect framed(page, :right_to_left) == Rect(700, 50, 400, 200)
  expect framed(page, :vertical_right_to_left) == Rect(700, 50, 400, 200)
  expect framed(page, :vertical_left_to_right) == Rect(100, 50, 400, 200)
}

test "an item that's only too wide keeps its margins above and below" {
  expect framed(Rect(100, 500, 1000, 20), :right_to_left) == Rect(700, 340, 400, 200)
}

test "framing the same thing again doesn't move the view" (
  item: Item,
  room: Room,
  margin: Percent,
) {
  once = frame(item, room, margin, view, screen)
  expect frame(item, room, margin, once, screen) == once
}

fn gazing(rect: Rect, offset: Size, direction: Direction = :left_to_right) -> Rect {
  frame_gaze(Gaze { line: Item { rect, direction }, offset }, 10, view, screen)
}

test "the view rests at both ends of a line, and keeps the gaze in its middle between them" {
  line = Rect(100, 500, 1000, 20)
  expect gazing(line, each(0, 160)) == Rect(60, 410, 400, 200)
  expect gazing(line, 500) == Rect(400, 410, 400, 200)
  expect gazing(line, each(840, 999)) == Rect(740, 410, 400, 200)
}

test "a short line is read without moving" {
  expect gazing(Rect(100, 500, 300, 20), each(0, 299)) == Rect(60, 410, 400, 200)
}

test "a line from right to left is read from its right end" {
  line = Rect(100, 500, 1000, 20)
  expect gazing(line, 0, :right_to_left) == Rect(740, 410, 400, 200)
  expect gazing(line, 999, :right_to_left) == Rect(60, 410, 400, 200)
}

test "a vertical line is read downward" {
  column = Rect(900, 100, 20, 600)
  expect gazing(column, 0, :vertical_right_to_left) == Rect(710, 80, 400, 200)
  expect gazing(column, 599, :vertical_right_to_left) == Rect(710, 520, 400, 200)
}
