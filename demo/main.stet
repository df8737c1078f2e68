// Plays a short session on a pretend screen of text, and prints what the person would see.

import magnifier { Line, Magnifier, Point, Rect }

const cell_width = 8
const cell_height = 16
const frame_time = 16ms

type Column = Int where 0 <= it <= 96
type Row = Int where 0 <= it <= 20

const letter = [
  "Dear Ines,",
  "The tide was out when we reached the causeway, so we walked across.",
  "By noon the whole island smelled of gorse and warm stone.",
]

const message = [
  "+----------------------------+",
  "| The battery is low.        |",
  "|                            |",
  "|                     [ OK ] |",
  "+----------------------------+",
]

// A screen of 96 by 20 characters, and the magnifier that looks at it.
type Desk { rows: List<Text>, lens: Magnifier, report: Text = "" }

fn cells(column: Column, row: Row, columns: Column, rows: Row) -> Rect {
  Rect(column * cell_width, row * cell_height, columns * cell_width, rows * cell_height)
}

fn Desk.write(edit self, column: Column, row: Row, text: Str) {
  line = @rows[row]
  @rows[row] = line[..column] + text + line[column + text.size..]
}

// A real magnifier would enlarge the rectangle that each `advance` returns.
fn Desk.wait(edit self, time: Duration) {
  for _ in 0..(time / frame_time) { _ = @lens.advance(frame_time) }
}

// Adds the characters that are in view to the report.
fn Desk.show(edit self, caption: Str) {
  view = @lens.view()
  (left, right) = (view.x / cell_width, view.right() / cell_width)
  @report.add("{caption}\n  following {@lens.following().name}, at ({view.x}, {view.y})\n")
  for row in @rows[view.y / cell_height..view.bottom() / cell_height] {
    @report.add("  :{row[left..right]}:\n")
  }

  @report.add("\n")
}

// Types a line, while a hand trembles on the mouse.
fn Desk.type_line(edit self, row: Row, text: Str) {
  for at in 0..text.size {
    @lens.key_pressed(:typing)
    @write(4 + at, row, text[at..at + 1])
    @lens.caret_moved(cells(5 + at, row, 0, 1))
    @lens.pointer_moved(Point(600 + at % 7, 250 - at % 5))
    @wait(150ms)
  }

  @wait(500ms)
}

fn Desk.write_letter(edit self) {
  for at, text in letter { @type_line(2 + at, text) }
  @show("Typing leaves room ahead, and a trembling pointer is ignored.")

  @write(12, 17, "Send   Save   Discard")
  @lens.pointer_moved(Point(180, 280))
  @wait(500ms)
  @show("A real move of the pointer takes the view.")

  _ = @lens.go_back()
  @wait(500ms)
  @show("One call goes back.")
}

fn Desk.answer_dialog(edit self) {
  for at, text in message { @write(60, 12 + at, text) }
  @lens.dialog_opened(1, cells(60, 12, 30, 5))
  @lens.focus_moved(cells(82, 15, 6, 1))
  @wait(500ms)
  @show("A dialog that's too wide is shown from where it begins.")

  @lens.key_pressed(:command)
  @lens.dialog_closed(1)
  @wait(500ms)
  @show("Closing it returns to the letter.")
}

fn Desk.read_letter(edit self) {
  lines = List.filled_by(letter.size, at => Line { rect: cells(4, 2 + at, letter[at].size, 1) })
  _ = @lens.start_reading(lines, from: 1)
  while @lens.is_reading() {
    @wait(500ms)
    @show("Reading pans along each line in turn.")
    @wait(1200ms)
  }
}

fn play() -> Text {
  lens = Magnifier(cells(0, 0, 96, 20), zoom: 400)
  var desk = Desk { rows: List.filled(20, " ".repeat(96)), lens }
  desk.write_letter()
  desk.answer_dialog()
  desk.read_letter()
  desk.report
}

fn main() { Console.print(play().trim_end()) }
