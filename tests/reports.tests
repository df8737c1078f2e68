// Reports that one key or press causes, which generated sessions deliver in varying orders.

import magnifier { Magnifier, Rect }

pub type Report = open(Int, Rect) | close(Int) | focus(Rect) | caret(Rect?)

// Lets some time pass, and then makes a report.
pub fn deliver(edit lens: Magnifier, report: Report, after: Duration) {
  _ = lens.advance(after)
  match report {
    :open(id, rect) => lens.dialog_opened(id, rect)
    :close(id) => lens.dialog_closed(id)
    :focus(rect) => lens.focus_moved(rect)
    :caret(some(rect)) => lens.caret_moved(rect)
    :caret(none) => lens.caret_hidden()
  }
}
