// Takes the view to where the person is working, and has the open dialogs return there.
//
// *Work* is a press, reading, or a key after which the view follows a caret or a focus. The
// camera's calls that follow those are internal to this folder, so a Magnifier can only make them
// through `follow_work`, and can't forget to tell the dialogs. The calls that it can make aren't
// work.

import ./attention { Attention }
import ./camera { Camera, Subject }
import ./dialogs { Dialogs }
import ./geometry { Point }

// How the view gets to the work. One that may be a jump has the id of the dialog that the person
// was at before the report, if any.
pub type Move =
  | to_press(Point, Int?)
  // To a caret, a focus, or the point where reading starts or resumes.
  | to(Subject, Int?)
  // Keeping up with reading, with no glide.
  | along_line(Subject)
  // Gliding on to the next line, or to one that reading was waiting for.
  | on_to_line(Subject)
  // The person is still working at what's followed.
  | stay

pub inline fn follow_work(
  move: Move,
  edit camera: Camera,
  edit dialogs: Dialogs,
  attention: Attention,
) {
  match move {
    :to_press(point, at) => camera.follow_press(point, at)
    :to(subject, at) => camera.follow(subject, at)
    :along_line(subject) => camera.track(subject)
    :on_to_line(subject) => camera.carry_on(subject)
    :stay => {}
  }

  dialogs.note_work(camera, attention)
}
