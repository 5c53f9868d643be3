// The reader's mode, and the gestures that its keys and buttons make.
import ../rules/exercise { Gesture }
import ../rules/modes { Mode }
import ../session
import ./held_keys
import ./said_together
import ./spelling

pub var mode = Mode.browse

// This tells one typing box from the next, when Tab goes straight from field to field.
pub var box_number = 0

// Goes back to browse mode with nothing half typed, as a reload does.
pub fn reset() {
  @mode = :browse
  said_together.start_afresh()
  forget_keys()
}

// A click or a gesture ends whatever the keys before it had begun.
pub fn forget_keys() {
  spelling.break_off()
  held_keys.forget()
}

pub fn perform(asked: Gesture) {
  claim before session.apply(command) {
    command == :perform(asked)
      or command is :perform(:type_in(_))
      or (asked is :move(:line, _) and command is :perform(:choose(_)))
  }

  node = session.earshot()?.node else return
  forget_keys()
  is_leaving_answer = hand_in() and asked is :move(_, _)
  if @mode.gesture_for(asked, node) is some(gesture) {
    error_step = if is_leaving_answer { session.earshot()?.error_step() } else { none }
    said_together.start_afresh(error_step: error_step)
    session.apply(:perform(gesture))
  }

  reached = session.earshot()?.node else return
  set_mode(@mode.after(asked, reached))
  if asked != :listen { @box_number += 1 }
  Window.focus(if @mode is :typing(_) { "draft" } else { "reader" })
}

fn set_mode(next: Mode) {
  if next.title() != @mode.title() and session.earshot() is some(earshot) {
    said_together.add_mode_name(earshot.latest_step())
  }

  @mode = next
}

pub fn set_draft(text: Str) { @mode = :typing(text) }

// As in a real form, what was typed stays in the field however the tester leaves it. Returns
// false if there was nothing new.
fn hand_in() -> Bool {
  claim before session.apply(command) { command is :perform(:type_in(_)) }
  claim before session.apply(_) { Mode.changed_answer returned some(_) }

  node = session.earshot()?.node else return false
  answer = @mode.changed_answer(node) else return false
  session.apply(:perform(:type_in(answer)))
  true
}

pub fn leave_focus_mode() {
  _ = hand_in()
  set_mode(:browse)
}
