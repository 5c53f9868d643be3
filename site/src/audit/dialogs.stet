// Which of the exercise's dialogs is open, and what can be done from each.
import ../rules/barriers { Defect }
import ../rules/elements { Row }
import ../session
import ./controls

pub type OpenDialog = way_out | report(step: Int) | list(chosen: Row)

pub var showing: OpenDialog? = none

pub fn open(which: OpenDialog) {
  controls.leave_focus_mode()
  @showing = which
}

pub fn close(focus: Str = "reader") {
  @showing = none
  Window.focus(focus)
}

pub fn reset() { @showing = none }

pub fn report_here() {
  // This comes first, since an answer that's handed in is the line to report.
  controls.leave_focus_mode()
  open(:report(session.earshot()?.latest_step() else return))
}

pub fn file_finding(step: Int, defect: Defect, note: Str) {
  claim before session.apply(command) { command == :report(step, defect, note) }

  session.apply(:report(step, defect, note))
  close()
}

pub fn open_list() { open(:list(Row { sublist: :headings })) }

pub fn look_at(row: Row) {
  claim session.apply never called

  @showing = :list(row)
  Window.focus("rows")
}

pub fn go_to(row: Row) {
  claim before session.apply(command) {
    command == :perform(:jump(row)) or command is :perform(:type_in(_))
  }

  close()
  controls.perform(:jump(row))
}

pub fn lift() {
  claim before session.apply(command) { command is :perform(:lift | :type_in(_)) }

  close()
  controls.perform(:lift)
}

pub fn finish() {
  claim session.apply(:finish) called

  @showing = none
  session.apply(:finish)
}
