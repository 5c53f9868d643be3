// Files a finding about the part that was heard at one step.
import widgets/dialog { AlertDialog }
import ../rules/barriers { Defect }
import ../wording
import ./dialogs

pub view ReportDialog(step: Int, place: Str, heard: Str, already_filed: List<Defect>) {
  var defect: Defect? = none
  var note = ""

  // A plain Dialog would close at a stray click outside it, and lose the note.
  <AlertDialog aria-label="Report a barrier" on.close={dialogs.close()}>
    <h2>"Report a barrier"</h2>
    <form on.submit={dialogs.file_finding(step, @defect else return, @note)}>
      <p class="place">{place}</p>
      <p class="quote">{heard}</p>
      <fieldset>
        <legend>"What's wrong with it?"</legend>
        for choice in Defect.all {
          is_filed = already_filed.has(choice)
          <label class="choice">
            <input
              type="radio"
              name="defect"
              required
              disabled={is_filed}
              checked={@defect == choice}
              on.change={@defect = choice}
            />
            <span>
              <strong>{wording.defect_title(choice)}</strong>
              <small>
                if is_filed {
                  "You've already reported this."
                } else {
                  {wording.defect_symptom(choice)}
                }
              </small>
            </span>
          </label>
        }
      </fieldset>
      <label>
        "Note (optional)" <input maxlength="200" autocomplete="off" value={edit @note}/>
      </label>
      <footer>
        <button class="primary">"File the finding"</button>
        <button type="button" on.click={dialogs.close()}>"Cancel"</button>
      </footer>
    </form>
  </AlertDialog>
}
