// The findings that have been filed so far. Whether they're right is kept for the debrief.
import icons { Icon }
import ../rules/barriers { Defect }
import ../rules/earshot { Filed }
import ../session
import ../wording

pub view Notebook(findings: List<Filed>, suspects: List<Defect>) {
  claim before session.apply(command) { command is :withdraw(_) }

  <section class="notebook" aria-labelledby="notebook-title" tabindex="-1">
    <h2 id="notebook-title" aria-live="polite" aria-atomic="true">
      "Your findings ({findings.size})"
    </h2>
    if findings.is_empty() {
      <p class="muted">
        "When something gets in your way, press " <kbd>"R"</kbd> " in browse mode to report it."
      </p>
    }
    <ul>
      for at, finding in findings key (finding.step, finding.defect) {
        title = wording.defect_title(finding.defect)
        <li>
          <strong>{title}</strong>
          <button
            class="ghost icon small"
            aria-label="Withdraw finding {at + 1}, {title}"
            on.click={session.apply(:withdraw(at))}
          >
            <Icon name={icons.x}/>
          </button>
          <p class="place">{finding.place.text()}</p>
          <p class="heard">{finding.heard}</p>
          if not finding.note.is_empty() { <p>{finding.note}</p> }
        </li>
      }
    </ul>
    if not suspects.is_empty() {
      <h3 class="eyebrow">"Listen for"</h3>
      <dl>
        for defect in Defect.all.filter(kind => suspects.has(kind)) {
          <dt>{wording.defect_title(defect)}</dt>
          <dd>{wording.defect_symptom(defect)}</dd>
        }
      </dl>
    }
  </section>
}
