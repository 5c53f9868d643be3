// The pretend screen reader. It's given announcements, and nothing else about the form.
import ../rules/speech { Announcement }
import ./caption { Caption }
import ./controls

// Older lines aren't drawn, so that a held key can't slow the page down.
const lines_shown = 100

pub view Reader(transcript: List<Announcement>) {
  live latest = transcript.size - 1

  <section class="reader" aria-label="Pretend screen reader">
    <div class="history" follow={transcript.size}>
      <p class="opening">"The form is hidden. Press ↓ to hear its next line."</p>
      <ol aria-label="Earlier announcements">
        for step in max(0, @latest - lines_shown)..@latest {
          <li value={step + 1}><span class="line">{transcript[step].text()}</span></li>
        }
      </ol>
    </div>
    <div
      id="reader"
      role="application"
      aria-label="Reader"
      tabindex="0"
      autofocus
      on.keydown={controls.press(event, is_in_reader: true)}
    >
      <div aria-live="polite"><Caption key={@latest} heard={transcript[@latest]}/></div>
    </div>
  </section>
}
