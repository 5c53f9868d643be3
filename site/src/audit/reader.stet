// The pretend screen reader. It shows the announcements, the mode, and either the typing box or a
// prompt that suits the current role.
import browser
import icons { Icon }
import ../rules/speech { Announcement, Role }
import ./caption { Caption }
import ./controls
import ./dialogs
import ./keyboard
import ./said_together

// Older lines aren't drawn, so that a held key can't slow the page down.
const lines_shown = 100

// The caption has the lines from step `first_said` to step `latest`.
pub view Reader(transcript: List<Announcement>, first_said: Int, latest: Int, role: Role) {
  task keep_in_view {
    restart on latest, controls.mode, dialogs.showing

    show_announcement()
  }

  // After a reload, the router scrolls the page back to where it was, which undoes the task above.
  task show_after_reload {
    _ = await Window.next_frame()
    show_announcement()
  }

  <section class="reader" aria-label="Pretend screen reader">
    // Not every browser gives a box that scrolls a place in the Tab order by itself.
    <div
      class="history"
      role="region"
      aria-label="Transcript"
      tabindex="0"
      follow={transcript.size}
    >
      <p class="opening">
        "The form is back here in the dark. Arrows read every line, and the other keys skip ahead."
      </p>
      <ol aria-label="Earlier announcements">
        for step in max(0, latest - lines_shown)..latest {
          <li value={step + 1}>
            // A hundred of these would clog the Tab order, and R does their job for a keyboard.
            <button
              class="ghost icon small"
              tabindex="-1"
              title="Report this line"
              aria-label="Report line {step + 1}"
              on.click={dialogs.open(:report(step))}
            >
              <Icon name={icons.flag}/>
            </button>
            <span class="line">{transcript[step].text()}</span>
          </li>
        }
      </ol>
    </div>
    // The reader keeps Tab for itself, so it's left out of the page's own Tab order.
    <div
      id="reader"
      role="application"
      aria-label="Reader"
      tabindex="-1"
      autofocus
      on.keydown={keyboard.handle(event, is_in_reader: true)}
      on.focus={if controls.mode is :typing(_) { Window.focus("draft") }}
    >
      <p id="mode">
        <strong class="badge" class.primary={controls.mode != :browse}>
          {controls.mode.title()}
        </strong>
        if controls.mode != :browse { <span>"Press Enter to leave."</span> }
      </p>
      <div id="announcement" aria-live="polite">
        <div id="announcement-start"></div>
        for step in first_said..=latest { <Caption heard={transcript[step]}/> }
        if said_together.has_mode_name(latest) {
          <p class="sr-only new-mode">{controls.mode.title()}</p>
        }
      </div>
      if controls.mode is :typing(draft) {
        <label class="prompt">
          "Type, and then press Enter"
          <input
            id="draft"
            key={controls.box_number}
            maxlength="40"
            autocomplete="off"
            spellcheck="false"
            value={draft}
            on.mount={element.select()}
            on.input={
              controls.set_draft(value)

              // Typing over the old answer may leave it the same, which the task wouldn't notice.
              show_announcement()
            }
          />
        </label>
      } else {
        <p class="prompt when-focused">
          if controls.mode == :choosing {
            "Press ↓, ↑ or a letter to choose."
          } else {
            {prompt_for(role)}
          }
        </p>
        <p class="prompt when-unfocused">
          "Press S, or click this panel, to come back to the reader."
        </p>
      }
    </div>
  </section>
}

fn show_announcement() {
  // Each of these matters more than the one before, so it wins if they don't all fit.
  for id in ["reader", "announcement", "announcement-start", "mode", "draft"] {
    Window.scroll_into_view(id)
  }
}

table prompt_for(role: Role) -> Str {
  :text_field                               => "Press Enter to type here."
  :combo_box                                => "Press Enter to choose an option."
  :checkbox                                 => "Press Space to tick or clear it."
  :file_button or :toggle_button or :button => "Press Enter to use it."
  :link                                     => "Links don't leave the form in this exercise."
  :text or :heading(_) or :alert            => "Press ↓ to read on."
}
