// The reader's keys. They're buttons too, for a phone or a mouse.
import widgets/shortcuts { KeyCaps, Keys }
import ../rules/navigation { Direction, Stride }
import ./controls
import ./dialogs
import ./key_map { keys_for }

table noun_for(stride: Stride) -> Str {
  :line     => "line"
  :tab_stop => "tab stop"
  :heading  => "heading"
  :field    => "field"
  :link     => "link"
}

pub view Keypad() {
  <section class="keypad" aria-label="Reader keys">
    <div class="strides">
      for stride in Stride.all {
        <div class="stride">
          <span class="eyebrow">{noun_for(stride)}</span>
          <MoveKey stride={stride} direction={:backward} word="Previous"/>
          <MoveKey stride={stride} direction={:forward} word="Next"/>
        </div>
      }
    </div>
    <div class="actions">
      <Key label="Activate" keys="enter" on.click={controls.perform(:activate)}/>
      <Key label="Say it again" keys="s" on.click={controls.perform(:listen)}/>
      <Key label="Elements list" keys="l" on.click={dialogs.open_list()}/>
      <Key label="Report a barrier" keys="r" on.click={dialogs.report_here()}/>
    </div>
  </section>
}

view MoveKey(stride: Stride, direction: Direction, word: Str) {
  <Key
    label={word}
    keys={keys_for(stride, direction)}
    aria-label="{word} {noun_for(stride)}"
    on.click={controls.perform(:move(stride, direction))}
  />
}

pub view Key(label: Str, keys: Keys, ...button) {
  <button type="button" ...>
    {label} <span class="caps" aria-hidden="true"><KeyCaps keys={keys}/></span>
  </button>
}
