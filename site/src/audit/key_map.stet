// What each key asks for, in each mode.
import widgets/shortcuts { Keys }
import ../rules/exercise { Gesture }
import ../rules/modes { Mode }
import ../rules/navigation { Direction, Stride }

pub type Intent = perform(Gesture) | report | list | leave

pub table keys_for(stride: Stride, direction: Direction) -> Keys {
  :line     | :forward  => "down"
  :line     | :backward => "up"
  :tab_stop | :forward  => "tab"
  :tab_stop | :backward => "shift+tab"
  :heading  | :forward  => "h"
  :heading  | :backward => "shift+h"
  :field    | :forward  => "f"
  :field    | :backward => "shift+f"
  :link     | :forward  => "k"
  :link     | :backward => "shift+k"
}

pub fn intent_of(keys: Str, current: Mode, is_in_reader: Bool) -> Intent? {
  // In focus mode, only these few keys can move the cursor or open a dialog, and none is a letter.
  claim if current != :browse
      and result is some(intent)
      and intent is not :perform(:choose(_) | :listen) {
    keys is "tab" | "shift+tab" | "enter" | "space" | "up" | "down" | "escape"
  }

  claim if keys == "escape" { result == :leave }

  // S is the way back to the reader, in either mode.
  if keys == "s" and not is_in_reader { return :perform(:listen) }

  // Outside the reader, these keys work the page's own buttons.
  if keys is "tab" | "shift+tab" | "enter" | "space" and not is_in_reader { return none }
  if is_shortcut(current, keys) { return shortcut_for(keys) }
  if current == :choosing { :perform(:choose(try modes.option_for(unshifted(keys)))) } else { none }
}

// In focus mode, most keys go to the answer instead. So does Space, except in the combo box.
table is_shortcut(mode: Mode, keys: Str) -> Bool {
  :browse   | _       => true
  _         | "tab" or "shift+tab" or "enter" or "up" or "down" or "escape" => true
  :choosing | "space" => true
  _         | _       => false
}

fn shortcut_for(keys: Str) -> Intent? {
  for stride in Stride.all {
    for direction in Direction.all {
      if keys == keys_for(stride, direction) { return :perform(:move(stride, direction)) }
    }
  }

  match keys {
    "enter" | "space" => :perform(:activate)
    "s" => :perform(:listen)
    "r" => :report
    "l" => :list
    "escape" => :leave
    else => none
  }
}

pub fn unshifted(keys: Str) -> Str { keys.strip_prefix("shift+") else keys }
