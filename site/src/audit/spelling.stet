// Keeps the combo box's option while its name is being typed, so that "travel" doesn't end on
// Equipment.
import ../rules/modes { Mode }
import ./key_map { unshifted }

// This is what has been typed of an option's name, if nothing else has been done since.
var spelled = ""

// `keys` is the letter that has just chosen an option.
pub fn start(keys: Str) { @spelled = unshifted(keys) }

// Call this for each new key. It returns true for the name's next letter, and any other key breaks
// the spelling off.
pub fn go_on(keys: Str?, mode: Mode) -> Bool {
  if mode == :choosing
      and keys is some(key)
      and modes.spell_on(@spelled, unshifted(key)) is some(longer) {
    @spelled = longer
    return true
  }

  break_off()
  false
}

pub fn break_off() { @spelled = "" }
