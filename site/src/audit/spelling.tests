// Typing an option's name in the combo box, by example and against a plain model of the rule.
import random
import test_tabs { BrowserTab, css }
import ../tester { announcement_count, begin, category_line, finish, heard, hold, press, type_keys }

with test_tabs

test "typing an option's name chooses it, once" {
  set_time_limit(120s)
  tab = begin("Warm-up", 1)
  press(tab, "f f f f f f enter")
  type_keys(tab, "Travel")
  expect heard(tab) == category_line("Travel")
  type_keys(tab, "mealshotelequipment")
  expect tab.texts(css(".line, .spoken"))[7..]
    == ["Travel", "Meals", "Hotel", "Equipment"].map(category_line)
  finish(tab)
  expect announcement_count(tab) == "11"
}

test "a letter that doesn't spell on, or that follows another key, chooses afresh" {
  set_time_limit(120s)
  tab = begin("Warm-up", 1)
  press(tab, "f f f f f f enter t t e m e up e")
  expect tab.texts(css(".line, .spoken"))[7..]
    == ["Travel", "Travel", "Equipment", "Meals", "Meals", "Equipment"].map(category_line)
  finish(tab)
  expect announcement_count(tab) == "13"
}

test "leaving the combo box, Backspace and a reload each break off the spelling" {
  set_time_limit(120s)
  tab = begin("Warm-up", 1)
  for (keys, letters, option) in [
    ("f f f f f f enter", "tr", "Travel"),
    ("tab shift+tab", "ave", "Equipment"),
    ("h", "o", "Hotel"),
    ("backspace", "tr", "Travel"),
  ] {
    press(tab, keys)
    type_keys(tab, letters)
    expect heard(tab) == category_line(option)
  }

  tab.reload()
  press(tab, "enter")
  type_keys(tab, "ave")
  expect heard(tab) == category_line("Equipment")
  finish(tab)
  expect announcement_count(tab) == "14"
}

const names: List<Text> = ["meals", "hotel", "travel", "equipment"]

// `name` is the option that a letter last chose, and `spelled` is how much of it has been typed.
data Model { chosen: List<Text> = [], name: Text = "", spelled: Int = 0 }

fn Model.type(edit self, letter: u8) {
  if @name.bytes.get(@spelled) == letter {
    @spelled += 1
    return
  }

  @name = names.first_where(name => name[0] == letter) else ""
  @spelled = 1
  if not @name.is_empty() { @chosen.push(@name) }
}

// None of these chooses an option, or takes the focus from the reader.
type Interruption = shift | held_letter | control | digit | left | shortcut | click

fn interrupt(tab: BrowserTab, edit model: Model, interruption: Interruption) {
  match interruption {
    :shift => tab.press("shift")
    :held_letter => {}
    :control => tab.press("ctrl")
    :digit => tab.press("7")
    :left => tab.press("left")
    :shortcut => tab.press("alt+e")
    :click => tab.click(css(".piece.name"))
  }

  if interruption is not :shift | :held_letter { model.name = "" }
}

test "whatever is typed in the combo box, and whatever comes between, the choices are the model's" {
  set_time_limit(120s)
  var rng = random.new(1), model = Model {}
  tab = begin("Warm-up", 1)
  press(tab, "f f f f f f enter")

  // Each name is broken into once by each interruption, before a letter that would choose afresh.
  for interruption in Interruption.all {
    for name in names {
      word = name + ["", "", "e", "x", "t"][rng.below(5)]
      break_at = name.find_last('e') else panic("every name has an e")
      for at, letter in word.bytes {
        if at == break_at { interrupt(tab, edit model, interruption) }
        key = if rng.below(3) == 0 { "{Char(letter)}".upper_ascii() } else { "{Char(letter)}" }
        hold(tab, key, repeats: if interruption == :held_letter { 1 } else { 0 })
        model.type(letter)
      }
    }
  }

  expect tab.texts(css(".line, .spoken"))[7..].map(line => line.lower_ascii())
    == model.chosen.map(name => "category, combo box, {name}, required")
}
