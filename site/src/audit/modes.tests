// How focus mode starts and ends, and what the keys do in it.
import test_tabs { css }
import ../tester {
  announcement_count, begin, category_line, choose, finish, heard, is_typing, mode, press,
  type_keys,
}

with test_tabs

test "a tester can Tab to a field and type, and what's typed replaces the old answer" {
  set_time_limit(120s)
  tab = begin("Warm-up", 1)
  press(tab, "tab tab")
  type_keys(tab, "Robin Okafor")
  press(tab, "tab")
  type_keys(tab, "20417")
  press(tab, "shift+tab")
  expect heard(tab) == "Full name, edit, Robin Okafor, required"
  expect tab.value(css("#draft")) == "Robin Okafor"
  press(tab, "r o tab 7 enter")
  expect tab.texts(css(".line"))[6..] == [
    "Full name, edit, Robin Okafor, required",
    "Full name, edit, ro, required",
    "Staff number, edit, 20417, required",
  ]
  expect heard(tab).starts_with("Staff number, edit, 7, required") and not is_typing(tab)
}

test "while typing, letters are text, and Tab keeps them and moves on" {
  tab = begin("Warm-up", 1)
  press(tab, "f enter h space k f tab")
  expect tab.texts(css(".line")).last() == "Full name, edit, h kf, required"
  expect heard(tab) == "Staff number, edit, blank, required"
  press(tab, "shift+tab end backspace s enter")
  expect heard(tab) == "Full name, edit, h ks, required"
}

test "passing through fields hands nothing in, and sets off no error" {
  set_time_limit(120s)
  tab = begin("First audit", 3)
  expect tab.texts(css("#mode")) == ["Browse mode"]
  for expected in ["Browse", "Focus", "Focus", "Browse", "Browse", "Focus", "Focus"] {
    press(tab, "tab")
    expect mode(tab) == "{expected} mode"
  }

  expect tab.texts(css("#mode span")) == ["Press Enter to leave."]
  for _ in 0..5 { press(tab, "shift+tab") }
  expect heard(tab) == "Full name, edit, blank, required" and is_typing(tab)
  press(tab, "enter")
  expect mode(tab) == "Browse mode" and not tab.screen().contains("invalid")
  finish(tab)
  expect announcement_count(tab) == "13"
  expect tab.has_text(css(".trigger"), "You never set it off.")
}

test "spaces at an answer's ends don't change it, and nor does typing it again" {
  set_time_limit(120s)
  tab = begin("Warm-up", 1)
  press(tab, "tab tab space space tab x enter")
  press(tab, "enter space x space tab shift+tab end space escape")
  expect tab.texts(css(".line, .spoken"))[2..] == [
    "Full name, edit, blank, required",
    "Staff number, edit, blank, required",
    "Staff number, edit, x, required, invalid entry: Use exactly five digits",
    "Pay with my salary, toggle button, pressed",
    "Staff number, edit, x, required, invalid entry: Use exactly five digits",
  ]
}

test "an answer that's wiped out is handed in" {
  tab = begin("Warm-up", 1)
  press(tab, "tab tab x enter enter backspace enter")
  expect heard(tab) == "Full name, edit, blank, required, invalid entry: Tell us who you are"
}

test "a refused claim starts focus mode, and one Escape opens the way out" {
  set_time_limit(120s)
  tab = begin("First audit", 6)
  press(tab, "shift+f enter")
  expect heard(tab) == "Full name, edit, blank, required, invalid entry: Tell us who you are"
  expect mode(tab) == "Focus mode"
  type_keys(tab, "Robin")
  press(tab, "escape")
  choose(tab, "Carry on")
  expect heard(tab) == "Full name, edit, Robin, required" and mode(tab) == "Browse mode"
}

test "any other move, any dialog and a reload end focus mode" {
  set_time_limit(120s)
  tab = begin("Warm-up", 1)

  // Each of these ends on a text field.
  press(tab, "tab tab down")
  expect tab.count(css("#draft")) == 0
  for button in ["Previous field", "Next line", "Report line 1", "Report a barrier", "Way out"] {
    press(tab, "enter")
    expect is_typing(tab)
    tab.click(button)
    if tab.count(css("dialog")) > 0 { press(tab, "escape") }
    expect tab.texts(css(".piece.role")) == ["edit"] and tab.count(css("#draft")) == 0
  }

  tab.click("Previous tab stop")
  expect is_typing(tab)
  tab.reload()
  expect heard(tab) == "Full name, edit, blank, required" and tab.count(css("#draft")) == 0
}

test "typing goes on after Say it again, a click on the panel, or S from outside it" {
  set_time_limit(120s)
  tab = begin("Warm-up", 1)
  press(tab, "tab tab a space")
  tab.click("Say it again")
  expect heard(tab) == "Full name, edit, a, required"
  press(tab, "h")
  tab.click(css(".piece.name"))
  press(tab, "f")
  tab.click(css("#task-title"))
  press(tab, "h f k r s r enter")
  expect heard(tab) == "Full name, edit, a hfr, required"
}

test "in the combo box, the arrows and first letters choose, and other letters do nothing" {
  set_time_limit(120s)
  tab = begin("Warm-up", 1)
  press(tab, "f f f f f f enter up h r down down down enter h")
  expect tab.texts(css(".line"))[6..]
    == ["nothing selected", "Meals", "Hotel", "Travel", "Equipment", "Equipment"].map(category_line)
  expect heard(tab) == "Proof of purchase, heading level 2"
  finish(tab)
  expect announcement_count(tab) == "13"
}

test "the keypad's Line and Activate buttons choose and leave, and its others move" {
  set_time_limit(120s)
  tab = begin("Warm-up", 1)
  press(tab, "h h f f")
  for button in [
    "Activate", "Next line", "Previous line", "Say it again", "Next line", "Previous line",
    "Activate", "Next line", "Previous tab stop", "Next line", "Next heading",
  ] {
    tab.click(button)
  }

  expect tab.texts(css(".line"))[5..]
    == ["Meals", "Meals", "Meals", "Hotel", "Meals"].map(category_line)
      + ["Amount, edit, blank, required", category_line("Meals"), category_line("Hotel")]
  expect heard(tab) == "Proof of purchase, heading level 2"
}

test "in focus mode, no letter moves the cursor or opens a dialog" {
  set_time_limit(120s)
  letters = each("abcdefghijklmnopqrstuvwxyz", "ABCDEFGHIJKLMNOPQRSTUVWXYZ")
  tab = begin("Warm-up", 1)
  press(tab, "h h tab")
  type_keys(tab, letters)
  expect tab.value(css("#draft")) == letters and tab.count(css(".line")) == 3
  press(tab, "tab")
  type_keys(tab, letters)
  expect tab.texts(css(".line, .spoken"))[5..]
    == ["nothing selected", "Equipment", "Hotel", "Meals", "Travel"].map(category_line)
  press(tab, "shift+h shift+f shift+k space shift+h")
  expect tab.texts(css(".line, .spoken"))[10..]
    == [category_line("Hotel"), "The expense, heading level 2"]
}

test "a refused claim starts focus mode in the combo box, and not at the receipt" {
  set_time_limit(120s)
  tab = begin("Warm-up", 1)
  for (keys, answer) in [
    ("tab tab", "R"), ("tab", "20417"), ("tab tab tab", "4/1/2027"), ("tab tab", "1"),
  ] {
    press(tab, keys)
    type_keys(tab, answer)
  }

  press(tab, "enter h h h up enter")
  expect tab.texts(css(".piece.name")) == ["Category"] and mode(tab) == "Focus mode"
  press(tab, "t escape escape")
  expect mode(tab) == "Browse mode"
  press(tab, "h h h up enter")
  expect tab.texts(css(".piece.name")) == ["Attach receipt"] and mode(tab) == "Browse mode"
}
