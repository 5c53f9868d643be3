// What a key does when it's held down until it repeats.
import test_tabs { css }
import ../tester {
  announcement_count, begin, category_line, fill, finish, heard, hold, is_typing, mode, press,
  type_keys,
}

with test_tabs

test "a held key repeats a move or an arrow's choice, and a held S says its line once" {
  set_time_limit(120s)
  date = "Date of expense, edit, blank, required"
  tab = begin("Warm-up", 1)
  hold(tab, "down")
  expect tab.count(css(".line")) == 4
  expect heard(tab) == "Full name, edit, blank, required" and mode(tab) == "Browse mode"
  hold(tab, "f")
  expect tab.count(css(".line")) == 8 and heard(tab) == date
  hold(tab, "s")
  expect tab.texts(css(".line, .spoken"))[8..] == [date, date]

  press(tab, "f enter")
  hold(tab, "down", repeats: 4)
  expect tab.texts(css(".line, .spoken"))[11..]
    == ["Meals", "Hotel", "Travel", "Equipment", "Equipment"].map(category_line)
  expect mode(tab) == "Focus mode"
  finish(tab)
  expect announcement_count(tab) == "16"
}

test "a held Space ticks a box once" {
  tab = begin("Warm-up", 1)
  press(tab, "up up")
  hold(tab, "space", repeats: 1)
  expect heard(tab) == "This expense was for work, checkbox, checked, required"
}

test "a held Space opens the typing box, and leaves the old answer in it" {
  tab = begin("Warm-up", 1)
  press(tab, "f")
  fill(tab, "Robin")
  hold(tab, "space")
  expect tab.value(css("#draft")) == "Robin"
}

test "a held S comes back to the reader as a short press does, and a new press types" {
  set_time_limit(120s)
  tab = begin("Warm-up", 1)
  press(tab, "tab tab")
  type_keys(tab, "Robin Okafor")
  press(tab, "tab shift+tab")
  tab.click(css(".ticket"))
  hold(tab, "s")
  expect is_typing(tab) and tab.value(css("#draft")) == "Robin Okafor"
  press(tab, "tab shift+tab")
  expect heard(tab) == "Full name, edit, Robin Okafor, required"

  tab.click(css(".ticket"))
  press(tab, "s s a m tab shift+tab")
  expect heard(tab) == "Full name, edit, sam, required"

  // The old answer is still selected, so this replaces it.
  tab.click(css(".ticket"))
  hold(tab, "s")
  hold(tab, "s")
  expect tab.value(css("#draft")) == "ssss"
}

test "a key that's held from outside the typing box never alters the answer, however it's reached" {
  set_time_limit(120s)
  way_back = each("#mode", "[aria-label='Previous tab stop']", ".actions button:nth-child(2)")
  tab = begin("Warm-up", 1)
  press(tab, "tab tab R o enter enter")
  for key in ["s", "x", "7", "space", "backspace", "delete"] {
    if way_back.contains("Previous") { press(tab, "tab") }
    tab.click(css(".ticket"))
    tab.key_down(key)
    tab.click(css(way_back))
    for _ in 0..2 { tab.key_repeat(key) }
    tab.key_up(key)
    expect is_typing(tab)
    expect tab.value(css("#draft")) == "Ro"
  }
}
