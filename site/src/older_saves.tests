// Exercises that earlier versions of the page saved. Keep their journals as literal text, since one
// that's built from today's types would follow any change to them.
import test_tabs { BrowserTab, css }
import ./tester { finish, heard, mode, open_saved, press }

with test_tabs

const next_field = `{"move":["field","forward"]}`

// Opens a warm-up that was saved before there were modes. Its gestures are as they were written
// then.
fn resume_warm_up(gestures: List<Text>) -> BrowserTab {
  commands = gestures.map(gesture => `{"perform":` + gesture + "}").join(",")
  open_saved(
    `{"assignment":{"level":"warm_up","number":1},"commands":[`
      + commands
      + `],"is_set_aside":false}`
  )
}

test "an exercise that was saved before a debrief could be set aside still resumes" {
  older_journal = `{"assignment":{"level":"first_audit","number":6},"commands":[`
    + `{"perform":{"move":["field","forward"]}},{"perform":{"move":["field","forward"]}},`
    + `{"report":[2,"missing_label",""]},`
    + `{"perform":{"type_in":"x"}},{"perform":{"move":["line","backward"]}}]}`
  tab = open_saved(older_journal)
  expect heard(tab) == "Full name, edit, blank, required" and tab.is_visible("Your findings (1)")
  finish(tab)
  expect tab.is_visible("You found 1 of 3 barriers")
}

test "an exercise in which Enter stepped through the options still resumes" {
  tab = resume_warm_up(List.filled(6, next_field) + List.filled(3, `"activate"`))
  expect tab.texts(css(".line, .spoken"))[7..]
    == ["Meals", "Hotel", "Travel"].map(option => "Category, combo box, {option}, required")
  expect mode(tab) == "Browse mode"
  press(tab, "down")
  expect heard(tab) == "Amount, edit, blank, required"
}

test "an exercise in which an unchanged answer was handed in resumes with its error" {
  tab = resume_warm_up([next_field, `{"type_in":""}`])
  expect heard(tab) == "Full name, edit, blank, required, invalid entry: Tell us who you are"
  expect tab.count(css(".line")) == 2
}

test "a finding that was saved before there were places gets one" {
  saved = `{"assignment":{"level":"warm_up","number":1},"commands":[`
    + `{"perform":{"jump":{"section":"fields","at":8}}},{"report":[1,"focus_trap",""]}`
    + `],"is_set_aside":false}`
  tab = open_saved(saved)
  expect tab.texts(css(".notebook .place")) == ["Euros, under The expense (step 2)"]
}
