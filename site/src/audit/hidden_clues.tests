// Meets each barrier that hides some words, and looks for those words all over the page.
import test_tabs { BrowserTab, css }
import ../rules/barriers { Barrier, Defect, FormNumber, Level, plant }
import ../rules/exercise { Exercise }
import ../rules/form { Form }
import ../rules/navigation { trap_around }
import ../rules/parts { Part }
import ../tester { begin, choose, finish, heard, lift, press }
import ../wording
import ./voice { FakeVoice, Voice, spoken }

const forms: List<(Level, FormNumber)> = [
  (:full_audit, 2), (:full_audit, 9), (:full_audit, 10), (:first_audit, 3),
]

// These reach a person as a tooltip, in a field or through a real screen reader.
const attributes_with_words: List<Text> = [
  "title", "alt", "label", "placeholder", "value", "aria-label", "aria-description",
  "aria-placeholder", "aria-roledescription", "aria-valuetext", "aria-braillelabel",
]

// The words that a barrier keeps from the reader, once a blank claim has been refused.
fn clue_of(barrier: Barrier) -> Text? {
  var form = Form()
  form.activate(:send)
  match barrier.defect {
    :missing_label | :vague_link => barrier.part.label
    :silent_error => form.visible_error(barrier.part)
    :focus_trap | :fake_heading => none
  }
}

fn clues_on_page(tab: BrowserTab, clues: [Text]) -> List<Text> {
  shown = tab.title() + tab.screen()
  clues.filter(clue => {
    selector = attributes_with_words.map(name => "[{name}*='{clue}']").join(", ")
    shown.contains(clue) or tab.has_text(css("body"), clue) or tab.count(css(selector)) > 0
  })
}

// `exercise` makes the same moves as the page, which is how the test knows where the cursor is.
fn go_to(tab: BrowserTab, edit exercise: Exercise, part: Part) {
  while exercise.now().part != part {
    if trap_around(exercise.planted, exercise.now().part) is none {
      press(tab, "down")
      exercise.apply(:perform(:move(:line, :forward)))
    } else {
      lift(tab)
      exercise.apply(:perform(:lift))
    }
  }
}

test "between them, these forms hide every clue that any form can" {
  planted = forms.flat_map(((level, number)) => plant(level, number))
  for part in Part.all {
    for defect in Defect.all.filter(defect => defect.suits(part)) {
      barrier = Barrier { part, defect }
      expect planted.has(barrier) or clue_of(barrier) is none
    }
  }
}

test "no hidden clue is shown, spoken or put in an attribute before the debrief"
    with test_tabs, Voice = FakeVoice {} {
  set_time_limit(120s)
  (level, number) = forms[each(0..forms.size)]
  planted = plant(level, number)
  clues = planted.filter_map(clue_of)
  tab = begin(wording.level_title(level), number)
  var exercise = Exercise(planted)
  tab.click("Speak aloud")

  // Sending the blank form turns every question red.
  press(tab, "up enter")
  exercise.apply(:perform(:move(:line, :backward)))
  exercise.apply(:perform(:activate))

  // That leads to a field, in focus mode.
  expect tab.value(css("#draft")) == "" and clues_on_page(tab, clues) == []
  press(tab, "enter")

  for barrier in planted.filter(barrier => clue_of(barrier) is not none) {
    go_to(tab, edit exercise, barrier.part)
    expect heard(tab) == exercise.now().heard.text()
    expect clues_on_page(tab, clues) == []
    if barrier.part.role == :text_field {
      press(tab, "enter")
      expect tab.value(css("#draft")) == "" and clues_on_page(tab, clues) == []
    }

    press(tab, "escape")
    expect tab.is_visible("Carry on") and clues_on_page(tab, clues) == []
    press(tab, "escape")
    for key in ["l", "right", "right"] {
      press(tab, key)
      expect tab.count(css("[role=option]")) > 0 and clues_on_page(tab, clues) == []
    }

    press(tab, "escape r")
    expect tab.texts(css("dialog .quote")) == [exercise.now().heard.text()]
    choose(tab, wording.defect_title(barrier.defect))
    expect clues_on_page(tab, clues) == []
    tab.click("File the finding")
    expect clues_on_page(tab, clues) == []
  }

  press(tab, "s")
  said = spoken().join("\n")
  expect said.ends_with(heard(tab)) and clues.filter(clue => said.contains(clue)) == []

  // The search does find a clue that's there. A vague link's better words are in its lesson.
  finish(tab)
  expect clues_on_page(tab, clues) == clues
}

test "the search for clues reads tooltips" with test_tabs {
  tab = begin("Warm-up", 1)
  expect clues_on_page(tab, ["Report this line"]) == []
  press(tab, "down")
  expect clues_on_page(tab, ["Report this line"]) == ["Report this line"]
}
