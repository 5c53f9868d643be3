// Where the report dialog, the list of findings and the download say that a finding is.
import test_tabs { BrowserTab, css }
import ../tester {
  announcement_count, begin, download, file, fill, finish, heard, lift, press, report, type_keys,
}
import ./voice { FakeVoice, Voice, spoken }

with test_tabs, Voice = FakeVoice {}

fn places(tab: BrowserTab) -> List<Text> { tab.texts(css(".notebook .place")) }

fn place_and_line(tab: BrowserTab) -> List<Text> { tab.texts(css("dialog :is(.place, .quote)")) }

fn downloaded_lines(tab: BrowserTab) -> List<Text> { download(tab).lines().map(line => "{line}") }

test "the place comes before the quoted line, in the dialog, the list and the download" {
  tab = begin("Warm-up", 1)
  press(tab, "f f f f f f f r")
  expect place_and_line(tab)
    == ["Amount, under The expense (step 8)", "Amount, edit, blank, required"]
  file(tab, "Silent error", note: "No message")
  expect tab.texts(css(".notebook li :is(strong, p)")) == [
    "Silent error",
    "Amount, under The expense (step 8)",
    "Amount, edit, blank, required",
    "No message",
  ]
  finish(tab)
  expect tab.texts(css(".stats dd"))[1..3] == ["1", "8"]
  expect downloaded_lines(tab)[5..9] == [
    "1. Silent error: Amount (No barrier here)",
    "   Where: Amount, under The expense (step 8)",
    "   Heard: Amount, edit, blank, required",
    "   Note: No message",
  ]
}

// The element's text is on the page in full, inside a window that's 320 wide.
fn expect_whole(tab: BrowserTab, selector: Str) {
  expect not tab.overflows_horizontally(css(selector))
  box = tab.bounding_box(css(selector))
  expect box.x >= 0.0 and box.x + box.width <= 320.0
  expect not tab.overflows_horizontally(css("html"))
}

test "the title, a link, a heading and a hint each have a place, which wraps on a phone" {
  set_time_limit(120s)
  tab = begin("Warm-up", 1)
  tab.resize(320, 568)
  report(tab, "Missing label")
  for keys in ["k", "h", "down down down"] {
    press(tab, "{keys} r")
    expect_whole(tab, "dialog .place")
    place = tab.bounding_box(css("dialog .place"))
    expect place.y >= 0.0 and place.y + place.height <= tab.bounding_box(css("dialog .quote")).y
    file(tab, "Missing label")
  }

  expect places(tab) == [
    "New expense claim (step 1)",
    "Read the expenses policy, under New expense claim (step 2)",
    "Your details, under New expense claim (step 3)",
    "The five digits on your badge, without the letters, under Your details (step 6)",
  ]
  for number in 1..=4 { expect_whole(tab, ".notebook li:nth-child({number}) .place") }
  boxes = tab.bounding_boxes(css(".notebook .place"))
  expect boxes[3].height > 1.5 * boxes[0].height
}

test "a finding that's filed by a line's flag has that line's place" {
  tab = begin("Warm-up", 1)
  press(tab, "shift+f shift+h up shift+h")
  expected: List<Text> = [
    "Send claim, under Check and send (step 2)",
    "Get help with a lost receipt, under Proof of purchase (step 4)",
  ]
  for at, line in [2, 4] {
    tab.click("Report line {line}")
    expect place_and_line(tab)[0] == expected[at]
    file(tab, "Missing label")
  }

  expect places(tab) == expected and heard(tab) == "Proof of purchase, heading level 2"
  finish(tab)
  expect announcement_count(tab) == "5"
}

test "a toggle button has its own name, and a place outlasts a withdrawal and a reload" {
  set_time_limit(120s)
  tab = begin("First audit", 6)
  press(tab, "f f f")
  report(tab, "Focus trap")
  expect places(tab) == ["Pay with my salary, under Your details (step 4)"]
  press(tab, "f")
  report(tab, "Focus trap")
  lift(tab)
  press(tab, "f")
  report(tab, "Silent error")
  tab.click("Withdraw finding 1, Focus trap")
  tab.reload()
  expect places(tab) == [
    "Pay by bank transfer, under Your details (step 5)",
    "Date of expense, under The expense (step 7)",
  ]
  finish(tab)
  expect tab.texts(css(".marks .badge")) == ["Credited", "Credited"]
  expect tab.is_visible("You found 2 of 3 barriers")
}

test "a place isn't spoken, and stays as it was when the answer changes" {
  tab = begin("Warm-up", 1)
  tab.click("Speak aloud")

  // The switch has taken the focus, and Tab is the reader's only once that's back.
  tab.click(css("#reader"))
  press(tab, "tab tab")
  type_keys(tab, "Robin")
  tab.click("Report a barrier")
  filed: List<Text> = ["Full name, under Your details (step 4)", "Full name, edit, Robin, required"]
  expect place_and_line(tab) == filed
  file(tab, "Silent error")
  fill(tab, "Sam")
  expect heard(tab) == "Full name, edit, Sam, required"
  expect tab.texts(css(".notebook li p")) == filed
  expect spoken().has(heard(tab))
  expect spoken().all(line => not line.contains("under") and not line.contains("step"))
}

test "a place gives away no label, link or heading, until the download says what's on the screen" {
  set_time_limit(120s)
  tab = begin("Full audit", 10)
  findings: List<(Text, Text, Text)> = [
    ("k", "Vague link", "Click here, under New expense claim (step 2)"),
    ("down", "Fake heading", "Your details, under New expense claim (step 3)"),
    ("f", "Missing label", "Full name, under New expense claim (step 4)"),
    ("h f f", "Missing label", "Unnamed combo box, under The expense (step 7)"),
  ]
  for (keys, defect, place) in findings {
    press(tab, "{keys} r")
    expect place_and_line(tab) == [place, heard(tab)]
    file(tab, defect)
  }

  expect places(tab) == findings.map(finding => finding.2)
  finish(tab)
  expect downloaded_lines(tab).filter_map(line => line.strip_prefix("   Where: ")) == [
    "Click here, under New expense claim (step 2)",
    "Your details, under New expense claim (step 3)",
    "Full name, under Your details (step 4)",
    "Category, under The expense (step 7)",
  ]
}
