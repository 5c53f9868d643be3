// When the browser asks before the page is left.
import test_tabs
import ../tester { begin, finish, press, report }

with test_tabs

// A closed tab can't be asked what it showed, so this leaves by loading the page again.
test "the browser asks before an audit that isn't saved is left" {
  tab = begin("First audit", 6)
  tab.set_storage_full(true)
  report(tab, "Missing label")
  tab.reload()
  expect tab.browser_messages() == ["Leave site?"]
}

test "whatever the tester has made, a reload brings it back or the browser asks first" {
  set_time_limit(120s)
  tab = begin("First audit", 6)
  tab.set_storage_full(each(false, true))

  // These leave an answer being typed, an answer, a note being typed and a finding.
  press(tab, each("f enter z q", "f enter z q enter", "r space tab z q", "r space tab z q enter"))
  expect tab.screen().contains("zq")
  tab.reload()
  expect tab.screen().contains("zq") or tab.browser_messages() == ["Leave site?"]
}

test "the briefing and the debrief are left without a question" {
  tab = begin("Warm-up", 1)
  finish(tab)
  tab.reload()
  tab.click("Try another form")
  tab.reload()
  expect tab.browser_messages() == []
}
