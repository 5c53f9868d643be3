import ./barriers { FormNumber, Level, plant }
import ./exercise { Exercise, Gesture }
import ./navigation { destination }

fn texts(listing: Listing, sublist: Sublist) -> List<Text> {
  listing.lines(sublist).map(line => line.text())
}

// Goes once round the form by the sublist's key, from its last stop, and returns what's heard.
fn walk(form: Form, planted: [Barrier], sublist: Sublist) -> List<Text> {
  open_form = planted.filter(barrier => barrier.defect != :focus_trap)
  last = destination(form, open_form, :title, sublist.stride, :backward)
  var lines = List<Text>(), part = last
  loop {
    part = destination(form, open_form, part, sublist.stride, :forward)
    lines.push(announce(expose(form, planted, part)).text())
    if part == last { return lines }
  }
}

test "each sublist has what its key would give, wherever the cursor is" (
  level: Level,
  number: FormNumber,
  gestures: List<Gesture>,
) {
  var exercise = Exercise(plant(level, number))
  for gesture in gestures { exercise.apply(:perform(gesture)) }
  form = exercise.now().form
  for sublist in Sublist.all {
    expect texts(listing_of(form, exercise.planted), sublist)
      == walk(form, exercise.planted, sublist)
  }
}

test "the list has no fake heading, and hides what the reader does" {
  listing = listing_of(Form(), plant(:full_audit, 42))
  expect texts(listing, :headings) == [
    "New expense claim, heading level 1",
    "Your details, heading level 2",
    "Proof of purchase, heading level 2",
    "Check and send, heading level 2",
  ]
  expect texts(listing, :links) == ["Read the expenses policy, link", "Click here, link"]
  fields = texts(listing, :fields)
  expect fields[1] == "edit, blank, required" and fields[10] == "button, no file chosen, required"
}

test "a jump goes past a trap, into it and about in it, but not out" {
  planted = [Barrier { part: :pounds, defect: :focus_trap }]
  (from, at, to) = each(
    (Part.title, 15, Part.send),
    (Part.title, 8, Part.euros),
    (Part.euros, 9, Part.dollars),
    (Part.euros, 15, Part.euros),
    (Part.euros, 2, Part.euros),
    (Part.date, 16, Part.date),
    (Part.date, -1, Part.date),
  )
  expect jump_destination(Form(), planted, from, Row { sublist: :fields, at }) == to
}
