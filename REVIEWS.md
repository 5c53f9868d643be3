# Reviews

Every bug and question below has since been mended or decided. README.md lists what stays as known limits.

## 8 January 2027, a second look, of commit 90ff70e

Four more bugs, all in how the page is seen and worked. None changes a verdict. The code is the same as
in the review below, so its two bugs are still open, and matter more than these.

### What was tried

The built site in headless Chromium 156, with key, mouse and touch events.

- Exercises of about 85 announcements, made in real builds of 4dba774, 2e945c6 and dade41c and then
  reloaded in today's `stet release`. All six kept every line, answer, error and verdict, and their
  routes followed the cursor at each step.
- The debrief's slider, zoom and "Show step", its table's sorting and pages, and printing.
- The page's own Tab order in both directions, held keys, undo, and keys after a click on a dialog's
  words or its backdrop.
- Emulated: high contrast, larger text, a phone, an input method, and Russian and Greek letters.

Not tried: another browser, a real phone, voice or screen reader, or Windows itself.

### Bugs

**1. In dark high contrast, the elements list's chosen row can't be read.**

Input: emulate `forced-colors: active` with `prefers-color-scheme: dark`, as a dark contrast theme in
Windows sets. Start Warm-up 1, and press L.

Right answer: the chosen row is as readable as the rest. It's the one that Enter goes to, and an
accessibility office is likely to have testers who need this setting.

What it did: the row's words were black on dark brown, rgb(57, 38, 10), a contrast of 1.5 to 1. The other
rows were white on black. Each row fades out as the arrows reach it. Light high contrast is fine.

**2. Shift+Tab hides the focus under the top bar, even on a Withdraw button.**

Input, at 1280 by 600: start Warm-up 1. Six times, press F and report a missing label. Press Esc, and choose
"Give me my Tab key back". Tab to the sixth finding's Withdraw button, and press Shift+Tab four times.

Right answer: the second finding's button is in view, with its focus ring. This is a page for keyboard
practice, and WCAG 2.4.11 rules out a focused control that's wholly covered.

What it did: the button and the finding's title were wholly behind the bar, and nothing on the screen showed
the focus. Enter then withdrew that finding, which can't be undone. The button is also covered at 1280 by 800
with eight findings. At 640 by 400, so is the keypad's "Previous link".

**3. Holding S to come back to the reader types over the field's answer.**

Input: start Warm-up 1. Press Tab twice, type Robin Okafor, and press Tab and Shift+Tab. Click "Speak aloud",
or the ticket. Hold S until it repeats, which is about half a second, and then press Tab.

Right answer: the name is still Robin Okafor, as it is after a short press. README.md says that S "comes
back" to the reader, and that passing through a field never alters an answer. A held Space is already
kept from doing this.

What it did: it handed in "Full name, edit, sss, required". The form accepts that name, so there was no error.

**4. "Show step" doesn't show the step once the form is zoomed in.**

Input, at 1280 by 800: start First audit 6, press F three times, and finish. Press "Zoom in" twice, and
then "Show step 3, your first visit" on the card for Staff number.

Right answer: Staff number comes into view with the cursor round it, as it does without the zoom.

What it did: the slider and the quoted line went to step 3, but the picture stayed on Category, with no
cursor in it. That line is "edit, blank, required", so it doesn't say which field is meant either.

### For the owner to decide

1. **Should typing an option's whole name choose it?** "Travel", "Meals" and "Hotel" each end on Equipment,
   since each has an e. That follows your rule for letters, and it's announced, but a browser's own combo
   box would choose the word. A tester who typed "travel" and went on got "Sent with the wrong category".
2. **Should all the text follow the browser's font size?** With that doubled, the headings and announcements
   double, but ordinary text, the mode's name and the top bar's button stay small.
3. **Should the debrief print?** First audit 6 printed whole. Warm-up 1 with no findings, on Letter paper,
   had the findings table printed across the form, no "What was planted", and a blank last page.
4. **Should the letter keys work in other alphabets?** With the F key giving a Russian letter, or the R key
   a Greek one, nothing happened, and nothing said why.

## 8 January 2027, of commit 24633bf

Two bugs, both in how an exercise is kept. None was found in the announcements, the marking, the
places or the way out.

### What was tried

The site from `stet build`, on a plain file server, in headless Chromium 156 with real key and mouse
events.

- Random sessions of about 250 announcements on six forms, against a separately written model. They
  had moves, typing, lifts, the list, reports, withdrawals and reloads. Every current line, mode, row,
  place and total agreed.
- Odd dates, amounts and form numbers. Emoji, quotes and markup in answers and notes, through a reload
  and into the download.
- Double clicks in five window sizes, a held Enter, Caps Lock, shortcuts pressed inside the report
  dialog, and the whole claim typed at once on a slowed processor.
- A saved exercise of 20,000 commands, full storage, Back and Forward, and closing the tab and the browser.

Not tried: another browser, a real voice or a real screen reader.

### Bugs

**1. The browser's Back button reopens a finished exercise, and can lose its report.**

Input, all in one tab:
1. Start First audit 6. Press F twice, and report a missing label.
2. Go to another page, and agree to leave. Come back by the page's address, as a bookmark would. The
   exercise resumes.
3. Press F, report a focus trap, and finish. The debrief says "You found 2 of 3 barriers".
4. Press Back twice.

Right answer: that debrief, with both findings. The way out says "Your findings are then final", and
README.md says that an exercise that's over is never shown as under way.

What it did: it showed the exercise under way as at step 1, with "Your findings (1)" and no warning.
- The tester, who has now seen the answers, can report the other two barriers and finish again. That
  gave "A clean sweep: all 3 barriers found".
- If the other page is on the same host and port, one ↓ after step 4 replaces the saved report. After
  Forward twice and a reload, the exercise is still under way with one finding. The debrief and the
  second finding are gone. If it's on another host, Forward still has the debrief.

An old briefing or debrief comes back in the same way, in place of a later exercise. Leaving and coming
straight back by Back is fine. So are the steps above with `--disable-features=BackForwardCache`.

**2. A closed tab's exercise comes back for the next person at the computer.**

Input: start First audit 6, press F twice, and report a missing label with the note "private". With
another tab open, close this one and agree to leave. Press Ctrl+Shift+T.

Right answer: the briefing, with nothing of that exercise. README.md says that an exercise "goes when
that's closed, since computers are shared", which is the owner's own rule.

What it did: it resumed the exercise, with the finding and its note. A debrief also came back, with its
note and verdict, after the browser was quit and started with `--restore-last-session`, as for
"Continue where you left off". If a page can't prevent this, the owner needs to know, and README.md
shouldn't promise it.

### For the owner to decide

Each of these was seen, and may be what you want.

1. **Should a step stay in the transcript?** It shows only the 100 lines before the current one, and
   neither the page nor README.md says so. At step 128 it began at line 28, so findings at steps 3, 4
   and 8 couldn't be found in it again, as the ticket on places asks. The debrief's replay has them.
2. **May a finding have two places?** In Full audit 42, "The expense" is a fake heading. A finding on
   the date is "Date of expense, under Your details (step 9)" in the list, and "under The expense" in the
   download. A missing label is "Unnamed combo box" in one and "Category" in the other. This keeps the
   clues hidden, but the ticket asks for one place.
3. **Should the tester be told when nothing is being saved?** With storage full, the exercise goes on
   with no notice. A reload of its debrief then loses the whole report, and the browser doesn't ask first.
4. **Should "Speak aloud" give the focus back, and last through a reload?** After a click on it, Tab goes
   to the page's own controls. So the ticket's case 5, "Press Tab twice, type Robin", does nothing in
   the reader, unless S or a click comes first. A reload turns the voice off. Someone who's looking away
   gets no sign of either.
5. **Is it all right for the words to start out of view in a very small window?** At 320 by 256, the
   report dialog on a hint opens scrolled past its place. At 640 by 400, a reload from the page's foot
   leaves the announcement above the window until the first key, as README.md says.
