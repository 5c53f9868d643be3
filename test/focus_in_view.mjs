#!/usr/bin/env node
// Every control comes into view as Tab or Shift+Tab reaches it, even from just behind a bar.
import assert from "node:assert/strict";
import { test } from "node:test";
import { openTab } from "./support/chromium.mjs";

// This runs in the page, and says what's wrong with where the focus is. A bar is anything that sticks
// to the window. Of a region that takes up most of the window, a good part has to show.
function fault() {
  const control = document.activeElement;
  if (control === document.body) return null;
  const box = control.getBoundingClientRect();
  const barEnds = [...document.querySelectorAll("main *")]
    .filter(bar => getComputedStyle(bar).position === "sticky")
    .filter(bar => !bar.contains(control) && !control.contains(bar))
    .map(bar => bar.getBoundingClientRect())
    .filter(bar => bar.top < box.bottom && bar.left < box.right && box.left < bar.right)
    .map(bar => bar.bottom);
  const ring = 4;
  const top = Math.max(-1, ...barEnds.map(end => end + ring));
  const showing = Math.min(box.bottom, innerHeight + 1) - Math.max(box.top, top);
  if (showing >= Math.min(box.height, innerHeight / 2) - 0.01) return null;
  return `${control.ariaLabel ?? control.textContent} is at ${box.top}, and the room starts at ${top}`;
}

// Goes through the Tab order. It leaves each control each way, scrolls it to the top of the window,
// and comes back.
async function faultsOf(tab, count) {
  const faults = [];
  for (let stop = 0; stop < count; stop++) {
    await tab.key("Tab");
    faults.push(await tab.run(fault));
    const top = await tab.run(() => document.activeElement.getBoundingClientRect().top + scrollY);
    for (const shift of stop < count - 1 ? [true, false] : [true]) {
      await tab.key("Tab", { shift });
      await tab.run(top => scrollTo(0, top - 10), top);
      await tab.key("Tab", { shift: !shift });
      faults.push(await tab.run(fault));
    }
  }

  return faults.filter(Boolean);
}

test("no bar hides the focus, in the exercise or the debrief", async t => {
  const tab = await openTab(t);
  const faults = [];
  async function walk(first, count) {
    for (const [width, height] of [[1280, 600], [640, 400], [320, 568]]) {
      await tab.resize(width, height);
      await tab.run(first => document.querySelector(first).focus(), first);
      faults.push(...(await faultsOf(tab, count)).map(fault => `${width} by ${height}: ${fault}`));
    }
  }

  await tab.begin("First audit", 6);
  for (let finding = 0; finding < 6; finding++) {
    await tab.press("ArrowDown");
    await tab.report("Missing label");
  }

  await walk("#way-out", 21);
  assert.equal(await tab.run(() => document.activeElement.ariaLabel), "Withdraw finding 6, Missing label");

  // In focus mode, the typing box is in the page's Tab order too.
  await tab.press("s ArrowUp Enter");
  for (const [from, shift] of [[".history", false], [".keypad button", true]]) {
    await tab.run(from => {
      document.querySelector(from).focus();
      scrollBy(0, document.querySelector("#draft").getBoundingClientRect().top - 10);
    }, from);
    await tab.key("Tab", { shift });
    assert.equal(await tab.run(() => document.activeElement.id), "draft");
    assert.equal(await tab.run(fault), null);
  }

  // The debrief's bar quotes the last line, and a long answer with an error makes it tallest.
  await tab.send("Input.insertText", { text: "W".repeat(40) });
  await tab.finish();
  await walk(".debrief .primary", 8);
  assert.equal(await tab.run(() => document.activeElement.ariaLabel), "Your findings");
  assert.deepEqual(faults, []);
});
