#!/usr/bin/env node
// What Back and Forward show, in a browser that keeps the pages that it leaves.
import assert from "node:assert/strict";
import { test } from "node:test";
import { openTab, site } from "./support/chromium.mjs";

const sameSite = `${site}other`;
const otherSite = sameSite.replace("127.0.0.1", "localhost");

// These two run in the page. The first stands for a browser in which a message drops no page.
const keepEveryPage = () => { BroadcastChannel.prototype.postMessage = () => {}; };
const fillStorage = () => { Storage.prototype.setItem = () => { throw Error("full"); }; };

for (const [where, other] of [["the same site", sameSite], ["another site", otherSite]]) {
  test(`Back doesn't reopen a finished exercise, past a page on ${where}`, async t => {
    const tab = await openTab(t);
    await tab.begin("First audit", 6);
    await tab.press("f f");
    await tab.report("Missing label");
    await tab.visit(other);
    await tab.visit(site);
    await tab.press("f");
    await tab.report("Focus trap");
    await tab.finish();
    const debrief = await tab.texts("main");

    await tab.go(-2);
    assert.deepEqual(await tab.texts("h1"), ["You found 2 of 3 barriers"]);
    assert.deepEqual(await tab.texts(".marks tbody .badge"), ["Credited", "Credited"]);
    assert.equal((await tab.texts(".stats dd"))[2], "4");
    await tab.press("ArrowDown");
    await tab.go(2);
    await tab.reload();
    assert.deepEqual(await tab.texts("main"), debrief);
  });

  test(`Back shows the next exercise and not the last debrief, past a page on ${where}`, async t => {
    const tab = await openTab(t);
    await tab.begin("Warm-up", 1);
    await tab.finish();
    await tab.visit(other);
    await tab.visit(site);
    await tab.use("Try another form");
    await tab.begin("First audit", 3);
    await tab.press("h");
    await tab.go(-2);
    assert.deepEqual(await tab.texts(".audit > header p"), ["First audit, form 3"]);
    assert.equal(await tab.heard(), "Your details, heading level 2");
  });
}

// All that's shown of an exercise, wherever it stands.
const shown = tab => tab.texts(".audit > header p, .line, .audit .spoken, .notebook li, .debrief, .back");

// Changes the exercise, and leaves nothing open that a reload would close.
async function work(tab, draw) {
  const [screen] = await tab.run(() => document.querySelector("main").className.split(" "));
  if (screen === "briefing") return tab.begin("First audit", 1 + draw(9));
  if (screen === "debrief") return tab.use("Try another form");
  await tab.press("f");
  if (draw(2) === 0) await tab.finish();
}

// Wanders through the tab's history, and works on the exercise at some of the stops. It calls
// `check` at each stop with what's shown, and with what was shown after the latest change.
async function wander(tab, seed, others, check) {
  const draw = choices => (seed = seed * 48271 % 2147483647) % choices;
  await work(tab, draw);
  let latest = await shown(tab);
  const route = [];
  for (let stop = 0; stop < 14; stop++) {
    const { currentIndex, entries } = await tab.send("Page.getNavigationHistory");
    const offsets = entries
      .flatMap((entry, index) => entry.url === site && index !== currentIndex ? [index - currentIndex] : []);
    if (offsets.length === 0 || draw(4) === 0) {
      const pages = Array.from({ length: 1 + draw(2) }, () => others[draw(others.length)]);
      for (const [index, page] of pages.entries()) await tab.visit(`${page}?${index}`);
      await tab.visit(site);
      route.push(pages);
    } else {
      route.push(offsets[draw(offsets.length)]);
      await tab.go(route.at(-1));
    }

    if (draw(5) === 0) await tab.reload();
    const now = await shown(tab);
    check(now, latest, `after ${JSON.stringify(route)}`);
    if (now.length > 0 && draw(4) > 0) {
      await work(tab, draw);
      latest = await shown(tab);
    }
  }
}

test("any route through the site's own pages leads to the latest exercise", async t => {
  await wander(await openTab(t), 1, [sameSite], assert.deepEqual);
});

test("so it does in a browser that never drops a page that it has kept", async t => {
  const tab = await openTab(t);
  await tab.beforeEachPage(keepEveryPage);
  await wander(tab, 2, [sameSite], assert.deepEqual);
});

test("any route through another site's pages leads to the latest exercise", async t => {
  await wander(await openTab(t), 3, [otherSite], assert.deepEqual);
});

// Here Chromium may not give a page the tab's latest storage at all. README.md has this limit.
test("a route through both kinds of page leads to the latest exercise or to none", async t => {
  const tab = await openTab(t);
  await tab.visit(sameSite);
  await tab.visit(site);
  await wander(tab, 4, [sameSite, otherSite], (now, latest, route) => {
    if (now.length > 0) assert.deepEqual(now, latest, route);
  });
});

test("nothing that was open or half typed is carried into the latest exercise", async t => {
  const tab = await openTab(t);
  await tab.beforeEachPage(keepEveryPage);
  await tab.begin("Warm-up", 1);
  for (const keys of ["f Enter x", "r"]) {
    await tab.press(keys);
    await tab.visit(sameSite);
    await tab.visit(site);
    await tab.press("f");
    const latest = await tab.heard();
    await tab.go(-2);
    assert.deepEqual(await tab.texts("#draft, dialog"), []);
    assert.equal(await tab.run(() => document.activeElement.id), "reader");
    await tab.press("s");
    assert.equal(await tab.heard(), latest);
  }
});

test("leaving and coming straight back resumes, even if nothing can be saved", async t => {
  for (const other of [sameSite, otherSite]) {
    for (const isFull of [false, true]) {
      const tab = await openTab(t);
      await tab.begin("Warm-up", 1);
      if (isFull) await tab.run(fillStorage);
      await tab.press("f Enter x");
      await tab.visit(other);
      await tab.go(-1);
      await tab.press("y Enter");
      assert.equal(await tab.heard(), "Full name, edit, xy, required");
    }
  }
});

test("an exercise isn't reopened if storage filled up before it was finished", async t => {
  const tab = await openTab(t);
  await tab.begin("First audit", 6);
  await tab.visit(sameSite);
  await tab.visit(site);
  await tab.run(fillStorage);
  await tab.finish();
  await tab.go(-2);
  assert.deepEqual(await shown(tab), []);
  await tab.go(2);
  assert.deepEqual(await tab.texts("h1"), ["You found 0 of 3 barriers"]);
});

test("a duplicate of a tab goes its own way", async t => {
  const tab = await openTab(t);
  await tab.begin("Warm-up", 1);
  await tab.reload();
  const duplicate = await openTab(t);
  await duplicate.visit(sameSite);
  const storage = await tab.run(() => ({ ...sessionStorage }));
  await duplicate.run(storage => void Object.assign(sessionStorage, storage), storage);
  await duplicate.visit(site);
  await duplicate.press("h");
  await tab.send("Page.bringToFront");
  await tab.reload();
  assert.equal(await tab.heard(), "New expense claim, heading level 1");
});
