#!/usr/bin/env node
// What Back and Forward show, in a browser that keeps the pages that it leaves.
import assert from "node:assert/strict";
import { test } from "node:test";
import { openTab, site } from "./support/chromium.mjs";

const sameSite = `${site}other`;
const otherSite = sameSite.replace("127.0.0.1", "localhost");

for (const [where, other] of [["the same site", sameSite], ["another site", otherSite]]) {
  test(`Back doesn't reopen a finished exercise, past a page on ${where}`, async t => {
    const tab = await openTab(t);
    await tab.begin("First audit", 6);
    await tab.press("f f");
    await tab.report("Missing label");
    await tab.visit(other);
    await tab.visit(site);
    await tab.press("f");
    await tab.report("Focus trap");
    await tab.finish();
    const debrief = await tab.texts("main");

    await tab.go(-2);
    assert.deepEqual(await tab.texts("h1"), ["You found 2 of 3 barriers"]);
    assert.deepEqual(await tab.texts(".marks tbody .badge"), ["Credited", "Credited"]);
    assert.equal((await tab.texts(".stats dd"))[2], "4");
    await tab.press("ArrowDown");
    await tab.go(2);
    await tab.reload();
    assert.deepEqual(await tab.texts("main"), debrief);
  });

  test(`Back shows the next exercise and not the last debrief, past a page on ${where}`, async t => {
    const tab = await openTab(t);
    await tab.begin("Warm-up", 1);
    await tab.finish();
    await tab.visit(other);
    await tab.visit(site);
    await tab.use("Try another form");
    await tab.begin("First audit", 3);
    await tab.press("h");
    await tab.go(-2);
    assert.deepEqual(await tab.texts(".audit > header p"), ["First audit, form 3"]);
    assert.equal(await tab.heard(), "Your details, heading level 2");
  });
}
