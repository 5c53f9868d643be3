#!/usr/bin/env node
// The reader's letter keys, on keyboards other than a US one.
import assert from "node:assert/strict";
import { test } from "node:test";
import { openTab } from "./support/chromium.mjs";

test("a Russian or Greek letter goes by its place, and a Latin one by itself", async t => {
  const tab = await openTab(t);
  await tab.begin("Warm-up", 1);
  await tab.key("р", { code: "KeyH" });
  assert.equal(await tab.heard(), "Your details, heading level 2");
  await tab.key("а", { code: "KeyF" });
  assert.equal(await tab.heard(), "Full name, edit, blank, required");
  await tab.press("Enter");
  await tab.key("р", { code: "KeyH" });
  await tab.press("Enter");
  assert.equal(await tab.heard(), "Full name, edit, р, required");
  await tab.key("Р", { code: "KeyH", shift: true });
  assert.equal(await tab.heard(), "Your details, heading level 2");

  await tab.key("ρ", { code: "KeyR" });
  assert.deepEqual(await tab.texts("dialog h2"), ["Report a barrier"]);
  await tab.use("Note (optional)", "End");
  await tab.key("ρ", { code: "KeyR" });
  assert.equal(await tab.run(() => document.activeElement.value), "ρ");
  await tab.press("Escape");

  // On a Dvorak keyboard, these are h and d.
  await tab.key("h", { code: "KeyJ" });
  await tab.key("d", { code: "KeyH" });
  assert.equal(await tab.heard(), "The expense, heading level 2");
});
