#!/usr/bin/env node
// What's chosen can be read, and stands out, in dark and light high contrast.
import assert from "node:assert/strict";
import { test } from "node:test";
import { openTab } from "./support/chromium.mjs";

// This runs in the page. For each match, it gives the least contrast of any of its words, and the
// contrast of its fill or its outline with what's around it.
function contrasts(selector) {
  const pen = new OffscreenCanvas(1, 1).getContext("2d", { willReadFrequently: true });
  const grounds = element =>
    element ? [...grounds(element.parentElement), getComputedStyle(element).backgroundColor] : [];

  function luminance(layers) {
    for (pen.fillStyle of layers) pen.fillRect(0, 0, 1, 1);
    const [red, green, blue] = [...pen.getImageData(0, 0, 1, 1).data]
      .map(byte => byte / 255)
      .map(level => level <= 0.04045 ? level / 12.92 : ((level + 0.055) / 1.055) ** 2.4);
    return 0.2126 * red + 0.7152 * green + 0.0722 * blue + 0.05;
  }

  function against(element, color) {
    const ratio = luminance([...grounds(element), color]) / luminance(grounds(element));
    return Math.max(ratio, 1 / ratio);
  }

  return [...document.querySelectorAll(selector)].map(chosen => {
    const { backgroundColor, outlineStyle, outlineColor } = getComputedStyle(chosen);
    const marks = outlineStyle === "none" ? [backgroundColor] : [backgroundColor, outlineColor];
    const parts = [chosen, ...chosen.querySelectorAll("strong, small")];
    return {
      text: chosen.textContent,
      words: Math.min(...parts.map(part => against(part, getComputedStyle(part).color))),
      mark: Math.max(...marks.map(color => against(chosen.parentElement, color))),
    };
  });
}

// Returns the words of each match.
async function expectClear(tab, selector) {
  await tab.run(() => document.getAnimations().forEach(animation => animation.finish()));
  const found = await tab.run(contrasts, selector);
  assert.deepEqual(found.filter(({ words, mark }) => words < 4.5 || mark < 3), []);
  return found.map(({ text }) => text);
}

async function openInHighContrast(t, scheme) {
  const tab = await openTab(t);
  await tab.send("Emulation.setEmulatedMedia", {
    features: [
      { name: "forced-colors", value: "active" },
      { name: "prefers-color-scheme", value: scheme },
    ],
  });
  return tab;
}

for (const scheme of ["dark", "light"]) {
  test(`the elements list's chosen row is clear in ${scheme} high contrast`, async t => {
    const tab = await openInHighContrast(t, scheme);
    const row = "#rows [aria-selected=true]";
    await tab.begin("Warm-up", 1);
    await tab.press("l");
    assert.deepEqual(await expectClear(tab, row), ["New expense claim, heading level 1"]);
    await tab.press("ArrowDown");
    assert.deepEqual(await expectClear(tab, row), ["Your details, heading level 2"]);
    const others = await tab.run(contrasts, "#rows [aria-selected=false]");
    assert.deepEqual(others.map(({ mark }) => mark), [1, 1, 1, 1]);
  });

  test(`so is whatever else is chosen in ${scheme} high contrast, under the pointer too`, async t => {
    const tab = await openInHighContrast(t, scheme);
    const chosen = "[aria-selected=true], [aria-current], [aria-pressed=true], .choice:has(:checked)";
    async function expectChosen(count) {
      assert.equal((await expectClear(tab, chosen)).length, count);
      for (let index = 0; index < count; index++) {
        const point = await tab.run((chosen, index) => {
          const element = document.querySelectorAll(chosen)[index];
          element.scrollIntoView({ block: "center" });
          const box = element.getBoundingClientRect();
          return { x: box.x + box.width / 2, y: box.y + box.height / 2 };
        }, chosen, index);
        await tab.send("Input.dispatchMouseEvent", { type: "mouseMoved", ...point });
        await expectClear(tab, chosen);
      }
    }

    // A table of more than 25 findings has pages, of which one is chosen.
    await expectChosen(1);
    await tab.begin("Warm-up", 1);
    for (let finding = 0; finding < 26; finding++) {
      await tab.report("Missing label");
      await tab.press("ArrowDown");
    }

    // The chosen row has no outline once Tab has taken the focus from it.
    await tab.press("l ArrowRight Tab");
    await expectChosen(2);
    await tab.press("Escape r");
    await tab.use("Silent error", " ");
    await expectChosen(1);
    await tab.press("Escape");
    await tab.finish();
    await expectChosen(1);
  });
}
