#!/usr/bin/env node
// The reader's letter keys, on keyboards other than a US one.
import assert from "node:assert/strict";
import { test } from "node:test";
import { openTab } from "./support/chromium.mjs";

test("a Russian or Greek letter goes by its place, and a Latin one by itself", async t => {
  const tab = await openTab(t);
  await tab.begin("Warm-up", 1);
  await tab.key("р", { code: "KeyH" });
  assert.equal(await tab.heard(), "Your details, heading level 2");
  await tab.key("а", { code: "KeyF" });
  assert.equal(await tab.heard(), "Full name, edit, blank, required");
  await tab.press("Enter");
  await tab.key("р", { code: "KeyH" });
  await tab.press("Enter");
  assert.equal(await tab.heard(), "Full name, edit, р, required");
  await tab.key("Р", { code: "KeyH", shift: true });
  assert.equal(await tab.heard(), "Your details, heading level 2");

  await tab.key("ρ", { code: "KeyR" });
  assert.deepEqual(await tab.texts("dialog h2"), ["Report a barrier"]);
  await tab.use("Note (optional)", "End");
  await tab.key("ρ", { code: "KeyR" });
  assert.equal(await tab.run(() => document.activeElement.value), "ρ");
  await tab.press("Escape");

  // On a Dvorak keyboard, these are h and d.
  await tab.key("h", { code: "KeyJ" });
  await tab.key("d", { code: "KeyH" });
  assert.equal(await tab.heard(), "The expense, heading level 2");
});

// Each has what the keys give that are A to Z on a US keyboard. Thai and Hindi have vowel signs there.
const us = "a b c d e f g h i j k l m n o p q r s t u v w x y z".split(" ");
const layouts = {
  Russian: "ф и с в у а п р ш о л д ь т щ з й к ы е г м ц ч н я",
  Greek: "α β ψ δ ε φ γ η ι ξ κ λ μ ν ο π ; ρ σ τ θ ω ς χ υ ζ",
  Hebrew: "ש נ ב ג ק כ ע י ן ח ל ך צ מ ם פ / ר ד א ו ה ' ס ט ז",
  Thai: "ฟ ิ แ ก ำ ด เ ้ ร ่ า ส ท ื น ย ๆ พ ห ะ ี อ ไ ป ั ผ",
  Hindi: "ो व म ् ा ि ु प ग र क त स ल द ज ौ ी े ू ह न ै ं ब ॆ",
};

// Uses every letter key, and returns all that the reader said and showed.
async function exercise(t, keys) {
  const tab = await openTab(t);
  const record = [];
  async function type(letters, shift = false) {
    for (const letter of letters) {
      const key = keys[us.indexOf(letter)];
      await tab.key(shift ? key.toUpperCase() : key, { code: `Key${letter.toUpperCase()}`, shift });
      const dialogs = await tab.texts("dialog h2");
      record.push(...dialogs);
      if (dialogs.length > 0) await tab.press("Escape");
    }
  }

  await tab.begin("Warm-up", 1);
  await type(us);
  await type("hfkrls", true);
  await tab.press("l ArrowRight ArrowRight ArrowDown ArrowDown ArrowDown ArrowDown ArrowDown Enter Enter");
  await type("travelmeals");
  await type("hotelequipment", true);
  await tab.run(() => document.querySelector(".history").focus());
  await type("s");
  return [...record, ...await tab.texts(".line, .spoken")];
}

test("the reader does the same on any of these keyboards as on a US one", async t => {
  assert.deepEqual(
    (await exercise(t, us)).slice(-5),
    ["Travel", "Meals", "Hotel", "Equipment", "Equipment"].map(option => `Category, combo box, ${option}, required`),
  );
  for (const [name, layout] of Object.entries(layouts)) {
    // A key that gives a sign, as the Greek and Hebrew Q do, is that sign on any keyboard.
    const keys = layout.split(" ");
    const latin = keys.map((key, at) => ";/'".includes(key) ? key : us[at]);
    assert.deepEqual(await exercise(t, keys), await exercise(t, latin), name);
  }
});

test("a Latin letter or a sign isn't taken for the letter at its place", async t => {
  const tab = await openTab(t);
  await tab.begin("Warm-up", 1);
  for (const key of ["é", "ı", "ħ", "ẞ", "µ", ";", "،", "١", "Dead"]) await tab.key(key, { code: "KeyH" });
  assert.deepEqual(await tab.texts(".line"), []);
});

// A page test has no Caps Lock.
test("Caps Lock doesn't break off the spelling of an option", async t => {
  const tab = await openTab(t);
  await tab.begin("Warm-up", 1);
  await tab.press("h h Tab Tab t CapsLock R A V CapsLock e l");
  assert.equal(await tab.heard(), "Category, combo box, Travel, required");
});
