#!/usr/bin/env node
// Reads back the colors and italics that words end up with, which depend on the style sheets.
import assert from "node:assert/strict";

import { route, withPhone } from "./phone.mjs";

const luna = "rgb(250, 225, 158)";
const gerald = "rgb(158, 250, 204)";

await withPhone(async (phone) => {
  // The first match that begins with this text.
  const style = (selector, text, property) =>
    phone.run((selector, text, property) => {
      const element = [...document.querySelectorAll(selector)]
        .find((it) => it.textContent.trim().startsWith(text));
      return getComputedStyle(element)[property];
    }, selector, text, property);

  // Gerald's "forehead" is a stray word, and Luna's `hers` isn't.
  async function expectWords(selector, hers) {
    const look = async (text) => [
      await style(selector, text, "color"),
      await style(selector, text, "fontStyle"),
    ];
    assert.deepEqual(await look("forehead"), [gerald, "italic"], selector);
    if (hers) assert.deepEqual(await look(hers), [luna, "normal"], selector);
  }

  await phone.resize(1280, 800);
  await phone.visit("/?night=hello&garden=1");
  await phone.fly(route.slice(0, 1));
  assert.equal(await style("[role=log] span", "Dearest", "color"), "rgba(249, 222, 148, 0.73)");
  await phone.fly(route.slice(1));

  await phone.tap("forehead", ".received");
  await expectWords(".received button", "Dearest");
  assert.equal(await style(".caption b", "Gerald’s “forehead”", "color"), gerald);
  assert.equal(await style(".voices b", "Gerald", "color"), gerald);

  await phone.tap("Answer her");
  for (const word of ["with", "forehead"]) await phone.tap(word, ".offered");
  await expectWords(".offered button", "Dearest");
  await expectWords(".draft button");
  await phone.tap("Send");
  assert.deepEqual(await phone.texts(".said"), ["with forehead"]);
  await expectWords(".said span");
  assert.equal(await style(".reply span", "Say no more", "color"), gerald);

  await phone.tap("Our letters");
  await expectWords(".heard span", "Dearest");
  assert.equal(await style(".seal", "", "backgroundColor"), "rgb(105, 211, 158)");

  // The clock changes color for the last 15 seconds.
  await phone.visit("/?night=hello&garden=1");
  await phone.fly([[74, "ArrowUp"]]);
  assert.equal(await style("[role=timer]", "Dawn in 16 s", "color"), "rgb(169, 179, 204)");
  await phone.fly([[1, "ArrowUp"]]);
  assert.equal(await style("[role=timer]", "Dawn in 15 s", "color"), "rgb(255, 177, 153)");
});
