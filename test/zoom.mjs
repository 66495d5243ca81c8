#!/usr/bin/env node
// Whatever has been zoomed in on can be zoomed out of.
import assert from "node:assert/strict";

import { route, withPhone } from "./phone.mjs";

await withPhone(async (phone) => {
  async function zoomInAt(x, y) {
    await phone.pinch(x, y, 100, 260);
    assert.ok((await phone.zoom()) > 1.5, `two fingers zoom in at ${x}, ${y}`);
  }

  async function zoomOutAt(x, y) {
    await phone.pinch(x, y, 300, 40);
    assert.equal(await phone.zoom(), 1, `two fingers zoom out at ${x}, ${y}`);
  }

  // A flight that's begun from an ending that was zoomed in on.
  await phone.visit("/?night=hello&garden=1");
  await phone.fly(route);
  await zoomInAt(195, 420);
  await phone.tap("Fly again");
  assert.deepEqual(await phone.texts("[role=timer]"), ["Dawn in 90 s"]);
  await zoomOutAt(195, 350);
  await phone.tap("Pause");
  await phone.tap("Start over");
  await phone.fly(route);
  assert.equal((await phone.texts("dd"))[0], "58%");
  await zoomInAt(195, 420);
  await zoomOutAt(195, 420);
});
