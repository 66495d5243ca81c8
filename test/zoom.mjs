#!/usr/bin/env node
// Whatever has been zoomed in on can be zoomed out of.
import assert from "node:assert/strict";

import { route, withPhone } from "./phone.mjs";

await withPhone(async (phone) => {
  async function zoomInAt(x, y) {
    await phone.pinch(x, y, 100, 260);
    assert.ok((await phone.zoom()) > 1.5, `two fingers zoom in at ${x}, ${y}`);
  }

  async function zoomOutAt(x, y) {
    await phone.pinch(x, y, 360, 40);
    assert.equal(await phone.zoom(), 1, `two fingers zoom out at ${x}, ${y}`);
  }

  // However a screen came to be zoomed in, a pinch anywhere on it brings all of it back.
  const trapped = [];
  async function tryPinches(screen) {
    for (const scale of [1.1, 2]) {
      for (const y of [30, 240, 450, 660]) {
        await phone.send("Emulation.setPageScaleFactor", { pageScaleFactor: scale });
        await phone.settle();
        assert.ok((await phone.zoom()) > 1);
        await phone.pinch(195, y, 360, 40);
        if ((await phone.zoom()) !== 1) trapped.push(`${screen}, ${scale} times, at ${y}`);
      }
    }

    await phone.send("Emulation.setPageScaleFactor", { pageScaleFactor: 1 });
  }

  await phone.visit("/?night=hello&garden=1");
  await phone.fly(route);
  await tryPinches("the ending");
  for (const [button, screen] of [
    ["Answer her", "the answer"],
    ["Close", "the ending again"],
    ["All nights", "the title"],
    ["Our letters", "the letters"],
  ]) {
    await phone.tap(button);
    await tryPinches(screen);
  }

  await phone.visit("/?night=hello&garden=1");
  await tryPinches("the start");
  await phone.fly(route.slice(0, 1));
  await tryPinches("the flight");
  await phone.tap("Pause");
  await tryPinches("the pause");
  assert.deepEqual(trapped, []);

  // Back at normal size, a drag steers all the way, and a second finger neither zooms nor stops it.
  await phone.tap("Start over");
  await phone.touch("touchStart", [150, 500], [200, 500]);
  for (let i = 1; i <= 6; i++) {
    await phone.touch("touchMove", [150, 500 - 20 * i], [200 + 20 * i, 500]);
  }

  await phone.settle();
  await phone.wait(2.5);
  assert.equal(await phone.zoom(), 1);
  assert.deepEqual(await phone.texts("[role=log]"), ["Dearest stranger, I have "]);
  await phone.touch("touchEnd");

  // One finger still steers while it's zoomed in.
  await phone.visit("/?night=hello&garden=1");
  await phone.send("Emulation.setPageScaleFactor", { pageScaleFactor: 2 });
  await phone.settle();
  await phone.touch("touchStart", [150, 500]);
  for (let i = 1; i <= 6; i++) await phone.touch("touchMove", [150, 500 - 40 * i]);
  await phone.settle();
  await phone.wait(2.5);
  assert.deepEqual(await phone.texts("[role=log]"), ["Dearest stranger, I have "]);
  await phone.touch("touchEnd");
  await zoomOutAt(195, 350);

  // A flight that's begun from an ending that was zoomed in on.
  await phone.visit("/?night=hello&garden=1");
  await phone.fly(route);
  await zoomInAt(195, 420);
  await phone.tap("Fly again");
  assert.deepEqual(await phone.texts("[role=timer]"), ["Dawn in 90 s"]);
  await zoomOutAt(195, 350);
  await phone.tap("Pause");
  await phone.tap("Start over");
  await phone.fly(route);
  assert.equal((await phone.texts("dd"))[0], "58%");
  await zoomInAt(195, 420);
  await zoomOutAt(195, 420);
});
