#!/usr/bin/env node
// Reads back the names that are written on the map, which a page test sees only as pixels.
import assert from "node:assert/strict";

import { withPhone } from "./phone.mjs";

// It has to match `glow_radius` in site/src/draw/speakers.stet.
const glowRadius = 95;

// This runs in the page. It keeps the names of each picture that's painted, and where the speakers
// are. A speaker is known by the radius of its glow, and has the same hue as its name.
function watchMap(glowRadius) {
  const pen = CanvasRenderingContext2D.prototype;
  const { createRadialGradient, fillText } = pen;
  window.pictures = [];
  let picture;
  pen.createRadialGradient = function (...sizes) {
    const glow = createRadialGradient.apply(this, sizes);
    if (sizes[5] !== glowRadius) return glow;
    if (!picture) {
      pictures.push((picture = { speakers: {}, names: [] }));
      queueMicrotask(() => (picture = null));
    }

    const { e: x, f: y } = this.getTransform();
    glow.addColorStop = (at, color) => {
      picture.speakers[color.match(/\d+/)[0]] = { x, y };
      CanvasGradient.prototype.addColorStop.call(glow, at, color);
    };
    return glow;
  };
  pen.fillText = function (text, x, y) {
    const { width } = this.measureText(text);
    if (this.font.includes("system-ui")) picture?.names.push({ text, x, y, width });
    fillText.call(this, text, x, y);
  };
}

const hues = {
  Luna: 44,
  Lavender: 268,
  Gerald: 150,
  "Captain Hawk": 198,
  Nightshade: 348,
  Wisteria: 305,
};

const nameHeight = 13;

function distance(name, { x, y }) {
  const across = Math.max(Math.abs(name.x - x) - name.width / 2, 0);
  return Math.hypot(across, Math.max(Math.abs(name.y - y) - nameHeight / 2, 0));
}

function expectNames({ names, speakers }, expected) {
  assert.deepEqual(names.map((name) => name.text).sort(), expected.toSorted());
  for (const name of names) {
    const own = distance(name, speakers[hues[name.text]]);
    assert.ok(own < 25, `${name.text} is beside its speaker`);
    for (const other of names.filter((it) => it !== name)) {
      const isApart = Math.abs(name.x - other.x) >= (name.width + other.width) / 2 ||
        Math.abs(name.y - other.y) >= nameHeight;
      assert.ok(isApart, `${name.text} doesn't lie on ${other.text}`);
      assert.ok(own <= distance(name, speakers[hues[other.text]]), `${name.text} isn't mistaken`);
    }
  }
}

await withPhone(async (phone) => {
  const takePictures = () => phone.run(() => pictures.splice(0));

  // Gerald hovers right beside her.
  for (const [width, height] of [[390, 700], [844, 390], [1280, 800]]) {
    await phone.resize(width, height);
    await phone.visit("/?night=hello&garden=19");
    await phone.fly([[2, "ArrowUp", "ArrowRight"], [21, "ArrowUp"]]);
    await phone.run(watchMap, glowRadius);
    await phone.wait(2.5);
    assert.equal((await phone.texts("dd"))[0], "12%");
    expectNames((await takePictures()).at(-1), ["Luna", "Gerald", "Lavender"]);
  }

  // All six speakers, at dawn and then all through the replay.
  await phone.resize(390, 700);
  await phone.visit("/?night=question&garden=13");
  await phone.fly([[1, "ArrowDown"], [89]]);
  assert.deepEqual(await phone.texts("h1"), ["Dawn came first"]);
  await phone.run(watchMap, glowRadius);
  await phone.wait(4.5);
  expectNames((await takePictures()).at(-1), Object.keys(hues));
  await phone.wait(92);
  const replay = await takePictures();
  assert.ok(replay.length >= 4 * 90);
  for (const picture of replay) expectNames(picture, Object.keys(hues));
});
