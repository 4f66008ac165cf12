#!/usr/bin/env node
// A page test can't hold two mouse buttons at once, so this does it to the built page in Chromium.
// Places are in micrometers.
// The figures were counted independently. Never refresh them from the program's own answers.
import assert from "node:assert/strict";
import { setTimeout as sleep } from "node:timers/promises";
import { withChromium } from "./support/chromium.mjs";

const bits = { left: 1, right: 2, middle: 4, forward: 16 };
const untouched = "146, 213, 132, 141, 118";

await withChromium(async ({ send, run, address }) => {
  let pointer = { x: 0, y: 0 }, held = [];

  const frames = (count) => run(`runFrames(${count})`);
  const texts = (selector) =>
    run(`[...document.querySelectorAll("${selector}")].map((it) => it.textContent.trim())`);

  async function click(label) {
    await run(`[...document.querySelectorAll("button")]
      .find((it) => (it.ariaLabel ?? it.textContent.trim()) === "${label}").click()`);
    await frames(1);
  }

  function mouse(type, button) {
    const buttons = held.reduce((sum, name) => sum + bits[name], 0);
    return send("Input.dispatchMouseEvent", { type, button, buttons, ...pointer, clickCount: 1 });
  }

  function press(button) {
    held.push(button);
    return mouse("mousePressed", button);
  }

  function release(button) {
    held = held.filter((other) => other !== button);
    return mouse("mouseReleased", button);
  }

  // Points at where a place is drawn while the whole slide is in view.
  async function pointAt(x, y) {
    const box = await run(`document.querySelector("#cell").getBoundingClientRect().toJSON()`);
    const scale = Math.min(box.width / 200, box.height / 100);
    pointer = { x: box.x + box.width / 2 + (x - 100) * scale, y: box.y + box.height / 2 + (y - 50) * scale };
    await mouse("mouseMoved", held[0] ?? "none");
  }

  // The page has no frames until it's paused, so this is cell 2 at time 0.
  async function openHealthyCell(tool) {
    await send("Page.navigate", { url: "about:blank" });
    await send("Page.navigate", { url: address });
    while (!(await run(`document.querySelector("#cell") !== null`))) await sleep(50);
    await click("Pause");
    while ((await texts(".account")).length === 0) await sleep(50).then(() => frames(1));
    for (const label of ["Experiments", "A fresh, healthy cell", tool]) await click(label);
  }

  // Plays at 3×, and returns the last minute of the cell and of its control, and the tools noted.
  async function resultsAfter(seconds) {
    for (const label of ["3×", "Play"]) await click(label);
    await frames(Math.ceil(seconds / 0.3));
    for (const label of ["Pause", "Results"]) await click(label);
    const column = async (n) => (await texts(`#results tbody td:nth-child(${n})`)).join(", ");
    return { cell: await column(2), control: await column(3), noted: await texts(".tool-name") };
  }

  async function test(title, steps) {
    await steps().catch((error) => {
      console.error(`failed: ${title}\n${error.message}`);
      process.exitCode = 1;
    });
  }

  await send("Emulation.setDeviceMetricsOverride", { width: 1400, height: 860, deviceScaleFactor: 1, mobile: false });

  await test("the right button cuts nothing, once it has taken over from the left", async () => {
    await openHealthyCell("Cut");
    await pointAt(98, 45);
    await press("left");
    await press("right");
    await release("left");
    await pointAt(98, 72);
    await release("right");
    assert.deepEqual(await resultsAfter(60), { cell: untouched, control: untouched, noted: [] });
  });

  // A fiber that ran on, or had no tip, would give other figures.
  await test("a fiber ends, with its tip, where the right button was pressed", async () => {
    async function afterLaying(ending) {
      await openHealthyCell("Lay");
      await pointAt(100, 60);
      await press("left");
      await pointAt(100, 80);
      await ending();
      return resultsAfter(60);
    }

    const plain = await afterLaying(() => release("left"));
    assert.notEqual(plain.cell, untouched);
    assert.deepEqual(plain, await afterLaying(async () => {
      await press("right");
      await release("left");
      await pointAt(130, 80);
      await release("right");
    }));
  });

  // Each way of holding the left button and another, with or without moves between the steps. The
  // pointer stays still while the left is the only button that has been pressed.
  async function everyChord(other, isDragged) {
    for (const pressed of [["left", other], [other, "left"]]) {
      for (const released of [["left", other], [other, "left"]]) {
        await pointAt(98, 59);
        for (const button of pressed) {
          await press(button);
          if (isDragged && held.includes(other)) await pointAt(98, 59 + held.length * 5);
        }

        await release(released[0]);
        if (isDragged) await pointAt(110, 50);
        await release(released[1]);
      }
    }
  }

  await test("no tool is used once any other button has been pressed, in any order", async () => {
    await openHealthyCell("Look");
    for (const tool of ["Lay", "Cut", "Loosen kinesin", "Loosen dynein", "Wash"]) {
      await click(tool);
      for (const other of ["right", "middle", "forward"]) {
        for (const isDragged of [false, true]) await everyChord(other, isDragged);
      }
    }

    const { cell, control, noted } = await resultsAfter(10);
    assert.deepEqual({ cell, noted }, { cell: control, noted: [] });

    // The left button alone still works.
    await press("left");
    await release("left");
    await click("Results");
    assert.deepEqual((await resultsAfter(10)).noted, ["Wash"]);
  });

  // A right-click follows the nearest parcel, so the close-up shows what's under the pointer.
  await test("the rest of that drag pans, as the right button alone does", async () => {
    async function closeUpAfter(begin, end) {
      await openHealthyCell("Cut");
      await click("Zoom in");
      await pointAt(98, 45);
      await begin();
      await pointAt(160, 30);
      await end();
      await press("right");
      await release("right");
      await frames(1);
      return texts("#close-up :is(small, .score)");
    }

    const panned = await closeUpAfter(() => press("right"), () => release("right"));
    assert.notDeepEqual(await closeUpAfter(() => {}, () => {}), panned);
    const chord = () => press("left").then(() => press("right")).then(() => release("left"));
    assert.deepEqual(await closeUpAfter(chord, () => release("right")), panned);
  });
});
