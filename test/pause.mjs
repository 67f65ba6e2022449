#!/usr/bin/env node
// Presses buttons while the built page is paused on a farm of 120 cages. A page test can't, since
// each of its steps waits until the page is idle.
import assert from "node:assert";
import { setTimeout as sleep } from "node:timers/promises";
import { serve, with_tab } from "./chromium.mjs";

function grid(north, mean_grams) {
  const shape = { rows: 4, columns: 10, diameter: 25, gap: 10, depth: 10 };
  const pens = Array(40).fill({ net: "clean", stock: { fish: 120_000, mean_grams } });
  return { mooring: { east: 200, north, heading: 90, ...shape }, pens };
}

const large_farm = {
  name: "Large farm",
  currents: [
    { name: "August calm", toward: 75, speed: 3.5, temperature: 27, saturation: 96 },
    { name: "Dawn backflow", toward: 250, speed: 6.5, temperature: 26, saturation: 92 },
    { name: "Sea breeze", toward: 20, speed: 4, temperature: 26.5, saturation: 97 },
    { name: "Meltemi", toward: 170, speed: 12, temperature: 24, saturation: 100 },
  ],
  max_density: 15,
  mixing: "moderate",
  growth: { look_ahead: 16, temperature: 25, coefficient: 0.6 },
  lease: { width: 400, height: 600 },
  grids: [["A", grid(100, 300)], ["B", grid(300, 150)], ["C", grid(500, 30)]],
};

const address = await serve(process.env.SITE);

// Calls a function in the page, once that's idle and has shown all of its changes.
async function in_page(tab, read, ...values) {
  const frame = "await new Promise(requestAnimationFrame)";
  const call = `(${read})(...${JSON.stringify(values)})`;
  const { result, exceptionDetails } = await tab("Runtime.evaluate", {
    expression: `(async () => { ${frame}; ${frame}; ${frame}; return ${call} })()`,
    awaitPromise: true,
    returnByValue: true,
  });
  assert.ifError(exceptionDetails?.exception.description);
  return result.value;
}

// The page opens a plan that an earlier release has saved, until there's a newer one.
async function open_farm(tab, farm) {
  const window = { width: 1280, height: 1000, deviceScaleFactor: 1, mobile: false };
  await tab("Emulation.setDeviceMetricsOverride", window);
  await tab("Page.enable");
  const source = `localStorage.setItem("farm", ${JSON.stringify(JSON.stringify(farm))})`;
  await tab("Page.addScriptToEvaluateOnNewDocument", { source });
  await tab("Page.navigate", { url: address });
  while (!(await in_page(tab, () => document.querySelector(".swaps") !== null))) await sleep(100);
}

function saved_plan(tab) {
  return in_page(tab, () => localStorage["stet-account/:unsent/farm"] ?? localStorage.farm);
}

// The cages whose stock isn't the one that they began with.
async function restocked(tab) {
  return JSON.parse(await saved_plan(tab)).grids.flatMap(([letter, { pens }], at) => {
    const first = large_farm.grids[at][1].pens[0].stock.mean_grams;
    return pens.flatMap((pen, i) => (pen.stock.mean_grams === first ? [] : `${letter}${i + 1}`));
  });
}

// The middle of the button whose name begins with `name`.
function find(tab, name) {
  function middle(start) {
    const buttons = [...document.querySelectorAll("button, [role=button]")];
    const button = buttons.find((it) => (it.ariaLabel ?? it.textContent).startsWith(start));
    const box = button.getBoundingClientRect();
    return { x: box.x + box.width / 2, y: box.y + box.height / 2 };
  }

  return in_page(tab, middle, name);
}

function mouse(tab, type, at) {
  return tab("Input.dispatchMouseEvent", { type, ...at, button: "left", clickCount: 1 });
}

// Neither half waits for the page to answer, as a person's wouldn't.
function click(tab, at) {
  return Promise.all([mouse(tab, "mousePressed", at), mouse(tab, "mouseReleased", at)]);
}

await with_tab(async (tab) => {
  await open_farm(tab, large_farm);
  const button = await find(tab, "Make swap 1");

  // The pause has to outlast the wait, even on a fast machine.
  await tab("Emulation.setCPUThrottlingRate", { rate: 2 });
  await Promise.all([click(tab, button), sleep(800).then(() => click(tab, button))]);
  await tab("Emulation.setCPUThrottlingRate", { rate: 1 });
  assert.deepEqual(await restocked(tab), ["A25", "C1"]);
  await click(tab, await find(tab, "Undo"));
  assert.deepEqual(await restocked(tab), []);

  // A press after the pause works as usual.
  await click(tab, await find(tab, "Make swap 1"));
  assert.deepEqual(await restocked(tab), ["A25", "C1"]);
});

function key(tab, type, text) {
  const [key, windowsVirtualKeyCode] = text === " " ? [" ", 32] : ["Enter", 13];
  return tab("Input.dispatchKeyEvent", { type, key, windowsVirtualKeyCode, text });
}

function touch(tab, type, ...touchPoints) {
  return tab("Input.dispatchTouchEvent", { type, touchPoints });
}

// How each device presses, and lets go. A key goes to the button that was last clicked.
const devices = {
  mouse: [(tab, at) => mouse(tab, "mousePressed", at), (tab, at) => mouse(tab, "mouseReleased", at)],
  finger: [(tab, at) => touch(tab, "touchStart", at), (tab) => touch(tab, "touchEnd")],
  enter: [(tab) => key(tab, "keyDown", "\r"), (tab) => key(tab, "keyUp", "\r")],
  space: [(tab) => key(tab, "keyDown", " "), (tab) => key(tab, "keyUp", " ")],
};

// Each has a panel, a button whose click begins a pause, and one that's pressed during it. If that
// `is_held`, it's only let go after the pause.
const races = [
  ...Object.keys(devices).map((device) => ({ first: "Make swap 1", device })),
  { first: "Make swap 1", is_held: true },
  { first: "Make swap 1", device: "space", is_held: true },
  { first: "Make swaps 1–2" },
  { first: "Make swap 1", second: "Make swaps 1–2" },
  { first: "Make only swap" },
  { panel: "Grid", first: "Turn to 75°", second: "Best on the dial" },
  { panel: "Grid", first: "Remove grid" },
  { panel: "Currents", first: "Remove current" },
];

// Whatever is pressed during a pause, and however, the plan is as the first click alone leaves it.
await with_tab(async (tab) => {
  await open_farm(tab, { ...large_farm, growth: { ...large_farm.growth, look_ahead: 0 } });
  const failures = [];
  for (const race of races) {
    const { panel = "Swaps", first, second = first, device = "mouse", is_held = false } = race;
    const [press, let_go] = devices[device];
    await click(tab, await find(tab, panel));
    const [start, target] = [await find(tab, first), await find(tab, second)];
    const undo = await find(tab, "Undo");
    await click(tab, start);
    const wanted = await saved_plan(tab);
    await click(tab, undo);
    assert.notEqual(await saved_plan(tab), wanted);

    await Promise.all([click(tab, start), press(tab, target), is_held || let_go(tab, target)]);
    if (is_held) await saved_plan(tab).then(() => let_go(tab, target));
    if ((await saved_plan(tab)) !== wanted) failures.push(race);
    while (await in_page(tab, () => !document.querySelector("[aria-label=Undo]").disabled)) {
      await click(tab, undo);
    }
  }

  assert.deepEqual(failures, []);
});
