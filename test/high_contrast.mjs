#!/usr/bin/env node
// Whatever can be read or told apart in ordinary colors has to be as plain with high contrast on, in
// both schemes. Stet's page tests can't turn that on, so this measures pictures of the built page.
import { readFileSync, readdirSync } from "node:fs";
import { withTab } from "./chromium.mjs";

const square = (name) => ({ column: name.charCodeAt(0) - 97, row: name[1] - 1 });
const play = (from, to, mutation) => ({ from: square(from), to: square(to), mutation });
const standoff = [play("d1", "d2"), play("d7", "d6"), play("d2", "d3"), play("d6", "d5"), play("d3", "c3", "smaller"), null];
const waits = (turns) => Array(turns).fill(null);

// Animals die in all four ways.
const saga = [
  play("d1", "d2"), play("d7", "d6"), play("d2", "d3"), play("d6", "d5", "smaller"), play("d3", "d4", "more_plumage"), null,
  play("d4", "d5"), play("f7", "f6", "bigger"), ...waits(2), ...["c3", "c4", "e4"].flatMap((nest) => [play("d3", nest, "more_plumage"), null]),
  null, play("d6", "e6", "more_plumage"), ...waits(12),
];
const gondwana = (turns, ...more) => ({ world: "gondwana", choices: [...saga.slice(0, turns), ...more] });
const glut = gondwana(0, ...["c2", "d2", "e2"].flatMap((nest) => [play("d1", nest, "bigger"), null]), ...waits(3));
const trial = (turns) => ({ ...gondwana(turns), original: { choices: saga, tried_from: 0 } });
const labeled = (label) => `[aria-label='${label}']`;
const on = (name) => `button[data-square=${name}]`;

// Each scene loads a match between friends, and clicks what its steps select. All that it has is
// measured, and `shows` names a few things that have to be among that.
const scenes = {
  "a preview and red marks": {
    match: { choices: standoff },
    steps: [".age.era-2", on("c3")],
    shows: ["24 food for each herd", "Floods the", "plains", "a", "7", "without .risky", "span.gauge", "i.shown"],
  },
  "New match": {
    match: { choices: standoff },
    steps: ["New match", "Tethys", "Keen", "Rust"].map(labeled),
    shows: ["Tethys unchecked", "Keen unchecked", "Rust unchecked", "This replaces the match in progress."],
  },
  "the opening": { match: {}, steps: [], shows: ["Too heavy for what's coming"] },
  "a hint": { match: trial(4), steps: [".prompt button:nth-last-child(2)"], until: ".hinted", shows: ["without .hinted", "Trial"] },
  "nests": { match: { choices: standoff }, steps: [on("c3"), "[data-mutation=smaller]"], shows: ["Pick an egg on the board to hatch it."] },
  "guarded prey": { match: gondwana(5, play("d6", "e6", "bigger")), steps: [on("d4")], shows: ["without .occupied"] },
  "an enemy's reach": { match: gondwana(5), steps: [on("d4")], shows: ["without .in-reach"] },
  "a frost": { match: gondwana(20), steps: [], shows: ["The Jurassic ends", "without .frost"] },
  "looking back at a famine": { match: glut, steps: [labeled("Back"), on("d2")], shows: ["Last turn", "without .short"] },
  "looking back at children": { match: gondwana(1), steps: [labeled("Back"), on("d1")], shows: ["without .bygone"] },
  "the trees": { match: trial(30), steps: [labeled("Family trees")], shows: ["Founder", "without .dead"] },
  "How to play": { match: {}, steps: [labeled("How to play")], shows: ["Survive"] },
  "Keep this line": { match: trial(4), steps: [".trial button:last-child"], until: "dialog", shows: ["Drop the original"] },
  "a phone": { match: trial(7), width: 390, steps: [on("d6")], shows: ["As before"] },
};

// These are the classes that the views turn on and off.
const states = readdirSync("site/src", { recursive: true })
  .filter((name) => name.endsWith(".stet"))
  .flatMap((name) => [...readFileSync(`site/src/${name}`, "utf8").matchAll(/ class\.([\w-]+)=/g)].map((found) => found[1]));

// This runs in the page. It lists the words, and each new kind of change whose effect should be seen:
// hiding a shape, taking away a state, and giving the keyboard's focus.
async function findProbes(states, known) {
  // Once it's laid out, the page is held still, so that no title card goes and no ending comes.
  for (let frame = 0; frame < 3; frame++) await new Promise(requestAnimationFrame);
  for (let timer = setTimeout(() => {}); timer > 0; timer--) clearTimeout(timer);
  document.activeElement.blur();
  document.head.appendChild(document.createElement("style")).textContent = "[data-hide=self], [data-hide=before]::before { visibility: hidden }";

  const kindOf = (element) => [element.localName, ...[...element.classList].filter((it) => !it.startsWith("era-")).sort()].join(".");
  const isInSight = (element, box) =>
    box.width + box.height > 0 && box.right <= innerWidth && box.bottom <= innerHeight && !element.closest("#notes p:nth-child(n + 3)");

  const seen = new Set(known);
  window.probes = [];
  for (const element of (document.querySelector("dialog") ?? document.body).querySelectorAll("*")) {
    for (const node of element.childNodes) {
      if (node.nodeType !== Node.TEXT_NODE || !node.data.trim()) continue;
      const range = new Range();
      range.selectNode(node);
      const box = range.getClientRects()[0];
      if (box && isInSight(element, box)) probes.push({ name: node.data.trim(), box });
    }

    const box = element.getBoundingClientRect();
    if (!isInSight(element, box)) continue;
    const add = (change, flip) => {
      const name = `${kindOf(element.parentElement)} > ${kindOf(element)} ${change}`.trim();
      if (!seen.has(name)) probes.push({ name, box, flip });
      seen.add(name);
    };
    const setting = (attribute, value) => {
      const was = element.getAttribute(attribute);
      return (isOn) => {
        const now = isOn ? value : was;
        if (now === null) element.removeAttribute(attribute);
        else element.setAttribute(attribute, now);
      };
    };

    const isPicture = element.matches("svg"), isInPicture = element.matches("svg *");
    if (isPicture || (isInPicture ? element.matches("polyline, .branch, .dot") : !element.textContent.trim())) add("", setting("data-hide", "self"));
    if (getComputedStyle(element, "::before").content !== "none") add("::before", setting("data-hide", "before"));
    for (const state of states.filter((it) => element.classList.contains(it))) add(`without .${state}`, (isOn) => element.classList.toggle(state, !isOn));
    for (const attribute of ["aria-current", "aria-pressed", "disabled"]) {
      if ((element.getAttribute(attribute) ?? "false") !== "false") add(`without [${attribute}]`, setting(attribute, null));
    }
    if (element.checked) add(`${element.ariaLabel} unchecked`, (isOn) => (element.checked = !isOn));
    if (element.tabIndex >= 0) add("focused", (isOn) => (isOn ? element.focus({ focusVisible: true, preventScroll: true }) : element.blur()));
  }

  // A change may show just outside its element, as an outline does.
  return probes.map(({ name, box, flip }) => {
    const margin = flip ? 6 : 0;
    const x = Math.max(0, Math.ceil(box.left - margin)), right = Math.min(innerWidth, Math.floor(box.right + margin));
    const y = Math.max(0, Math.ceil(box.top - margin)), bottom = Math.min(innerHeight, Math.floor(box.bottom + margin));
    return { name, box: { x, y, width: right - x, height: bottom - y }, isWords: !flip };
  });
}

function eachPoint({ x, y, width, height }, visit) {
  for (let down = y; down < y + height; down++) for (let across = x; across < x + width; across++) visit(across, down);
}

const channels = (color) => [color >> 16, (color >> 8) & 255, color & 255];

function luminance(color) {
  const [red, green, blue] = channels(color).map((byte) => (byte <= 10 ? byte / 3294.6 : ((byte / 255 + 0.055) / 1.055) ** 2.4));
  return 0.2126 * red + 0.7152 * green + 0.0722 * blue;
}

// The contrast ratio between a line's ink and what's behind most of it.
function legibility(picture, box) {
  const found = [];
  eachPoint(box, (x, y) => found.push(luminance(picture(x, y)) + 0.05));
  const levels = new Float32Array(found).sort();
  const ground = levels[levels.length >> 1];
  return Math.max(levels.at(-1) / ground, ground / levels[0]);
}

// How far a change moves the color of the tenth most changed pixel, so that a speck doesn't count.
function difference(before, after, box) {
  const distances = [];
  eachPoint(box, (x, y) => {
    if (before(x, y) === after(x, y)) return;
    const [was, now] = [channels(before(x, y)), channels(after(x, y))];
    distances.push(Math.sqrt(was.reduce((sum, level, part) => sum + (level - now[part]) ** 2, 0)));
  });
  return new Float32Array(distances).sort().at(-10) ?? 0;
}

async function click(tab, selector) {
  await tab.waitFor(selector);
  await tab.run((it) => document.querySelector(it).click(), selector);
}

async function measure(tab, forced, scheme) {
  const media = { "forced-colors": forced, "prefers-color-scheme": scheme, "prefers-reduced-motion": "reduce" };
  await tab.send("Emulation.setEmulatedMedia", { features: Object.entries(media).map(([name, value]) => ({ name, value })) });
  const results = new Map();
  for (const [scene, { match, width = 1280, steps, until = "main" }] of Object.entries(scenes)) {
    const height = width < 1280 ? 1400 : 850;
    await tab.send("Emulation.setDeviceMetricsOverride", { width, height, deviceScaleFactor: 1, mobile: false });
    await tab.open({ match: JSON.stringify(match) });
    for (const selector of steps) await click(tab, selector);
    await tab.waitFor(until);
    const probes = await tab.run(findProbes, states, [...results.values()].map(({ name }) => name));
    const before = await tab.picture({ x: 0, y: 0, width, height });
    for (const [index, { name, box, isWords }] of probes.entries()) {
      const flip = (isOn) => tab.run((index, isOn) => void window.probes[index].flip(isOn), index, isOn);
      if (!isWords) await flip(true);
      const strength = isWords ? legibility(before, box) : difference(before, await tab.picture(box), box);
      if (!isWords) await flip(false);
      const repeats = probes.slice(0, index).filter((it) => it.name === name).length;
      results.set(`${scene} ${name} ${repeats}`, { scene, name, isWords, strength });
    }
  }
  return results;
}

const modes = [["none", "light"], ["active", "light"], ["active", "dark"]];
const [ordinary, light, dark] = await Promise.all(modes.map((mode) => withTab(process.env.SITE, (tab) => measure(tab, ...mode))));

// Words need WCAG's ratio of 4.5, and a mark a third of the way from black to white. What's fainter than
// that in ordinary colors needs to be about as plain as it is there. The faintest is only a tint.
const plain = [...ordinary].filter(([, { isWords, strength }]) => isWords || strength >= 40);
const faults = new Set();
for (const [key, { scene, name, isWords, strength }] of plain) {
  const least = Math.min(0.9 * strength, isWords ? 4.5 : 147);
  for (const [scheme, results] of Object.entries({ light, dark })) {
    const found = results.get(key)?.strength ?? 0;
    if (!(found >= least)) faults.add(`${scene}, ${scheme}: "${name}" measures ${found.toFixed(1)}, and needs ${least.toFixed(1)}`);
  }
}

for (const [scene, { shows }] of Object.entries(scenes)) {
  const names = plain.filter(([, it]) => it.scene === scene).map(([, it]) => it.name);
  for (const name of shows.filter((it) => !names.some((name) => name === it || name.endsWith(` ${it}`)))) faults.add(`${scene}: "${name}" doesn't show in ordinary colors`);
}

// These only animate a dot, reorder a phone's panels, and fade out prey that's under its hunter.
for (const state of states.filter((it) => !["thinking", "past", "eaten"].includes(it))) {
  if (!plain.some(([, { name }]) => name.endsWith(` without .${state}`))) faults.add(`no scene shows .${state}`);
}

for (const fault of faults) console.log(fault);
console.log(`${plain.length} words and marks were measured, with ${faults.size} faults.`);
process.exitCode = faults.size > 0 ? 1 : 0;
