#!/usr/bin/env node
// Whatever can be read or told apart in ordinary colors has to be as plain with high contrast on, in
// both schemes. Stet's page tests can't turn that on, so this measures pictures of the built page.
import { withTab } from "./chromium.mjs";

const square = (name) => ({ column: name.charCodeAt(0) - 97, row: name[1] - 1 });
const play = (from, to, mutation) => ({ from: square(from), to: square(to), mutation });
const standoff = [play("d1", "d2"), play("d7", "d6"), play("d2", "d3"), play("d6", "d5"), play("d3", "c3", "smaller"), null];

// Each scene loads a match between friends, and clicks what its steps select.
const scenes = {
  "a preview and red marks": {
    match: { choices: standoff },
    steps: [".age.era-2", "button[data-square=c3]"],
    shows: ["24 food for each herd", "Floods the", "plains", "a", "7", "button.plain.risky.target without .risky", "span.gauge", "i.shown"],
  },
  "New match": {
    match: { choices: standoff },
    steps: ["[aria-label='New match']", "[aria-label=Tethys]", "[aria-label=Keen]", "[aria-label=Rust]"],
    shows: ["Tethys unchecked", "Keen unchecked", "Rust unchecked"],
  },
};

// This runs in the page. It lists the words, and the changes whose effect should be seen.
function findProbes(wanted) {
  const root = document.querySelector("dialog") ?? document.body;
  const probes = [];
  for (const element of root.querySelectorAll("*")) {
    const kind = [element.localName, ...[...element.classList].sort()].join(".");
    const box = element.getBoundingClientRect().toJSON();
    const add = (name, flip) => probes.push({ name, box, flip });
    for (const node of element.childNodes) {
      if (node.nodeType !== Node.TEXT_NODE || !node.data.trim()) continue;
      const range = new Range();
      range.selectNode(node);
      const line = range.getClientRects()[0];
      if (line) probes.push({ name: node.data.trim(), box: line.toJSON() });
    }

    if (element.checked) add(`${element.ariaLabel} unchecked`, (isOn) => (element.checked = !isOn));
    if (element.textContent.trim()) continue;
    add(kind, (isOn) => (element.style.visibility = isOn ? "hidden" : ""));
    for (const name of element.classList) add(`${kind} without .${name}`, (isOn) => element.classList.toggle(name, !isOn));
  }

  window.probes = probes.filter(({ name }) => wanted.includes(name));
  return window.probes.map(({ name, box, flip }) => ({ name, box, isWords: !flip }));
}

function pixels(picture, { left, top, right, bottom }, margin) {
  const found = [];
  for (let y = Math.max(0, Math.ceil(top - margin)); y < Math.min(picture.height, Math.floor(bottom + margin)); y++) {
    for (let x = Math.max(0, Math.ceil(left - margin)); x < Math.min(picture.width, Math.floor(right + margin)); x++) found.push(picture.at(x, y));
  }
  return found;
}

function luminance(color) {
  const [red, green, blue] = [...color].map((byte) => (byte <= 10 ? byte / 3294.6 : ((byte / 255 + 0.055) / 1.055) ** 2.4));
  return 0.2126 * red + 0.7152 * green + 0.0722 * blue;
}

// The contrast ratio between a line's ink and what's behind most of it.
function legibility(picture, box) {
  const levels = pixels(picture, box, 0).map((color) => luminance(color) + 0.05).sort((a, b) => a - b);
  const ground = levels[levels.length >> 1];
  return Math.max(levels.at(-1) / ground, ground / levels[0]);
}

// How far a change moves the color of the tenth most changed pixel, so that a speck doesn't count.
function difference(before, after, box) {
  const changed = pixels(after, box, 6);
  const distances = pixels(before, box, 6).map((color, at) => Math.hypot(...[0, 1, 2].map((part) => color[part] - changed[at][part])));
  return distances.sort((a, b) => b - a)[9] ?? 0;
}

async function click(tab, selector) {
  await tab.waitFor(selector);
  await tab.run((it) => document.querySelector(it).click(), selector);
}

async function measure(tab, forced, scheme) {
  const media = { "forced-colors": forced, "prefers-color-scheme": scheme, "prefers-reduced-motion": "reduce" };
  await tab.send("Emulation.setEmulatedMedia", { features: Object.entries(media).map(([name, value]) => ({ name, value })) });
  const results = new Map();
  for (const [scene, { match, steps, shows }] of Object.entries(scenes)) {
    await tab.send("Emulation.setDeviceMetricsOverride", { width: 1280, height: 850, deviceScaleFactor: 1, mobile: false });
    await tab.open({ match: JSON.stringify(match) });
    for (const selector of steps) await click(tab, selector);
    const probes = await tab.run(findProbes, shows);
    const before = await tab.picture();
    for (const [index, { name, box, isWords }] of probes.entries()) {
      const flip = (isOn) => tab.run((index, isOn) => void window.probes[index].flip(isOn), index, isOn);
      if (!isWords) await flip(true);
      const strength = isWords ? legibility(before, box) : difference(before, await tab.picture(), box);
      if (!isWords) await flip(false);
      results.set(`${scene} ${index} ${name}`, { scene, name, isWords, strength });
    }
  }
  return results;
}

const modes = [["none", "light"], ["active", "light"], ["active", "dark"]];
const [ordinary, light, dark] = await Promise.all(modes.map((mode) => withTab(process.env.SITE, (tab) => measure(tab, ...mode))));

// Words need WCAG's ratio of 4.5, and a mark a third of the way from black to white. What's fainter than
// that in ordinary colors needs to be about as plain as it is there. The faintest is only a tint.
const plain = [...ordinary].filter(([, { isWords, strength }]) => isWords || strength >= 40);
const faults = new Set();
for (const [key, { scene, name, isWords, strength }] of plain) {
  const least = Math.min(0.9 * strength, isWords ? 4.5 : 147);
  for (const [scheme, results] of Object.entries({ light, dark })) {
    const found = results.get(key)?.strength ?? 0;
    if (!(found >= least)) faults.add(`${scene}, ${scheme}: "${name}" measures ${found.toFixed(1)}, and needs ${least.toFixed(1)}`);
  }
}

for (const [scene, { shows }] of Object.entries(scenes)) {
  const names = plain.filter(([, it]) => it.scene === scene).map(([, it]) => it.name);
  for (const name of shows.filter((it) => !names.includes(it))) faults.add(`${scene}: "${name}" doesn't show in ordinary colors`);
}

for (const fault of faults) console.log(fault);
console.log(`${plain.length} words and marks were measured, with ${faults.size} faults.`);
process.exitCode = faults.size > 0 ? 1 : 0;
