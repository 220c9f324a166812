#!/usr/bin/env node
// With forced colors on, the page still shows what it points at.
import { writeFileSync } from "node:fs";
import { chromium, withTab } from "./lib/chromium.mjs";
import { weekAfter } from "./lib/sample_weeks.mjs";

// This goes by brightness, since a hue alone may not be seen, and a few stray pixels don't count.
function differ(one, other) {
  return one.filter((it, at) => Math.abs(it - other[at]) > 96).length > one.length / 40;
}

function expect(isTrue, scheme, what) {
  if (isTrue) return;
  console.error(`In ${scheme} high contrast, it isn't so that ${what}.`);
  process.exitCode = 1;
}

function open(tab, scheme, errands) {
  return tab.open(weekAfter(errands), { width: 1440, height: 860, scheme, isForced: true });
}

// Draws one element with each of these classes in turn, so that nothing else differs, not even how
// its edges fall on the pixels. Gives the pairs that look alike.
async function lookAlikes(tab, selector, states) {
  const [box] = await tab.boxes(selector);
  await tab.run(it => { window.subject = document.querySelector(it); }, selector);
  const pictures = [];
  for (const state of states) {
    await tab.run(it => { window.subject.setAttribute("class", it); }, state);
    pictures.push(await tab.picture(box, 4));
  }
  return states.flatMap((one, at) => states.slice(0, at)
    .filter((_, earlier) => !differ(pictures[at], pictures[earlier]))
    .map(other => `“${other}” and “${one}”`));
}

async function pointingShows(tab, scheme) {
  await open(tab, scheme, 14);
  const [sentence] = await tab.boxes(".sentence");
  const [card] = await tab.boxes("[aria-label='I want to see the world: standing']");
  const before = [await tab.picture(sentence, 0), await tab.picture(card, 8)];
  await tab.moveMouse(sentence.x + 20, sentence.y + 10);
  expect(differ(before[0], await tab.picture(sentence, 0)), scheme, "the sentence is marked");
  expect(differ(before[1], await tab.picture(card, 8)), scheme, "its card is lit");
}

async function keyShows(tab, scheme) {
  await open(tab, scheme, 14);
  const samples = await tab.run(() => [...document.querySelectorAll(".swatch")].map(it => it.className));
  const alike = await lookAlikes(tab, ".swatch", samples);
  expect(samples.length === 3 && alike.length === 0, scheme, "the key's three samples differ");
}

async function calendarShows(tab, scheme) {
  await open(tab, scheme, 8);

  // The marks aren't all one width, so this looks at a strip through the middle of each.
  const [row] = await tab.boxes(".calendar ol");
  const marks = [];
  for (const { x, width } of await tab.boxes(".calendar i")) {
    marks.push(await tab.picture({ ...row, x: x + width / 2, width: 0 }, 6));
  }
  const kinds = marks.map(mark => marks.findIndex(it => !differ(it, mark))).join(" ");
  expect(kinds === "0 0 0 0 0 0 0 0 8 9 9 9 9 9", scheme, "8 marks are spent, 1 current and 5 to come");
}

// Each thing that shows its state without a word, with every state that it can be in.
const statuses = ["standing", "defeated", "in_doubt"];
const cardStates = statuses.flatMap(it => [`plain reason ${it}`, `plain reason ${it} lit`]);
const signs = [
  { errands: 8, selector: ".calendar i", states: ["", "spent", "current"] },
  { errands: 8, selector: ".calendar i", states: ["", "spent", "spent current"] },
  { errands: 14, selector: ".sentence", states: ["sentence", "sentence chosen"] },
  { errands: 14, selector: ".reason[data-pull]", states: cardStates },
  { errands: 14, selector: ".reason:not([data-pull])", states: cardStates },
  { errands: 14, selector: ".swatch", states: statuses.map(it => `swatch ${it}`) },
  { errands: 14, press: "Shuffle the week", selector: "figcaption span", states: ["lived", "shuffled"] },
];

async function everyStateShows(tab, scheme) {
  for (const { errands, press, selector, states } of signs) {
    await open(tab, scheme, errands);
    if (press) await tab.press(press);
    for (const pair of await lookAlikes(tab, selector, states)) {
      expect(false, scheme, `${pair} differ, on ${selector}`);
    }
  }
}

if (chromium) {
  await withTab(async tab => {
    for (const scheme of ["light", "dark"]) {
      for (const check of [pointingShows, keyShows, calendarShows, everyStateShows]) {
        await check(tab, scheme);
      }
    }
  });
} else {
  writeFileSync(process.env.SKIP_FILE, "Chromium wasn't found.");
}
