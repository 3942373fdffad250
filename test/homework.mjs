#!/usr/bin/env node
// Sets the largest homework in the built page, and has a new student follow the link that it gives
// and study every word.
import assert from "node:assert/strict";
import { withChromium } from "./chromium.mjs";

const title = "A&B #2: 100% <b>好</b>".padEnd(60, "好");
const meaning = `to be = 是, "is"`.padEnd(60, "是");
const lines = ["b", "p", "m", "d", "t", "n"].flatMap((initial) =>
  ["a", "i", "u", "ao", "an"].map((final) => `汉字 ${initial}${final}4 chuang4 = ${meaning}`),
);

// These two run in the page.
async function take(link) {
  const texts = (selector) => [...document.querySelectorAll(selector)].map((it) => it.textContent);
  await until(() => button("Start listening"));
  const page = location.href;
  location.href = link;
  await until(() => button("Take it"));
  const offered = texts(".offer h2, .offer .meaning");
  const savedEarly = Object.keys(localStorage);
  await press("Take it");
  return { offered, savedEarly, panel: texts(".title, .score"), isPutAway: location.href === page };
}

async function study(link) {
  await until(() => button("Start listening"));
  location.href = link;
  await press("Take it");
  const record = JSON.stringify(localStorage);
  const words = [];
  for (const entry of document.querySelectorAll(".entry")) {
    entry.click();
    await until(() => entry.parentElement.querySelector(".trace"));
    const { top, bottom } = document.querySelector(".open-word").getBoundingClientRect();
    words.push({
      voice: document.querySelector(".featured").textContent,
      meanings: [...document.querySelectorAll(".open-word .meaning")].map((it) => it.textContent),
      isInSight: top >= 0 && bottom <= innerHeight,
    });
  }

  return { words, isRecordKept: JSON.stringify(localStorage) === record };
}

await withChromium(async (inNewTab) => {
  const link = await inNewTab((...typed) => setHomework(...typed), title, lines.join("\n"));
  assert.deepEqual(await inNewTab(take, link), {
    offered: [title, ...lines.map(() => `“${meaning}”`)],
    savedEarly: [],
    panel: [title, "0 of 30 passed"],
    isPutAway: true,
  });

  const voices = ["Fox", "Bear", "Rabbit", "Ox", "Chick", "Panda"];
  assert.deepEqual(await inNewTab(study, link), {
    words: lines.map((_, i) => ({ voice: voices[i % 6], meanings: [`“${meaning}”`], isInSight: true })),
    isRecordKept: true,
  });
});
