#!/usr/bin/env node
// Sets the largest homework in the built page, and has a new student follow the link that it gives.
import assert from "node:assert/strict";
import { withChromium } from "./chromium.mjs";

const title = "A&B #2: 100% <b>好</b>".padEnd(60, "好");
const meaning = `to be = 是, "is"`.padEnd(60, "是");
const lines = ["b", "p", "m", "d", "t", "n"].flatMap((initial) =>
  ["a", "i", "u", "ao", "an"].map((final) => `汉字 ${initial}${final}4 chuang4 = ${meaning}`),
);

// These two run in the page.
async function set(title, text) {
  await press("Set homework");
  for (const [selector, value] of [["input", title], ["textarea", text]]) {
    const field = document.querySelector(selector);
    field.value = value;
    field.dispatchEvent(new Event("input", { bubbles: true }));
  }

  await until(() => document.querySelector("input[readonly]"));
  return document.querySelector("input[readonly]").value;
}

async function take(link) {
  const texts = (selector) => [...document.querySelectorAll(selector)].map((it) => it.textContent);
  await until(() => button("Start listening"));
  const page = location.href;
  location.href = link;
  await until(() => button("Take it"));
  const offered = texts(".offer h2, .offer .meaning");
  const savedEarly = Object.keys(localStorage);
  await press("Take it");
  return { offered, savedEarly, panel: texts(".title, .score"), isPutAway: location.href === page };
}

await withChromium(async (inNewTab) => {
  const link = await inNewTab(set, title, lines.join("\n"));
  assert.deepEqual(await inNewTab(take, link), {
    offered: [title, ...lines.map(() => `“${meaning}”`)],
    savedEarly: [],
    panel: [title, "0 of 30 passed"],
    isPutAway: true,
  });
});
