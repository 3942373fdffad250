#!/usr/bin/env node
// Records what the built page really plays in Chromium, and measures its pitch. The page tests
// stop at the loudspeaker's port, so only this shows that the synthesizer follows the glides.
import assert from "node:assert/strict";
import { withChromium } from "./chromium.mjs";

const rate = 44100;
const syllableStarts = [0.08, 0.59];
const syllableSeconds = 0.4;

// Each natural tone's pitch at a quarter, a half and three quarters of the way through, in cents.
const tones = {
  "1 Level": [400, 400, 400],
  "2 Rising": [-110, 20, 240],
  "3 Dipping": [-450, -520, -370],
  "4 Falling": [400, 100, -240],
};

// Each case has a voice, the middle of its range in hertz, the tones to pick, and those to hear.
const cases = [
  ["Bear", 110.0, ["3 Dipping", "4 Falling"]],
  ["Ox", 130.8, ["1 Level", "2 Rising"]],
  ["Panda", 164.8, ["3 Dipping", "3 Dipping"], ["2 Rising", "3 Dipping"]],
  ["Fox", 201.7, ["4 Falling", "1 Level"]],
  ["Rabbit", 254.2, ["2 Rising", "4 Falling"]],
  ["Chick", 302.3, ["1 Level", "3 Dipping"]],
];

// This runs in the page. Every click plays a word, and each should silence the one before it.
async function record(labels, rate) {
  const recording = recordSound(1.2, rate);
  await press(...labels);
  return recording();
}

// Finds the period at which the sound best repeats itself, within a fifth or so of the voice.
function hertzAt(samples, seconds, middle) {
  let best = { lag: 0, difference: Infinity };
  for (let lag = Math.floor(rate / middle / 1.4); lag < (rate / middle) * 1.45; lag++) {
    const start = Math.round(seconds * rate) - lag;
    let difference = 0;
    for (let i = start; i < start + lag; i++) difference += (samples[i] - samples[i + lag]) ** 2;
    if (difference / lag < best.difference) best = { lag, difference: difference / lag };
  }

  return rate / best.lag;
}

function peak(samples, from, to) {
  return Math.max(...samples.slice(from * rate, to * rate).map(Math.abs));
}

function check(samples, voice, middle, heard) {
  heard.forEach((tone, syllable) => {
    const start = syllableStarts[syllable];
    tones[tone].forEach((wanted, i) => {
      const hertz = hertzAt(samples, start + (syllableSeconds * (i + 1)) / 4, middle);
      const cents = 1200 * Math.log2(hertz / middle);
      assert(Math.abs(cents - wanted) < 25, `${voice}'s ${tone} is at ${cents}, not ${wanted}`);
    });

    const loudest = peak(samples, start, start + syllableSeconds);
    assert(0.2 < loudest && loudest < 0.9, `${voice}'s ${tone} peaks at ${loudest}`);
  });

  assert(peak(samples, 0.5, 0.58) < 0.001, `${voice} leaves no gap between the syllables`);
}

await withChromium(async (inNewTab) => {
  for (const [voice, middle, [first, second], heard = [first, second]] of cases) {
    const picks = [`First syllable: ${first}`, `Second syllable: ${second}`];
    const samples = await inNewTab(record, ["Compare voices", ...picks, `Hear ${voice}`], rate);
    check(samples, voice, middle, heard);
  }
});
