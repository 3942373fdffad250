#!/usr/bin/env node
// Has Chromium throw as the built page makes its audio. A page test can't, since its fake takes the
// place of the whole loudspeaker.
import assert from "node:assert/strict";
import { withChromium } from "./chromium.mjs";

const notice =
  "This browser wouldn’t play the sound. Check that it allows sound here, and try again.";

// This runs in the page, and returns what it shows after each step.
async function answerWithoutAudio() {
  const look = () => ({
    alerts: alerts(),
    canCheck: button("Check")?.disabled === false,
    marks: document.querySelectorAll(".result").length,
  });

  const Working = AudioContext;
  window.AudioContext = function () {
    throw new DOMException("No audio", "NotSupportedError");
  };
  await press("Start listening");
  const started = look();
  if (!button("Check")) return [started];

  await press("First syllable: 1 Level", "Second syllable: 1 Level", "Check");
  const picked = look();
  window.AudioContext = Working;
  await press("Hear it again");
  await until(() => look().canCheck);
  const replayed = look();
  await press("Check");
  return [started, picked, replayed, look()];
}

await withChromium(async (inNewTab) => {
  assert.deepEqual(await inNewTab(answerWithoutAudio), [
    { alerts: [notice], canCheck: false, marks: 0 },
    { alerts: [notice], canCheck: false, marks: 0 },
    { alerts: [], canCheck: true, marks: 0 },
    { alerts: [], canCheck: false, marks: 2 },
  ]);
});
