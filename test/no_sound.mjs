#!/usr/bin/env node
// Has Chromium throw as the built page makes its audio. A page test can't, since its fake takes the
// place of the whole loudspeaker.
import assert from "node:assert/strict";
import { withChromium } from "./chromium.mjs";

const notice =
  "This browser wouldn’t play the sound. Check that it allows sound here, and try again.";

// This runs in the page, and returns what it shows after each step.
async function answerWithoutAudio() {
  const look = () => ({
    alerts: alerts(),
    canCheck: button("Check")?.disabled === false,
    marks: document.querySelectorAll(".result").length,
  });

  const Working = AudioContext;
  window.AudioContext = function () {
    throw new DOMException("No audio", "NotSupportedError");
  };
  await press("Start listening");
  await until(() => alerts().length > 0);
  const started = look();
  await press("First syllable: 1 Level", "Second syllable: 1 Level", "Check");
  const picked = look();
  window.AudioContext = Working;
  await press("Hear it again");
  await until(() => look().canCheck);
  const replayed = look();
  await press("Check");
  await until(() => button("Next word"));
  return [started, picked, replayed, look()];
}

// This runs in the page. It plays a word whose `nth` call of Web Audio throws, and tries again. It
// returns null if a word doesn't take that many calls.
async function throwAtCall(nth) {
  const recording = recordSound(1.5, 8000);
  let calls = 0;
  const counted = (run) => (...args) => {
    if (++calls === nth) throw new DOMException("No audio", "NotSupportedError");
    return run(...args);
  };
  const traps = { construct: counted(Reflect.construct), apply: counted(Reflect.apply) };
  const families = [BaseAudioContext, AudioNode, AudioParam, PeriodicWave];
  for (const [name, { value }] of Object.entries(Object.getOwnPropertyDescriptors(window))) {
    if (!families.some((it) => it === value || it.isPrototypeOf(value))) continue;
    window[name] = new Proxy(value, traps);
    for (const [key, member] of Object.entries(Object.getOwnPropertyDescriptors(value.prototype))) {
      if (typeof member.value === "function") value.prototype[key] = new Proxy(member.value, traps);
    }
  }

  await press("Compare voices", "Hear Bear");
  if (calls < nth) return null;
  await until(() => alerts().length > 0);
  const failed = alerts();
  const samples = await recording();
  await press("Hear Bear");
  await until(() => document.querySelector(".column.playing"));
  return { failed, isSilent: samples.every((it) => it === 0), retried: alerts() };
}

// This runs in the page. It presses each kind of button that plays while the browser throws, and
// then tries again while it doesn't.
async function pressEveryButton() {
  const seen = [];
  async function fail(label, again = label) {
    const Working = OscillatorNode;
    window.OscillatorNode = function () {
      throw new DOMException("No audio", "NotSupportedError");
    };
    await press(label);
    await until(() => alerts().length > 0);
    seen.push([label, alerts()]);
    window.OscillatorNode = Working;
    await press(again);
    await until(() => alerts().length === 0);
  }

  const picks = ["First syllable: 1 Level", "Second syllable: 1 Level"];
  await fail("Hear tone 1");
  for (let word = 1; word <= 10; word++) {
    await fail(word === 1 ? "Start listening" : "Next word", "Hear it again");
    await fail("Hear it again");
    await press(...picks);
    await fail("Check", "Hear it again");
    if (button("Hear your answer")) await fail("Hear your answer");
  }

  await fail("Hear .* hum it");
  await press("Finish the round");
  await fail("Hear word 1,.*");
  await fail("Start round 2", "Hear it again");
  await press("Compare voices");
  for (const label of ["Hear Bear", "Hear all six", picks[0], "Widest"]) await fail(label);
  await press("Your ear");
  for (const label of ["Hummed .*", "Picked .*"]) await fail(label);
  location.href = await setHomework("Lesson 4", "lv4cha2");
  await press("Take it");
  await fail("lǜchá");
  return seen;
}

await withChromium(async (inNewTab) => {
  assert.deepEqual(await inNewTab(answerWithoutAudio), [
    { alerts: [notice], canCheck: false, marks: 0 },
    { alerts: [notice], canCheck: false, marks: 0 },
    { alerts: [], canCheck: true, marks: 0 },
    { alerts: [], canCheck: false, marks: 2 },
  ]);

  for (let nth = 1; ; nth++) {
    const seen = await inNewTab(throwAtCall, nth);
    if (seen === null && nth > 10) break; // A word takes ten calls just to create its parts.
    assert.deepEqual({ nth, ...seen }, { nth, failed: [notice], isSilent: true, retried: [] });
  }

  for (const [label, shown] of await inNewTab(pressEveryButton)) {
    assert.deepEqual([label, shown], [label, [notice]]);
  }
});
