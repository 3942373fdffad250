#!/usr/bin/env node
// Has Chromium refuse to copy in the built page. A page test can't, since its clipboard always works.
import assert from "node:assert/strict";
import { withChromium } from "./chromium.mjs";

// This runs in the page. It tries to copy a link, takes that link, and tries to copy the note.
async function copyBoth() {
  navigator.clipboard.writeText = () => Promise.reject(new DOMException("No", "NotAllowedError"));
  document.execCommand = () => false;

  // A toast's second line is its button to dismiss it.
  const toasts = () =>
    [...document.querySelectorAll(".toast")].map((it) => it.innerText.split("\n")[0]);
  async function toastAfter(...labels) {
    const earlier = toasts();
    const fresh = () => toasts().filter((it) => !earlier.includes(it));
    await press(...labels);
    await until(() => fresh().length > 0);
    return fresh();
  }

  const link = await setHomework("Lesson 4", "lǎoshī");
  const forLink = await toastAfter("Copy the link");
  const isStillInBox = document.querySelector("input[readonly]").value === link;
  location.href = link;
  const forNote = await toastAfter("Take it", "Your ear", "Copy a note for your tutor");
  return { forLink, isStillInBox, forNote };
}

await withChromium(async (inNewTab) => {
  assert.deepEqual(await inNewTab(copyBoth), {
    forLink: ["This browser wouldn’t copy the link. Copy it from the box."],
    isStillInBox: true,
    forNote: ["This browser wouldn’t copy the note."],
  });
});
