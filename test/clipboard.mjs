#!/usr/bin/env node
// The page says whether the browser copied the letter. A page test's browser never refuses to.
import { writeFileSync } from "node:fs";
import { chromium, withTab } from "./lib/chromium.mjs";
import { weekAfter } from "./lib/sample_weeks.mjs";

const notices = {
  denied: "This browser wouldn’t copy the letter.",
  granted: "The letter is copied.",
};

// Presses “Copy the letter”, and gives the notices that show once there is one.
async function noticesOnCopying(tab, setting) {
  await tab.open(weekAfter(14), { width: 1440, height: 860, scheme: "light" });
  await tab.setClipboardPermission(setting);
  await tab.press("Copy the letter");
  return tab.run(async known => {
    const showing = () => known.filter(it => document.body.innerText.includes(it));
    const deadline = Date.now() + 30_000;
    while (showing().length === 0 && Date.now() < deadline) await new Promise(requestAnimationFrame);
    return showing();
  }, Object.values(notices));
}

if (chromium) {
  await withTab(async tab => {
    for (const [setting, notice] of Object.entries(notices)) {
      const shown = await noticesOnCopying(tab, setting);
      if (shown.length === 1 && shown[0] === notice) continue;
      console.error(`With the clipboard ${setting}, the page says: ${shown.join(" ") || "nothing"}`);
      process.exitCode = 1;
    }
  });
} else {
  writeFileSync(process.env.SKIP_FILE, "Chromium wasn't found.");
}
