#!/usr/bin/env node
// On paper and in high contrast, the swatches and bars keep their colours, and labels can be read.
import { withTab } from "./support/chromium.mjs";
import { fillsOf } from "./support/pdf.mjs";

const faults = new Set();

await withTab(async tab => {
  await tab.visit("/?level=390");
  const [bare, full] = [await tab.print({ backgrounds: false }), await tab.print({ backgrounds: true })].map(fillsOf);
  const lostByDigging = fills => fills.filter(it => it === "221,74,18").length;
  if (lostByDigging(bare) !== lostByDigging(full)) {
    faults.add(`on paper, ${lostByDigging(bare)} of ${lostByDigging(full)} shapes for ore lost by digging are printed`);
  }

  await tab.visit("/?shift=night");
  await tab.imitate({ scheme: "dark", highContrast: true });
  const [swatch, plan, words] = await tab.run(() => [
    getComputedStyle(document.querySelector(".legend .fate-lost_by_digging")).backgroundColor,
    getComputedStyle(document.querySelector(".rock.fate-lost_by_digging")).fill,
    getComputedStyle(document.querySelector(".bar[aria-pressed=true] .name")).color,
  ]);
  if (swatch !== plan) faults.add(`in high contrast, a swatch is ${swatch} where the plan is ${plan}`);
  if (words === "rgb(0, 0, 0)") faults.add("in dark high contrast, the chosen bar's name is black");
});

for (const fault of faults) console.error(fault);
process.exitCode = faults.size === 0 ? 0 : 1;
