#!/usr/bin/env node
// On paper and in high contrast, the swatches and bars keep their colours, and labels can be read.
import { withTab } from "./support/chromium.mjs";
import { faultsIn, rememberMarks } from "./support/looking.mjs";
import { fillsOf } from "./support/pdf.mjs";

// Each is an address, and the buttons to press there.
const scenes = [
  ["/?level=390"],
  ["/?shift=night", "Each ribbon's tonnes"],
  ["/?shift=night&excavator=mole&day=9", "How rich it is", "Gold"],
  ["/?level=410&shift=evening&excavator=mole&cutoff=140", "Dollars"],
  ["/?level=410", "410-J6"],
  ["/", "How to read this"],
];

// Print comes last, since checking it hides the marks.
const conditions = [
  { name: "light high contrast", scheme: "light", highContrast: true },
  { name: "dark high contrast", scheme: "dark", highContrast: true },
  { name: "print", scheme: "light", media: "print" },
];

// Only a real printout leaves backgrounds off. Each mark has to add a shape of its colour to one.
async function faultsOnPaper(tab, colours) {
  // A printout is light, even from a dark screen.
  await tab.imitate({ scheme: "dark" });
  const marked = fillsOf(await tab.print());
  await tab.run(() => window.marks.forEach(mark => mark.element.style.visibility = "hidden"));
  const unmarked = fillsOf(await tab.print());

  return colours.flatMap(colour => {
    const count = all => all.filter(it => it === colour).length;
    const printed = count(marked) - count(unmarked);
    return printed >= count(colours) ? [] : [`${printed} of ${count(colours)} marks in ${colour} are printed`];
  });
}

await withTab(async tab => {
  for (const [address, ...buttons] of scenes) {
    await tab.imitate({});
    await tab.visit(address);
    for (const button of buttons) await tab.click(button);
    for (const condition of conditions) {
      await tab.imitate({ scheme: condition.scheme });
      const colours = await tab.run(rememberMarks);
      await tab.imitate(condition);
      const faults = await tab.run(faultsIn, await tab.screenshot());
      if (condition.media === "print") faults.push(...await faultsOnPaper(tab, colours));
      if (colours.length < 8) faults.push(`only ${colours.length} marks were found`);
      for (const fault of new Set(faults)) console.error(`${address} in ${condition.name}: ${fault}`);
      if (faults.length > 0) process.exitCode = 1;
    }
  }
});
