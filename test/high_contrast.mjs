#!/usr/bin/env node
// Looks at the page with forced colors, light and dark, which test_tabs can't turn on.
import { withTab } from "./chromium.mjs";
import { Screen, card, commonest, contrast } from "./screen.mjs";

await withTab(process.env.SITE, async (send, address) => {
  const screen = new Screen(send, address);
  for (const theme of ["light", "dark"]) await lookAtSecondDay(screen, theme);
});

function expect(isSo, fault) {
  if (isSo) return;
  console.error(fault);
  process.exitCode = 1;
}

async function lookAtSecondDay(screen, theme) {
  await screen.open(theme, 1366, 768);
  await screen.haul();
  const chosen = await expectReadable(screen, ".controls [aria-pressed=true]", theme);
  expect(chosen === "3 horses|load|12|risk|16%|in time|84%|Drill", `${theme}: the chosen team and tool say ${chosen}.`);
  await expectToStandOut(screen, "#team-3", "#team-2", theme);
  await expectToStandOut(screen, ".segmented > :first-child", ".segmented > :last-child", theme);
  await expectBareCanvas(screen, ["C3", "C4", "C5", "C6", "C7"], theme);
}

// Gives the words that it looked at.
async function expectReadable(screen, selector, scene) {
  const words = await screen.words(selector);
  expect(words.length > 0, `${scene}: ${selector} has no words in sight.`);
  for (const word of words) {
    expect(word.contrast >= 4.5, `${scene}: "${word.text}" has a contrast of ${word.contrast.toFixed(1)}.`);
  }
  return words.map((word) => word.text).join("|");
}

async function expectToStandOut(screen, chosen, other, scene) {
  const fills = (await screen.colors([await screen.box(chosen), await screen.box(other)])).map(commonest);
  expect(contrast(...fills) >= 3, `${scene}: ${chosen} is filled much as ${other} is.`);
}

// The tags are painted on the canvas, so a card's button has to leave every pixel of it as it was.
async function expectBareCanvas(screen, names, scene) {
  const places = await Promise.all(names.map((name) => screen.box(card(name))));
  const fade = (opacity) => screen.call((it) => (document.querySelector(".board [role=group]").style.opacity = it), opacity);
  const seen = await screen.colors(places);
  await fade("0");
  const bare = await screen.colors(places);
  await fade("");
  const marred = names.filter((_, i) => seen[i].join() !== bare[i].join());
  expect(marred.length === 0, `${scene}: lines lie over ${marred.join(", ")}.`);
}
