#!/usr/bin/env node
// Looks at the page with forced colors, light and dark, which test_tabs can't turn on.
import { withTab } from "./chromium.mjs";
import { Screen, card, commonest, contrast } from "./screen.mjs";

await Promise.all(["light", "dark"].map(lookAtAll));

async function lookAtAll(theme) {
  await withScreen(async (screen) => {
    await lookAtSecondDay(screen, theme);
    await lookAtFocus(screen, theme);
  });
  for (const [width, height] of [[1366, 768], [390, 750]]) {
    await withScreen(async (screen) => {
      const scene = `${theme}, ${width} wide`;
      await screen.open(theme, width, height, "not a save");
      await lookAtControls(screen, scene);
      await lookAtDialogs(screen, scene);
      await lookAtEnding(screen, scene);
    });
  }
}

function withScreen(use) {
  return withTab(process.env.SITE, (send, address) => use(new Screen(send, address)));
}

function expect(isSo, fault) {
  if (isSo) return;
  console.error(fault);
  process.exitCode = 1;
}

async function lookAtSecondDay(screen, theme) {
  await screen.open(theme, 1366, 768);
  await screen.haul();
  const chosen = await expectReadable(screen, ".controls [aria-pressed=true]", theme);
  expect(chosen === "3 horses|load|12|risk|16%|in time|84%|Drill", `${theme}: the chosen team and tool say ${chosen}.`);
  await expectToStandOut(screen, "#team-3", "#team-2", theme);
  await expectToStandOut(screen, ".segmented > :first-child", ".segmented > :last-child", theme);
  await expectBareCanvas(screen, ["C3", "C4", "C5", "C6", "C7"], theme);
}

// A card's ring has to be plain whether the card is on the trail, on the route or on neither.
async function lookAtFocus(screen, theme) {
  for (const name of ["C2", "C5", "A9"]) {
    const { left, top, right, bottom, width, height } = await screen.box(card(name));
    const place = { left: left - 6, top: top - 6, right: right + 6, bottom: bottom + 6 };
    const [before] = await screen.colors([place]);
    await screen.focus(card(name));
    const [after] = await screen.colors([place]);
    const share = after.filter((color, i) => contrast(color, before[i]) >= 3).length / after.length;
    const thickness = (share * (width + 12) * (height + 12)) / (2 * (width + height));
    expect(thickness >= 4, `${theme}: the focus on ${name} shows as a ring only ${thickness.toFixed(1)} pixels thick.`);
    await expectBareCanvas(screen, [name], `${theme}, with the focus`);
  }
}

// Each team and tool is chosen in turn, with the pointer on it, which is where a click leaves it.
async function lookAtControls(screen, scene) {
  const said = await expectReadable(screen, "main", scene);
  expect(said.includes("both start afresh"), `${scene}: the page says ${said}.`);
  for (const [group, count] of [[".choices", 5], [".segmented", 3]]) {
    const nth = (i) => `${group} > :nth-child(${(i % count) + 1})`;
    for (let i = 0; i < count; i++) {
      await screen.pointAt(nth(i));
      await screen.click(nth(i));
      await expectReadable(screen, group, `${scene}, ${nth(i)} chosen`);
      await expectToStandOut(screen, nth(i), nth(i + count - 1), scene);
    }
  }
  for (const name of ["C1", "E1"]) await screen.click(card(name));
  await screen.pointAt(card("C2"));
  await screen.waitFor(".tip");
  await expectReadable(screen, ".tip", `${scene}, a tip`);
  await expectBareCanvas(screen, ["A1", "C1", "C2", "C3", "F3"], scene);
  await screen.click(".segmented > :nth-child(2)");
  await screen.click(card("E1"));
  await screen.pointAt("#haul");
  await screen.waitFor("body:not(:has(.tip))");
  await expectReadable(screen, "main", `${scene}, with a flag`);
}

async function lookAtDialogs(screen, scene) {
  await screen.click("[aria-label='How to play']");
  await screen.click("summary");
  for (const part of ["h2", ".legend", "footer"]) {
    await screen.call((it) => document.querySelector(`dialog ${it}`).scrollIntoView(), part);
    await expectReadable(screen, "dialog", `${scene}, How to play`);
  }
  await screen.click("dialog .primary");

  await screen.click("[aria-label='New crossing']");
  const bell = (i) => `.bell:nth-of-type(${(i % 3) + 1})`;
  for (let i = 0; i < 3; i++) {
    await screen.click(bell(i));
    await expectReadable(screen, "dialog", `${scene}, New crossing`);
    await expectToStandOut(screen, bell(i), bell(i + 1), scene);
  }
  await screen.click("dialog [type=button]");
}

// The planks on E1 don't save the sledge.
async function lookAtEnding(screen, scene) {
  await screen.haul();
  await expectReadable(screen, "main", `${scene}, the ending`);
  await screen.call(() => document.querySelector(".margins").scrollIntoView({ block: "center" }));
  const said = await expectReadable(screen, ".margins", `${scene}, the ending`);
  expect(said.includes("planked"), `${scene}: the ending's table says ${said}.`);
  await screen.click(".verdict button:last-child");
  await screen.waitFor(".toast");
  await expectReadable(screen, ".toast", `${scene}, sharing`);
}

// Gives the words that it looked at.
async function expectReadable(screen, selector, scene) {
  const words = await screen.words(selector);
  expect(words.length > 0, `${scene}: ${selector} has no words in sight.`);
  for (const word of words) {
    expect(word.contrast >= 4.5, `${scene}: "${word.text}" has a contrast of ${word.contrast.toFixed(1)}.`);
  }
  return words.map((word) => word.text).join("|");
}

async function expectToStandOut(screen, chosen, other, scene) {
  const fills = (await screen.colors([await screen.box(chosen), await screen.box(other)])).map(commonest);
  expect(contrast(...fills) >= 3, `${scene}: ${chosen} is filled much as ${other} is.`);
}

// The tags are painted on the canvas, so a card's button has to leave every pixel of it as it was.
async function expectBareCanvas(screen, names, scene) {
  const places = await Promise.all(names.map((name) => screen.box(card(name))));
  const fade = (opacity) => screen.call((it) => (document.querySelector(".board [role=group]").style.opacity = it), opacity);
  const seen = await screen.colors(places);
  await fade("0");
  const bare = await screen.colors(places);
  await fade("");
  const marred = names.filter((_, i) => seen[i].join() !== bare[i].join());
  expect(marred.length === 0, `${scene}: lines lie over ${marred.join(", ")}.`);
}
