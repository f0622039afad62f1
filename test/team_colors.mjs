#!/usr/bin/env node
// Checks the colors of the teams' figures. test_tabs can read a color only from a canvas.
import { deepEqual } from "node:assert/strict";
import { withTab } from "./chromium.mjs";
import { Screen } from "./screen.mjs";

const names = { "rgb(87, 214, 155)": "green", "rgb(255, 171, 74)": "orange", "rgb(255, 138, 130)": "red" };

await withTab(process.env.SITE, async (send, address) => {
  const screen = new Screen(send, address);
  await send("Page.navigate", { url: `${address}/?river=7` });
  await screen.waitFor("#haul");
  const figures = async (label) => (await screen.call(findFigures, label)).map(([text, color]) => `${text} ${names[color]}`);
  deepEqual((await figures("risk")).slice(0, 3), ["2% green", "11% orange", "29% red"]);
  deepEqual((await figures("in time")).slice(1, 4), ["<1% red", "70% orange", ">99% green"]);
});

// This runs in the page, and gives the text and the color of each team's figure with this label.
function findFigures(label) {
  return [...document.querySelectorAll(".team small")]
    .filter((it) => it.textContent.trim() === label)
    .map(({ nextElementSibling: figure }) => [figure.textContent, getComputedStyle(figure).color]);
}
