#!/usr/bin/env node
// Reads the page's pixels in a light and a dark contrast theme.
import { inEachTheme } from "./support/chromium.mjs";

const mine = "snug.12.10-snug.36.11-snug.63.20";

function expect(isSo, fault) {
  if (isSo) return;
  console.error(fault);
  process.exitCode = 1;
}

// WCAG's ratio of two luminances.
const contrast = (a, b) => (Math.max(a, b) + 0.05) / (Math.min(a, b) + 0.05);

const backgroundOf = pixels => pixels.reduce((most, next) => next[1] > most[1] ? next : most)[0];

// The share of a box's pixels that stand out from its background as much as text should.
function inkOf(pixels) {
  const background = backgroundOf(pixels);
  const total = some => some.reduce((sum, [, count]) => sum + count, 0);
  const ink = pixels.filter(([luminance]) => contrast(luminance, background) >= 4.5);
  return total(ink) / total(pixels);
}

// This runs in the page. It gives each piece of text that's meant to be read, with its box.
function findTexts() {
  const walker = document.createTreeWalker(document.body, NodeFilter.SHOW_TEXT);
  const texts = [];
  while (walker.nextNode()) {
    const range = new Range();
    range.selectNode(walker.currentNode);
    const [text, box] = [range.toString().trim(), range.getClientRects()[0]];
    if (text && box && !walker.currentNode.parentElement.closest(".sr-only, :disabled")) {
      texts.push({ text, ...box.toJSON() });
    }
  }

  return texts;
}

// This runs in the page too. It gives the box of each match, and its label or its text.
function findAll(selector) {
  return [...document.querySelectorAll(selector)].map(element => (
    { text: element.ariaLabel ?? element.textContent, ...element.getBoundingClientRect().toJSON() }
  ));
}

// Gives each of the things that a function finds, with its pixels.
async function lookAt(tab, find, selector) {
  const found = await tab.run(find, selector);
  return (await tab.look(found)).map((pixels, index) => ({ text: found[index].text, pixels }));
}

async function checkWords(tab, where) {
  const texts = await lookAt(tab, findTexts);
  expect(texts.some(({ text }) => text === "Horse"), `${where}: no words were found`);
  for (const { text, pixels } of texts) {
    expect(inkOf(pixels) > 0.02, `${where}: "${text}" can't be read`);
  }
}

async function checkChoices(tab, where) {
  const others = await lookAt(tab, findAll, "[aria-pressed=false]");
  for (const { text, pixels } of await lookAt(tab, findAll, "[aria-pressed=true]")) {
    const standsOut = other => contrast(backgroundOf(pixels), backgroundOf(other.pixels)) >= 3;
    expect(others.every(standsOut), `${where}: "${text}" doesn't look chosen`);
  }
}

// A solid star has ink in its middle, and a hollow one has none. Each row's label has its count.
async function checkStars(tab, where) {
  const stars = await tab.run(findAll, ".stars > *");
  const middles = stars.map(({ x, y, width, height }) => (
    { x: x + 0.44 * width, y: y + 0.5 * height, width: 0.08 * width, height: 0.08 * height }
  ));
  const pixels = await tab.look([...stars, ...middles]);
  const isSolid = stars.map((_, index) => {
    const [whole, middle] = [pixels[index], pixels[stars.length + index]];
    return contrast(backgroundOf(whole), backgroundOf(middle)) >= 3;
  });

  for (const [row, { text }] of (await tab.run(findAll, ".stars")).entries()) {
    const solid = isSolid.slice(3 * row, 3 * row + 3).filter(Boolean).length;
    expect(text === `${solid} of 3 stars`, `${where}: ${text} look like ${solid}`);
  }
}

// Shows these threads on the horse, as if another tab had tied them.
const tie = (tab, threads) => tab.run(threads => {
  const [key, storageArea] = ["sugar-horse", localStorage];
  const saved = JSON.parse(storageArea.getItem(key));
  const newValue = JSON.stringify({ ...saved, drafts: { horse: threads } });
  storageArea.setItem(key, newValue);
  dispatchEvent(new StorageEvent("storage", { key, newValue, storageArea }));
}, threads);

await inEachTheme(async (tab, scheme) => {
  async function press(...buttons) {
    for (const button of buttons) await tab.click(button);
    await tab.screenshot();
    for (const check of [checkWords, checkChoices, checkStars]) {
      await check(tab, `${scheme}, after ${buttons.at(-1)}`);
    }
  }

  await press("Horse");
  await press("Blow");
  await tab.click("Back to my threads");
  await tie(tab, mine);
  await press("Blow");
  await press("Back to my threads", "Adjust 2");
  await tie(tab, "slack.12.10-tight.36.11-chill.98.4");
  await press("Cool", "Adjust 3");
  await press("Watch the master");
  await press("Start from these threads", "Start over");
  await press("Swan");
});
