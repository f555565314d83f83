#!/usr/bin/env node
// Reads the page's pixels in a light and a dark contrast theme.
import { inEachTheme } from "./support/chromium.mjs";

const mine = "snug.12.10-snug.36.11-snug.63.20";

function expect(isSo, fault) {
  if (isSo) return;
  console.error(fault);
  process.exitCode = 1;
}

// WCAG's ratio of two luminances.
const contrast = (a, b) => (Math.max(a, b) + 0.05) / (Math.min(a, b) + 0.05);

const backgroundOf = pixels => pixels.reduce((most, next) => next[1] > most[1] ? next : most)[0];

// The share of a box's pixels that stand out from its background as much as text should.
function inkOf(pixels) {
  const background = backgroundOf(pixels);
  const total = some => some.reduce((sum, [, count]) => sum + count, 0);
  return total(pixels.filter(([luminance]) => contrast(luminance, background) >= 4.5)) / total(pixels);
}

// This runs in the page. It gives each piece of text that's meant to be read, with its box.
function findTexts() {
  const walker = document.createTreeWalker(document.body, NodeFilter.SHOW_TEXT);
  const texts = [];
  while (walker.nextNode()) {
    const range = new Range();
    range.selectNode(walker.currentNode);
    const [text, box] = [range.toString().trim(), range.getClientRects()[0]];
    if (text && box && !walker.currentNode.parentElement.closest(".sr-only, :disabled")) {
      texts.push({ text, ...box.toJSON() });
    }
  }

  return texts;
}

async function checkWords(tab, where, words) {
  const texts = (await tab.run(findTexts)).filter(({ text }) => words.includes(text));
  expect(texts.length === words.length, `${where}: some of ${words} is missing`);
  for (const [index, pixels] of (await tab.look(texts)).entries()) {
    expect(inkOf(pixels) > 0.02, `${where}: "${texts[index].text}" can't be read`);
  }
}

// Shows these threads on the horse, as if another tab had tied them.
const tie = (tab, threads) => tab.run(threads => {
  const [key, storageArea] = ["sugar-horse", localStorage];
  const newValue = JSON.stringify({ ...JSON.parse(storageArea.getItem(key)), drafts: { horse: threads } });
  storageArea.setItem(key, newValue);
  dispatchEvent(new StorageEvent("storage", { key, newValue, storageArea }));
}, threads);

await inEachTheme(async (tab, scheme) => {
  await tab.click("Horse");
  await tie(tab, mine);
  await tab.click("Blow");
  await tab.click("Back to my threads");
  await checkWords(tab, scheme, ["Horse", "4 of 7 left"]);
});
