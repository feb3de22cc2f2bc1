#!/usr/bin/env node
// The opening week's chart shows in a real printout without backgrounds, and in forced colors.
import assert from "node:assert/strict"
import { test } from "node:test"
import { inflateSync } from "node:zlib"
import { forceColors, withPage } from "./support/chromium.mjs"

// The color of each shape that's filled in a PDF, other than white.
function fillsIn(pdf) {
  const fills = []
  for (const [, packed] of pdf.toString("latin1").matchAll(/\/FlateDecode\s*\/Length \d+>> stream\n(.*?)\nendstream/gs)) {
    let color
    for (const [, chosen] of inflateSync(Buffer.from(packed, "latin1")).toString().matchAll(/(\S+ \S+ \S+ rg|\S+ scn)|^f\*?$/gm)) {
      if (chosen) color = chosen
      else if (color !== "1 1 1 rg") fills.push(color)
    }
  }

  return fills
}

// Prints only what matches, on one long sheet.
async function printed({ send, run }, selector, style = "") {
  await run(rules => {
    document.adoptedStyleSheets = [new CSSStyleSheet()]
    document.adoptedStyleSheets[0].replaceSync(rules)
  }, `body * { visibility: hidden !important; transition: none !important } body ${selector} { visibility: visible !important } ${style}`)
  const { data } = await send("Page.printToPDF", { printBackground: false, paperHeight: 60 })
  return fillsIn(Buffer.from(data, "base64"))
}

// The color of the screen at the middle of each kind of mark.
async function onScreen({ send, run }) {
  return run(async png => {
    const picture = await createImageBitmap(new Blob([Uint8Array.from(atob(png), it => it.charCodeAt(0))]))
    const canvas = new OffscreenCanvas(picture.width, picture.height).getContext("2d", { willReadFrequently: true })
    canvas.drawImage(picture, 0, 0)
    const at = (x, y) => canvas.getImageData(x, y, 1, 1).data.join()
    const boxes = selector => [...document.querySelectorAll(selector)].map(it => it.getBoundingClientRect())
    const [chart] = boxes(".chart")
    const read = (selector, yOf = box => box.y + box.height / 2) =>
      boxes(selector).map(box => at(box.x + box.width / 2, yOf(box))).filter(it => it !== at(chart.x - 5, chart.y))
    return {
      others: read(".play:not(.followed)"),
      followed: read(".play.followed"),
      repeats: read(".play", box => box.bottom + 3),
      swatches: read(".swatch"),
    }
  }, (await send("Page.captureScreenshot")).data)
}

function expectChart({ others, followed, repeats, swatches }) {
  assert.deepEqual([others.length + followed.length, repeats.length, followed.length, swatches.length], [840, 720, 42, 3])
  assert.deepEqual([...new Set(followed), ...new Set(repeats)], swatches.slice(1))
  assert.equal(new Set(swatches).size, 3)
  assert.ok(!others.includes(followed[0]) && !others.includes(repeats[0]))
}

for (const scheme of ["light", "dark"]) {
  test(`the chart shows in forced ${scheme} colors`, () => withPage(async page => {
    await forceColors(page, scheme)
    expectChart(await onScreen(page))
  }))
}

test("the chart shows on paper", () => withPage(async page => {
  const noLines = ".play::after { visibility: hidden }"
  expectChart({
    others: await printed(page, ".play:not(.followed)", noLines),
    followed: await printed(page, ".play.followed", noLines),
    repeats: await printed(page, ".play::after"),
    swatches: await printed(page, ".swatch"),
  })
}))
