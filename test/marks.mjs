#!/usr/bin/env node
// A printer and a contrast theme both drop backgrounds. So whatever the page draws with nothing
// but a background has to keep it, and so does whatever it fills to set it apart.
import assert from "node:assert/strict"
import { test } from "node:test"
import { forceColors, withPage } from "./support/chromium.mjs"

// These have words too, but their fill says something that the words don't.
const filled = ".again, .shares span, .current .songs"

// Controls and a table's cells aren't marks, even if they have no words.
function findMarks(filled) {
  window.hasFill = style => style.backgroundImage !== "none" || !/^rgba\(.*, 0\)$/.test(style.backgroundColor)
  window.marks = [...document.querySelectorAll("body *")]
    .filter(element => element.checkVisibility() && !element.matches("input, button, select, td, :has(input)"))
    .flatMap(element => [null, "::before", "::after"].map(part => ({ element, part })))
    .filter(({ element, part }) => {
      const style = getComputedStyle(element, part)
      const isWordless = part ? style.content === '""' : !element.textContent.trim() || element.matches(filled)
      return isWordless && hasFill(style)
    })
  return marks.length
}

// Names the marks that wouldn't show.
function lostMarks(medium) {
  const canvas = getComputedStyle(document.body).backgroundColor
  const lost = marks.filter(({ element, part }) => {
    const style = getComputedStyle(element, part)
    if (!hasFill(style)) return true
    if (medium === "paper") return style.printColorAdjust !== "exact"
    return style.backgroundImage === "none" && style.backgroundColor === canvas
  })
  const nameOf = element => element.classList[0] ?? `${element.parentElement.classList[0]} ${element.localName}`
  return [...new Set(lost.map(({ element, part }) => nameOf(element) + (part ?? "")))]
}

for (const medium of ["paper", "light", "dark"]) {
  test(`no mark is lost: ${medium}`, () => withPage(async page => {
    assert.ok(await page.run(findMarks, filled) > 840 + 720)
    if (medium === "paper") await page.send("Emulation.setEmulatedMedia", { media: "print" })
    else await forceColors(page, medium)
    assert.deepEqual(await page.run(lostMarks, medium), [])
  }))
}
