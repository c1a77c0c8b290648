#!/usr/bin/env node
// Picks 200 wild trees on the built page, and times each. This takes minutes, so run it by hand:
//
//     stet build && SITE=site/tmp/site slow/wild_trees.mjs
import assert from "node:assert/strict"
import { test } from "node:test"
import { withTab } from "../test/support/chromium.mjs"

test("each wild tree is found within a second, and none is bleak", context => withTab({}, async tab => {
  const titles = new Set(), times = []
  await tab.visit("/")
  for (let count = 0; count < 200; count++) {
    await tab.click(".choices button")
    const start = performance.now()
    await tab.click(".plot b", "A wild tree")
    times.push(performance.now() - start)
    titles.add((await tab.texts(".choices span"))[0])
    await tab.click(".tools button", "Hint")
    await tab.until(() => document.querySelector(".advice") !== null)
    assert.doesNotMatch((await tab.texts(".advice"))[0], /Bleak/)
  }

  context.diagnostic(`The slowest took ${Math.round(Math.max(...times))} ms.`)
  assert(Math.max(...times) < 1000)
  assert.equal(titles.size, 5)
}))
