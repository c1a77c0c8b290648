#!/usr/bin/env node
// Aiming and throwing with a stylus.
import assert from "node:assert/strict"
import { test } from "node:test"
import { fork, shoe, sleep, withTab } from "./support/chromium.mjs"

const phone = { width: 390, height: 664, touch: true }

// One that can't hover comes into range as its tip touches, and leaves as it's lifted.
async function tapWithStylus(tab, selector) {
  const at = await tab.middle(selector)
  for (const type of ["mousePressed", "mouseReleased"]) await tab.point(type, at, "pen")
  await tab.point("mouseMoved", { x: -1, y: -1 }, "pen")
}

test("a stylus's first tap on a fork aims, and its second throws", () => withTab(phone, async tab => {
  await tab.visit("/")
  await tab.playAgainst("friend")
  for (const target of [shoe("skate"), fork("G"), fork("G")]) await tab.tap(target)
  await tab.calm()
  await tapWithStylus(tab, shoe("skate"))
  await tapWithStylus(tab, fork("F"))
  await sleep(1000)
  assert.deepEqual(await tab.texts(".turn h2, .stakes"), ["Blue’s throw", "Careful! This throw gives Red the win."])
  await tapWithStylus(tab, fork("D"))
  assert.match((await tab.texts(".story"))[0], /^Blue’s skate lands on D\./)
  await tapWithStylus(tab, fork("F"))
  await tab.calm()
  assert.deepEqual(await tab.texts(".turn h2"), ["Blue’s throw"])
  await tapWithStylus(tab, fork("F"))
  await tab.calm()
  assert.deepEqual(await tab.texts(".turn h2"), ["Red wins!"])
}))
