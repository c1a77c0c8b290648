#!/usr/bin/env node
// Aiming and throwing with a stylus.
import assert from "node:assert/strict"
import { test } from "node:test"
import { draws, fork, shoe, sleep, withTab } from "./support/chromium.mjs"

const phone = { width: 390, height: 664, touch: true }

// One that can't hover comes into range as its tip touches, and leaves as it's lifted.
async function tapWithStylus(tab, selector) {
  const at = await tab.middle(selector)
  for (const type of ["mousePressed", "mouseReleased"]) await tab.point(type, at, "pen")
  await tab.point("mouseMoved", { x: -1, y: -1 }, "pen")
}

test("a stylus's first tap on a fork aims, and its second throws", () => withTab(phone, async tab => {
  await tab.visit("/")
  await tab.playAgainst("friend")
  for (const target of [shoe("skate"), fork("G"), fork("G")]) await tab.tap(target)
  await tab.calm()
  await tapWithStylus(tab, shoe("skate"))
  await tapWithStylus(tab, fork("F"))
  await sleep(1000)
  assert.deepEqual(await tab.texts(".turn h2, .stakes"), ["Blue’s throw", "Careful! This throw gives Red the win."])
  await tapWithStylus(tab, fork("D"))
  assert.match((await tab.texts(".story"))[0], /^Blue’s skate lands on D\./)
  await tapWithStylus(tab, fork("F"))
  await tab.calm()
  assert.deepEqual(await tab.texts(".turn h2"), ["Blue’s throw"])
  await tapWithStylus(tab, fork("F"))
  await tab.calm()
  assert.deepEqual(await tab.texts(".turn h2"), ["Red wins!"])
}))

const taps = {
  finger: (tab, target) => tab.tap(target),
  stylus: tapWithStylus,

  // This one hovers over the fork beforehand, and stays there afterward.
  async hoveringStylus(tab, target) {
    const at = await tab.middle(target)
    for (const type of ["mouseMoved", "mousePressed", "mouseReleased"]) await tab.point(type, at, "pen")
  },
}

test("a tap throws only where the last one aimed, and a mouse throws at once", () => withTab(phone, async tab => {
  const below = draws(2027), pointers = [...Object.keys(taps), "mouse"]
  await tab.visit("/")
  await tab.playAgainst("friend")
  let aimed = null, throws = 0
  for (let step = 0; step < 40; step++) {
    const letter = "ACC"[below(3)], pointer = pointers[below(pointers.length)]
    const where = `step ${step}, ${pointer} at ${letter}`
    if (pointer === "mouse") {
      await tab.click(fork(letter))
      await tab.point("mouseMoved", { x: 1, y: 1 })
    } else {
      await taps[pointer](tab, fork(letter))
    }

    if (pointer === "mouse" || aimed === letter) [aimed, throws] = [null, throws + 1]
    else aimed = letter
    await sleep(100)
    await tab.calm()
    assert.equal((await tab.texts(".diary li")).length, throws, where)
    assert.deepEqual((await tab.texts(".story")).map(it => it.match(/lands on (.)/)[1]), aimed ? [aimed] : [], where)
    if (throws === 3) {
      await tab.run(() => document.querySelector(".tools button:last-child").click())
      throws = 0
    }
  }
}))
