#!/usr/bin/env node
// The browser's Back and Forward buttons, which can bring a page back just as it was left.
import assert from "node:assert/strict"
import { test } from "node:test"
import { fork, sleep, withTab } from "./support/chromium.mjs"

const wayBack = "Back to last game"

// A game and its offer, as a player can tell them from any other.
async function seen(tab) {
  return {
    title: (await tab.texts(".choices span"))[0],
    rival: await tab.run(() => document.querySelector("select").value),
    throws: await tab.texts(".diary li"),
    offer: await tab.texts(".way-back"),
  }
}

// Only a page that was kept, and not loaded again, still has this mark when it comes back.
const markPage = tab => tab.run(() => { window.isKept = true })
const isKept = tab => tab.run(() => window.isKept === true)

for (const addresses of [["/?tree=6"], ["/elsewhere", "/"]]) {
  test(`Back shows the throws that were made after ${addresses}`, () => withTab({}, async tab => {
    await tab.visit("/")
    await tab.playAgainst("friend")
    await tab.throw("flip-flop", "A")
    await markPage(tab)
    for (const address of addresses) await tab.visit(address)
    if (addresses.length === 1) await tab.click(".way-back")
    await tab.throw("flip-flop", "B")
    await tab.throw("clog", "A")
    await tab.throw("clog", "A")
    await tab.go(-addresses.length)
    assert(await isKept(tab))
    assert.equal((await seen(tab)).throws.length, 4)
    assert.deepEqual(await tab.texts(".turn h2"), ["Red’s throw"])
    assert.deepEqual((await tab.texts(".load")).slice(0, 2), ["5/7", "1/3"])
    await tab.throw("skate", "D")
    await tab.reload()
    assert.equal((await seen(tab)).throws.length, 5)
  }))
}

test("a rival who was about to throw doesn't replace the game after Back", () => withTab({}, async tab => {
  await tab.visit("/")
  await tab.playAgainst("wren")
  await markPage(tab)
  await tab.click(fork("A"))
  await tab.visit("/elsewhere")
  await tab.visit("/")
  await tab.until(() => document.querySelectorAll(".diary li").length === 2)
  const windfall = await seen(tab)
  await tab.choose("Blossom Time")
  await tab.go(-2)
  assert(await isKept(tab))
  await sleep(10_000)
  const blossom = { title: "2. Blossom Time", rival: "wren", throws: [], offer: [wayBack] }
  assert.deepEqual(await seen(tab), blossom)
  await tab.reload()
  assert.deepEqual(await seen(tab), blossom)
  await tab.click(".way-back")
  assert.deepEqual(await seen(tab), windfall)
}))
