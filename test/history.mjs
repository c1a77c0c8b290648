#!/usr/bin/env node
// The browser's Back and Forward buttons, which can bring a page back just as it was left.
import assert from "node:assert/strict"
import { test } from "node:test"
import { draws, fork, shoe, sleep, withTab } from "./support/chromium.mjs"

const offerButton = "Back to last game"

// A game and its offer, as a player can tell them from any other.
async function seen(tab) {
  return {
    title: (await tab.texts(".choices span"))[0],
    rival: await tab.run(() => document.querySelector("select").value),
    throws: await tab.run(() =>
      [...document.querySelectorAll(".diary li")].map(it => it.innerText.split("\n")[0])),
    offer: await tab.texts(".offer"),
  }
}

// Only a page that was kept, and not loaded again, still has this mark when it comes back.
const markPage = tab => tab.run(() => { window.isKept = true })
const isKept = tab => tab.run(() => window.isKept === true)

for (const addresses of [["/?tree=6"], ["/elsewhere", "/"]]) {
  test(`Back shows the throws that were made after ${addresses}`, () => withTab({}, async tab => {
    await tab.visit("/")
    await tab.playAgainst("friend")
    await tab.throw("flip-flop", "A")
    await markPage(tab)
    for (const address of addresses) await tab.visit(address)
    if (addresses.length === 1) await tab.click(".offer")
    await tab.throw("flip-flop", "B")
    await tab.throw("clog", "A")
    await tab.throw("clog", "A")
    await tab.go(-addresses.length)
    assert(await isKept(tab))
    assert.equal((await seen(tab)).throws.length, 4)
    assert.deepEqual(await tab.texts(".turn h2"), ["Red’s throw"])
    assert.deepEqual((await tab.texts(".load")).slice(0, 2), ["5/7", "1/3"])
    await tab.throw("skate", "D")
    await tab.reload()
    assert.equal((await seen(tab)).throws.length, 5)
  }))
}

test("a rival who was about to throw doesn't replace the game after Back", () => withTab({}, async tab => {
  await tab.visit("/")
  await tab.playAgainst("wren")
  await markPage(tab)
  await tab.click(fork("A"))
  await tab.visit("/elsewhere")
  await tab.visit("/")
  await tab.until(() => document.querySelectorAll(".diary li").length === 2)
  const windfall = await seen(tab)
  await tab.choose("Blossom Time")
  await tab.go(-2)
  assert(await isKept(tab))
  await sleep(10_000)
  const blossom = { title: "2. Blossom Time", rival: "wren", throws: [], offer: [offerButton] }
  assert.deepEqual(await seen(tab), blossom)
  await tab.reload()
  assert.deepEqual(await seen(tab), blossom)
  await tab.click(".offer")
  assert.deepEqual(await seen(tab), windfall)
}))

test("a rival replies once to a throw whose cascade was left for another page", () => withTab({}, async tab => {
  await tab.visit("/")
  await tab.playAgainst("mo")
  await markPage(tab)
  await tab.click(shoe("clog"))
  await tab.click(fork("G"))
  assert.deepEqual(await tab.texts(".diary li"), [])
  await tab.visit("/elsewhere")
  await tab.go(-1)
  assert(await isKept(tab))
  await tab.until(() => document.querySelectorAll(".diary li").length === 2)

  // This is time enough for a second reply to have left the hand.
  await sleep(3000)
  await tab.calm()
  const { throws, offer } = await seen(tab)
  assert.deepEqual(await tab.texts(".turn h2"), ["Your throw"])
  assert.deepEqual([throws.length, offer], [2, []])
  assert.match(throws[0], /^Mo’s /)
  assert.match(throws[1], /^Your clog lands on G\./)
}))

// All that's saved for this tab and for every other, the stars included.
const stored = tab => tab.run(() => [{ ...sessionStorage }, { ...localStorage }])

// Changes the game or its offer, and may leave it being looked back at.
async function play(tab, below) {
  const presses = await tab.texts(".panel > button:enabled, .tools button:enabled:not([aria-busy])")
  const press = presses[below(2 * presses.length + 1)]
  if (press) return tab.click(".panel button", press)
  if (below(3) === 0) return tab.choose(["Windfall", "Blossom Time"][below(2)])
  if ((await tab.texts(".hand")).length === 0) return
  await tab.click(fork("ABCD"[below(4)]))
  await tab.calm()
}

for (const seed of [2026, 2027]) {
  test(`wherever Back and Forward lead, they show the tab's game and change nothing (${seed})`, () =>
    withTab({}, async tab => {
      const below = draws(seed), pages = 4
      await tab.visit("/")
      await tab.playAgainst("friend")
      for (let page = 1; page < pages; page++) {
        await markPage(tab)

        // A visit to the very address that's showing would add nothing to the history.
        await tab.visit(`/?page=${page}` + ["", "&tree=6", "&tree=0"][below(3)])
      }

      let page = pages - 1, kept = 0
      for (let trip = 0; trip < 12; trip++) {
        for (let steps = below(3); steps > 0; steps--) await play(tab, below)

        // Another tab has since had the latest game, and won a star.
        await tab.run(trip => {
          localStorage.bout = `{"site":{"puzzle":"golden"},"rival":"mo","throws":[]}`
          localStorage.trophies = `{"won":[{"puzzle":"windfall","rival":"${trip % 2 ? "mo" : "pip"}"}]}`
        }, trip)
        const [game, saved] = [await seen(tab), await stored(tab)]
        const next = (page + 1 + below(pages - 1)) % pages
        await markPage(tab)
        await tab.go(next - page)
        page = next
        if (await isKept(tab)) kept++
        assert.deepEqual(await seen(tab), game)
        assert.deepEqual(await tab.texts(".stepper"), [])
        assert.deepEqual(await stored(tab), saved)
        await tab.click(".choices button")
        assert.equal((await tab.texts(".stars"))[0], trip % 2 ? "★★☆" : "★☆☆")
        await tab.click("dialog header button")
      }

      assert(kept > 0)
    }))
}
