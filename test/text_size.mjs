#!/usr/bin/env node
// What's in view on a small phone whose browser has larger text.
import assert from "node:assert/strict"
import { test } from "node:test"
import { fork, shoe, withTab } from "./support/chromium.mjs"

const phone = { width: 360, height: 640, touch: true, textSize: 20 }

async function open(tab, bout) {
  await tab.visit("/elsewhere")
  await tab.run(bout => { localStorage.bout = JSON.stringify(bout) }, bout)
  await tab.visit("/")
  assert.equal(await tab.run(() => getComputedStyle(document.documentElement).fontSize), "20px")
}

const boxes = (tab, selector) =>
  tab.run(selector => [...document.querySelectorAll(selector)].map(it => it.getBoundingClientRect().toJSON()), selector)

async function expectInView(tab, kind, letter, sentence) {
  const forks = await boxes(tab, ".target")
  await tab.tap(shoe(kind))
  await tab.tap(fork(letter))
  assert.deepEqual(await tab.texts(".stakes"), [sentence])
  const hidden = (await boxes(tab, ".stakes, .fork, .hand button"))
    .filter(box => box.top < 0 || box.left < 0 || box.bottom > phone.height || box.right > phone.width)
  assert.deepEqual(hidden, [])
  assert.deepEqual(await boxes(tab, ".target"), forks)
}

test("the warning, the forks and the shoes are in view together", () => withTab(phone, async tab => {
  await open(tab, { site: { puzzle: "windfall" }, rival: null, throws: [{ shoe: 2, fork: 6 }] })
  await expectInView(tab, "skate", "F", "Careful! This throw gives Red the win.")
}))
