#!/usr/bin/env node
// What's in view with larger text, and with a scroll bar that takes up room.
import assert from "node:assert/strict"
import { test } from "node:test"
import { fork, shoe, withTab } from "./support/chromium.mjs"

const phone = { width: 360, height: 640, touch: true, textSize: 20 }

async function open(tab, bout) {
  await tab.visit("/elsewhere")
  await tab.run(bout => { localStorage.bout = JSON.stringify(bout) }, bout)
  await tab.visit("/")
}

const boxes = (tab, selector) =>
  tab.run(selector => [...document.querySelectorAll(selector)].map(it => it.getBoundingClientRect().toJSON()), selector)

async function expectInView(tab, kind, letter, sentence) {
  assert.equal(await tab.run(() => getComputedStyle(document.documentElement).fontSize), "20px")
  const forks = await boxes(tab, ".target")
  await tab.tap(shoe(kind))
  await tab.tap(fork(letter))
  assert.deepEqual(await tab.texts(".stakes"), [sentence])
  const hidden = (await boxes(tab, ".stakes, .fork, .hand button"))
    .filter(box => box.top < 0 || box.left < 0 || box.bottom > phone.height || box.right > phone.width)
  assert.deepEqual(hidden, [])
  assert.deepEqual(await boxes(tab, ".target"), forks)
}

test("the warning, the forks and the shoes are in view together", () => withTab(phone, async tab => {
  await open(tab, { site: { puzzle: "windfall" }, rival: null, throws: [{ shoe: 2, fork: 6 }] })
  await expectInView(tab, "skate", "F", "Careful! This throw gives Red the win.")
}))

// The oak has the longest name and goal, Wren has the longest warning, and here a sneaker at K has
// a long story.
const oak = {
  site: { puzzle: "grandfather" },
  rival: "wren",
  throws: [[0, 6], [7, 3], [2, 0], [8, 6], [1, 2], [9, 7], [6, 4], [10, 10], [1, 10], [7, 1], [2, 6], [6, 6]]
    .map(([shoe, fork]) => ({ shoe, fork })),
}

test("so they are with the most words on the page", () => withTab(phone, async tab => {
  await open(tab, oak)
  await expectInView(tab, "sneaker", "K", "Careful! This throw gives Wren the win.")
}))

test("a forecast that makes the page scroll moves no fork", () => withTab({ width: 400, height: 2000 }, async tab => {
  const scrolls = () => tab.run(() => document.documentElement.scrollHeight > innerHeight)
  await open(tab, oak)
  await tab.resize(400, Math.ceil((await boxes(tab, ".panel"))[0].bottom), false)
  await tab.click(shoe("sneaker"))
  const forks = await boxes(tab, ".target")
  assert(!await scrolls())
  await tab.point("mouseMoved", await tab.middle(fork("K")))
  assert(await scrolls())
  assert.deepEqual(await boxes(tab, ".target"), forks)
}))
