#!/usr/bin/env node
// A change that the page has shown for two seconds outlasts a browser that's killed.
import assert from "node:assert/strict"
import { readFileSync } from "node:fs"
import { setTimeout as sleep } from "node:timers/promises"
import { launch, newProfile, serve } from "./support/chromium.mjs"

const address = await serve(process.env.SITE)

// As an earlier version of the page saved it. No. 1 is reserved, and saves £60.
const oldWorkshop = readFileSync(new URL("support/old_workshop.json", import.meta.url), "utf8")

async function open(profile) {
  const browser = await launch(profile)
  await browser.visit(address)
  await browser.until(() => document.querySelector(".total") !== null)
  return browser
}

// A browser that was last closed in the ordinary way, with this text saved by an earlier version.
async function profileWith(saved) {
  const profile = newProfile(), browser = await launch(profile)
  await browser.visit(`${address}icon.svg`)
  await browser.run(saved => localStorage.setItem("workshop", saved), saved)
  await browser.quit()
  return profile
}

async function killAndReopen(browser, profile) {
  await sleep(2000)
  await browser.kill()
  const again = await open(profile)

  // What a crash took comes back a moment after the page opens.
  await sleep(4000)
  return again
}

async function addOffcut(browser, length) {
  await browser.click("Add offcut")
  await browser.type("Length in mm", `${length}`)
  await browser.type("Width in mm", "300")
  await browser.click("Add to the rack")
  await browser.until(() => document.querySelector("dialog") === null)
}

async function fiveOffcuts() {
  const profile = await profileWith(oldWorkshop)
  let browser = await open(profile)
  for (const length of [501, 502, 503, 504, 505]) {
    await sleep(2000)
    await addOffcut(browser, length)
  }

  browser = await killAndReopen(browser, profile)
  assert.deepEqual(await browser.texts(".bay-queue .timber"), ["2", "3", "4", "5", "6"])
  assert.deepEqual(await browser.texts(".bay-reserved .timber"), ["1"])
  assert.deepEqual(await browser.texts(".total strong"), ["£60.00"])
  assert.deepEqual(await browser.texts(".alert"), [])
  await browser.kill()
}

const shown = browser => browser.texts(".total strong, .bay, .quote, .alert")

const changes = {
  keep: browser => browser.click("Keep"),
  add: browser => addOffcut(browser, 900),
  async reserve(browser) {
    await browser.run(() => document.querySelector(".verdict .main").click())
  },
  async undo(browser) {
    await browser.click("Scrap")
    await sleep(500)
    await browser.click("Undo")
  },
  async saw(browser) {
    await browser.click("Shopping list")
    await browser.click("Sawn: New sheet 1, 18 mm birch ply, Mill Cottage")
    await browser.click("It's sawn")
    await browser.click("Close")
    await browser.click("Offcuts")
    assert.ok((await browser.texts(".quote .what")).includes("1 sheet already sawn"))
  },
  async startAfresh(browser) {
    await browser.click("Workshop")
    await browser.click("Start afresh")
    await browser.click("Remove them")
    await browser.click("Offcuts")
  },
}

async function everyKindOfChange(names) {
  const profile = newProfile()
  let browser = await open(profile)
  for (const name of names) {
    await changes[name](browser)
    await sleep(300)
    const before = await shown(browser)
    browser = await killAndReopen(browser, profile)
    assert.deepEqual(await shown(browser), before, `${name} was lost`)
  }

  await browser.kill()
}

async function damagedWorkshop() {
  const profile = await profileWith(oldWorkshop.slice(0, -20))
  let browser = await open(profile)
  await browser.click("Keep")
  browser = await killAndReopen(browser, profile)
  assert.equal((await browser.texts(".alert")).length, 1)

  await browser.click("Discard")
  await browser.click("Discard it")
  browser = await killAndReopen(browser, profile)
  assert.deepEqual(await browser.texts(".alert"), [])
  assert.deepEqual(await browser.texts(".bay-stock .timber"), ["1", "12"])
  await browser.kill()
}

await Promise.all([
  fiveOffcuts(),
  damagedWorkshop(),
  everyKindOfChange(["keep", "reserve", "saw", "add", "undo", "startAfresh"]),
])
