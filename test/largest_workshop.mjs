#!/usr/bin/env node
// Five kitchens, 1,000 different parts, 60 offcuts and some scrap. A decision should take up to about
// a second. This prints the times, and only fails at ten, since the machine may be slow or busy.
import assert from "node:assert/strict"
import { launch, newProfile, serve } from "./support/chromium.mjs"

let seed = 1
const below = limit => (seed = seed * 48271 % 2147483647) % limit
const numbered = (first, count, make) => Array.from({ length: count }, (_, i) => [first + i, make(i)])

const material = (name, form, length, width) =>
  ({ name, thickness: 18, form, extent: { length, width }, price: 50, tone: "birch" })

// The third material is oak.
const size = (material, longest) => ({
  length: 250 + below(longest),
  width: material === 3 ? [45, 70, 70, 95, 140][below(5)] : 100 + below(550),
})

const workshop = {
  kerf: 3,
  currency: "pound",
  materials: [
    [1, material("birch ply", "sheet", 2440, 1220)],
    [2, material("spruce ply", "sheet", 2440, 1220)],
    [3, material("oak", "board", 2400, 150)],
  ],
  kitchens: numbered(4, 5, i => ({ name: `Kitchen ${i + 1}` })),
  parts: numbered(9, 1000, i => ({
    kitchen: 4 + i % 5,
    name: "Part",
    material: 1 + i % 3,
    extent: size(1 + i % 3, 1000),
    grain: below(4) === 0 ? "either_way" : "along",
    quantity: 1,
  })),
  offcuts: numbered(1, 60, i =>
    ({ material: 1 + i % 3, extent: size(1 + i % 3, 1400), note: "", pile: "queue" })),
  reservations: [],
  next_id: 1009,
  next_offcut: 61,
  is_sample: false,
}

// Parts fit these, so the question before they're burned has to follow the advice a long way.
for (const [material, length, width] of [[1, 520, 300], [2, 520, 300], [3, 480, 70]]) {
  workshop.offcuts.push([workshop.next_offcut++, { material, extent: { length, width }, note: "", pile: "scrap" }])
}

const address = await serve(process.env.SITE), browser = await launch(newProfile())
await browser.visit(`${address}icon.svg`)
await browser.run(saved => localStorage.setItem("workshop", saved), JSON.stringify(workshop))
await browser.visit(address)
await browser.until(() => document.querySelector(".verdict") !== null)

const pounds = async selector =>
  (await browser.texts(selector)).reduce((sum, text) => sum + Number(text.replace(/[^\d.]/g, "")), 0)

// How long it takes from a click until the page is drawn.
const timeClick = selector => browser.run(async selector => {
  const start = performance.now()
  document.querySelector(selector).click()
  await new Promise(drawn => requestAnimationFrame(() => setTimeout(drawn)))
  return Math.round(performance.now() - start)
}, selector)

function report(what, milliseconds) {
  console.log(`${what} took ${milliseconds} ms.`)
  assert.ok(milliseconds < 10_000)
}

async function decide(count) {
  await browser.click("Offcuts")
  for (let decision = 0; decision < count; decision++) {
    const [cost, promised] = [await pounds(".quote .cost"), await pounds(".verdict h3")]
    report(`Saving £${promised}`, await timeClick(".verdict .main"))
    assert.ok(promised > 0)
    assert.equal(await pounds(".quote .cost"), cost - promised)
  }
}

report("Asking about the scrap", await timeClick(".toolbar > button:last-child"))
assert.match((await browser.texts("dialog p")).join(), /could still save money/)
await browser.click("Cancel")
await browser.until(() => document.querySelector("dialog") === null)

await decide(5)

// The first kitchen's birch ply becomes spruce, and Undo takes that back.
const costs = () => browser.texts(".quote .cost")
const quoted = await costs()
await browser.click("Kitchens")
await browser.click("More for this kitchen")
await browser.until(() => document.querySelector("[role=menuitem]") !== null)
report("Previewing a switch", await timeClick("[role=menuitem]:nth-child(2)"))
const [now, after] = await browser.texts(".outlook dd")
report("Switching", await timeClick("dialog .primary"))
await browser.click("Offcuts")
assert.equal(now, quoted[0])
assert.deepEqual(await costs(), [after, ...quoted.slice(1)])
assert.notEqual(after, now)
await browser.click("Undo")
assert.deepEqual(await costs(), quoted)

// A new sheet or board of each material is sawn, in every kitchen.
report("Opening the plan", await timeClick("[role=tab]:nth-child(3)"))
const printout = () => browser.texts("figcaption, .cuts, .cutting-plan header strong, .total strong")
const printed = await printout()
for (let line = 0; line < 15; line++) {
  await browser.run(line => document.querySelectorAll(".boards")[line].querySelector("button").click(), line)
  await browser.until(() => document.querySelector("dialog .primary") !== null)
  report("Sawing a board", await timeClick("dialog .primary"))
  await browser.run(() => document.querySelector("dialog .primary")?.click())
}

assert.equal((await browser.texts(".sawn")).length, 15)
assert.deepEqual(await printout(), printed)
await decide(2)

await browser.send("Emulation.setEmulatedMedia", { media: "print" })
await browser.click("Shopping list")
const areShown = selector =>
  browser.run(selector => [...document.querySelectorAll(selector)].map(it => it.checkVisibility()), selector)
assert.deepEqual(new Set(await areShown("figure button")), new Set([false]))
assert.deepEqual(new Set(await areShown(".cuts li, figure .badge")), new Set([true]))
const boards = await browser.run(() => [...document.querySelectorAll("figure")]
  .map(it => [".cuts li", ".cut i"].map(selector => it.querySelectorAll(selector).length)))
for (const [cuts, numbers] of boards) assert.equal(numbers, cuts <= 40 ? cuts : 0)
assert.ok(boards.some(([cuts]) => cuts > 16))
await browser.send("Emulation.setEmulatedMedia", { media: "" })

// A new blade makes every kitchen's printout out of date.
await browser.click("Workshop")
await browser.run(() => {
  const saw = document.querySelector("select")
  saw.value = "2"
  saw.dispatchEvent(new Event("change", { bubbles: true }))
})
await decide(2)

await browser.kill()
