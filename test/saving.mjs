#!/usr/bin/env node
// Saving in a real browser, whose saves are held up or refused one by one.
import assert from "node:assert/strict"
import { once } from "node:events"
import { run } from "./support/browser.mjs"

const lateQuotation = ["salt_water", "wet_brogues", "teal_slips"]
const incuriousDog = [
  "muddy_water", "silent_night", "wet_galoshes", "missing_tonic", "no_romance", "no_grudges",
  "blank_blotter", "silent_dog",
]

async function finish(tab, clues) {
  await tab.supply(clues)
  await tab.press("Gather the guests")
  await tab.press("Write another")
}

// Stops the tab just before its next save under a key that matches. Gives a function that lets it
// go on.
async function stallBeforeSave(tab, keys) {
  await tab.send("Debugger.enable")
  await tab.call(keys => {
    const save = Storage.prototype.setItem
    Storage.prototype.setItem = function (...values) {
      if (values[0].match(keys)) debugger
      return save.apply(this, values)
    }
  }, keys)

  return async () => {
    await tab.send("Debugger.disable")
    await tab.drawn()
  }
}

// Checks the shelf before and after a reload.
async function expectShelf(tab, titles, trophies) {
  for (const _ of ["before", "after"]) {
    await tab.press("Your shelf")
    assert.deepEqual((await tab.texts(".spine .title")).sort(), titles)
    assert.equal((await tab.texts("dialog .won")).length, trophies)
    await tab.reload()
  }
}

await run({
  async "an idle tab that stalls takes no book off the shelf"(open) {
    const [tab, idle] = [await open(), await open()]
    await tab.press("Send for the Inspector")
    const wake = await stallBeforeSave(idle, "draft|shelf")
    await finish(tab, lateQuotation)
    await finish(tab, incuriousDog)
    await wake()
    await expectShelf(tab, ["Incurious Dog", "Late Quotation"], 1)
  },

  async "nor does one that stalls as it closes a case, even if the other has gone when it wakes"(open) {
    const [tab, slow] = [await open(), await open()]
    await slow.press("Send for the Inspector")
    await slow.supply(lateQuotation.slice(0, 2))
    await slow.press("Turn the page")
    const wake = await stallBeforeSave(slow, "shelf")
    const stalled = once(slow.messages, "Debugger.paused"), pressed = slow.supply(["teal_slips"])
    await stalled

    await tab.reload()
    await tab.press("Chapter One")
    await tab.press("Rewrite from here")
    await finish(tab, incuriousDog)
    await tab.send("Page.close")
    await wake()
    await pressed
    await expectShelf(await open(), ["Incurious Dog", "Late Quotation"], 1)
  },
})
