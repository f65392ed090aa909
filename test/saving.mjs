#!/usr/bin/env node
// Saving in a real browser, whose saves are held up or refused one by one.
import assert from "node:assert/strict"
import { once } from "node:events"
import { emptyBottle, incuriousDog, lateQuotation } from "./support/books.mjs"
import { run } from "./support/browser.mjs"

async function finish(tab, clues) {
  await tab.supply(clues)
  await tab.press("Gather the guests")
  await tab.press("Write another")
}

// Stops the tab just before its next save under a key that matches. Gives a function that lets it
// go on.
async function stallBeforeSave(tab, keys) {
  await tab.send("Debugger.enable")
  await tab.call(keys => {
    const save = Storage.prototype.setItem
    Storage.prototype.setItem = function (...values) {
      if (values[0].match(keys)) debugger
      return save.apply(this, values)
    }
  }, keys)

  return async () => {
    await tab.send("Debugger.disable")
    await tab.drawn()
  }
}

// From now on, the tab's saves are refused under just the keys that match.
function refuseSaves(tab, keys) {
  return tab.call(keys => {
    window.realSave ??= Storage.prototype.setItem
    Storage.prototype.setItem = function (...values) {
      if (keys && values[0].match(keys)) throw new DOMException("full", "QuotaExceededError")
      return window.realSave.apply(this, values)
    }
  }, keys)
}

// Whether the warning is in the window, with nothing over it.
function isWarned(tab) {
  return tab.call(() => [...document.querySelectorAll("[role=alert]")].some(alert => {
    const { x, y, width, height } = alert.getBoundingClientRect()
    return alert.textContent.includes("Your changes couldn't be saved on this device.")
      && y > -1 && y + height <= innerHeight
      && alert.contains(document.elementFromPoint(x + width / 2, y + height / 2))
  }))
}

// The controls that have something over them, once they've been scrolled to. So that the page is
// asked to scroll both ways, they're tried in both orders.
function coveredControls(tab) {
  return tab.call(() => {
    const controls = [...(document.querySelector("dialog") ?? document).querySelectorAll("button, a")]
    return [...controls, ...controls.toReversed()].filter(control => {
      control.scrollIntoView({ block: "nearest", behavior: "instant" })
      const { x, y, width, height } = control.getBoundingClientRect()
      return [y + 4, y + height / 2, y + height - 4]
        .some(down => !control.contains(document.elementFromPoint(x + width / 2, down)))
    }).map(control => control.textContent)
  })
}

// Checks the shelf before and after a reload.
async function expectShelf(tab, titles, trophies) {
  for (const _ of ["before", "after"]) {
    await tab.press("Your shelf")
    assert.deepEqual((await tab.texts(".spine .title")).sort(), titles)
    assert.equal((await tab.texts("dialog .won")).length, trophies)
    await tab.reload()
  }
}

const tests = {
  async "an idle tab that stalls takes no book off the shelf"(open) {
    const [tab, idle] = [await open(), await open()]
    await tab.press("Send for the Inspector")
    const wake = await stallBeforeSave(idle, "draft|shelf")
    await finish(tab, lateQuotation)
    await finish(tab, incuriousDog)
    await wake()
    await expectShelf(tab, ["Incurious Dog", "Late Quotation"], 1)
  },

  async "nor does one that stalls as it closes a case, even if the other has gone when it wakes"(open) {
    const [tab, slow] = [await open(), await open()]
    await slow.press("Send for the Inspector")
    await slow.supply(lateQuotation.slice(0, 2))
    await slow.press("Turn the page")
    const wake = await stallBeforeSave(slow, "shelf")
    const stalled = once(slow.messages, "Debugger.paused"), pressed = slow.supply(["teal_slips"])
    await stalled

    await tab.reload()
    await tab.press("Chapter One")
    await tab.press("Rewrite from here")
    await finish(tab, incuriousDog)
    await tab.send("Page.close")
    await wake()
    await pressed
    await expectShelf(await open(), ["Incurious Dog", "Late Quotation"], 1)
  },
}

for (const [width, height] of [[1366, 768], [390, 844]]) {
  tests[`at ${width} by ${height}, the warning stays until the shelf is saved`] = async open => {
    const tab = await open()
    await tab.resize(width, height)
    await refuseSaves(tab, "shelf$")
    await tab.press("Send for the Inspector")
    assert.ok(!await isWarned(tab))
    await tab.supply(lateQuotation)
    assert.deepEqual(await coveredControls(tab), [])

    const clues = emptyBottle.flatMap(clue => ["Turn the page", `[data-clue=${clue}]`]).slice(1)
    const presses = ["Gather the guests", "Write another", ...clues, "Commissions", "li:nth-child(4) .cover"]
    for (const label of presses) {
      assert.ok(await isWarned(tab), `there's no warning before ${label}`)
      await tab.press(label)
    }

    await refuseSaves(tab, null)
    assert.ok(await isWarned(tab))
    await tab.press("Send for the Inspector")
    assert.ok(!await isWarned(tab))
    await expectShelf(tab, ["Empty Bottle", "Late Quotation"], 0)
  }
}

for (const [width, height] of [[1366, 768], [390, 844], [320, 568]]) {
  for (const keys of ["draft$", "shelf$", "shelf/"]) {
    tests[`at ${width} by ${height}, a refusal of ${keys} is told of everywhere, over no control`] = async open => {
      const tab = await open("/?commission=3")
      await tab.resize(width, height)
      await tab.press("Send for the Inspector")
      await tab.supply(lateQuotation.slice(0, 1))
      await tab.press("Turn the page")
      await refuseSaves(tab, `commission-3/${keys}`)
      await tab.supply(lateQuotation.slice(1))
      const tour = [
        "Gather the guests", "Write another", "The facts", "Close", "Your shelf", ".spine", "Summation",
        "Commissions", "li:nth-child(1) .cover", "Send for the Inspector", "Why this inquiry?", "Close",
      ]

      for (const label of tour) {
        await tab.press(label)
        await tab.call(() => Promise.allSettled(document.querySelector("dialog")?.getAnimations().map(it => it.finished) ?? []))
        assert.ok(await isWarned(tab), `there's no warning after ${label}`)
        assert.deepEqual(await coveredControls(tab), [], `a control is covered after ${label}`)
      }
    }
  }
}

await run(tests)
