#!/usr/bin/env node
// Measures the pixels that Chromium draws for the board, and for the suits elsewhere, in a high-contrast theme.
import assert from "node:assert/strict"
import { unchristianPrayer } from "./support/books.mjs"
import { run } from "./support/browser.mjs"

async function openIn(theme, open, address) {
  const tab = await open(address)
  await tab.resize(1366, 1200, 2)
  await tab.send("Emulation.setEmulatedMedia", {
    features: [
      { name: "forced-colors", value: "active" },
      { name: "prefers-color-scheme", value: theme },
      { name: "prefers-reduced-motion", value: "reduce" },
    ],
  })

  return tab
}

// Takes a picture, and gives a function that looks at each match of a selector in it. `contrast` is
// WCAG's ratio of the lightest pixel to the darkest, and `ink` is the area that stands out by 3 to 1
// from the element's usual color.
async function photograph(tab) {
  await tab.drawn()
  const { data } = await tab.send("Page.captureScreenshot")
  await tab.call(async data => {
    const picture = await createImageBitmap(new Blob([Uint8Array.from(atob(data), it => it.charCodeAt(0))]))
    window.picture = new OffscreenCanvas(picture.width, picture.height).getContext("2d")
    window.picture.drawImage(picture, 0, 0)
  }, data)

  return selector => tab.call(selector => [...document.querySelectorAll(selector)].map(element => {
    const linear = byte => byte <= 10 ? byte / 3294.6 : ((byte / 255 + 0.055) / 1.055) ** 2.4
    const ratio = (one, other) => (Math.max(one, other) + 0.05) / (Math.min(one, other) + 0.05)
    const { x, y, width, height } = element.getBoundingClientRect()
    const { data } = window.picture.getImageData(...[x, y, width, height].map(it => it * devicePixelRatio))
    const shades = []
    for (let at = 0; at < data.length; at += 4) {
      shades.push(0.2126 * linear(data[at]) + 0.7152 * linear(data[at + 1]) + 0.0722 * linear(data[at + 2]))
    }

    shades.sort((one, other) => one - other)
    const usual = shades[shades.length >> 1]
    return {
      name: element.textContent || element.getAttribute("class"),
      contrast: ratio(shades[0], shades.at(-1)),
      ink: shades.filter(shade => ratio(shade, usual) >= 3).length,
      isStruckOut: getComputedStyle(element).textDecorationLine == "line-through",
    }
  }), selector)
}

function expectContrast(parts, least) {
  assert.deepEqual(parts.filter(part => part.contrast < least).map(part => part.name), [])
}

// Each suit that's standing is drawn with at least half as much ink again as any that isn't.
function expectToldApart(standing, others) {
  const [least, most] = [Math.min(...standing.map(it => it.ink)), Math.max(...others.map(it => it.ink))]
  assert.ok(least >= 1.5 * most, `a standing suit has ${least} pixels, and another has ${most}`)
}

const tests = {}
for (const theme of ["light", "dark"]) {
  tests[`the board can be read after muddy_water, in ${theme} high contrast`] = async open => {
    const tab = await openIn(theme, open)
    await tab.press("Send for the Inspector")
    await tab.supply(["muddy_water"])
    const look = await photograph(tab)

    const names = await look(".heading text")
    assert.equal(names.length, 12)
    expectContrast(names, 4.5)
    assert.deepEqual(
      names.filter(it => it.isStruckOut).map(it => it.name),
      ["Ice double", "Ice key", "Aquarium", "Diving suit"],
    )

    expectContrast(await look(".rule, .mark"), 3)
    const [standing, struck] = [await look(".mark.standing"), await look(".mark.struck")]
    assert.deepEqual([standing.length, struck.length], [48, 96])
    expectToldApart(standing, struck)
  }

  tests[`whatever the board shows stands out, on every page, in ${theme} high contrast`] = async open => {
    const tab = await openIn(theme, open, "/?commission=1")
    const check = async () => {
      const look = await photograph(tab)
      expectContrast(await look(".board :is(text, li, h2, p, .count)"), 4.5)
      expectContrast(await look(".board :is(.rule, .mark, .method-sign, .suit-icon, .red-string circle)"), 3)
      expectToldApart(await look(".mark.standing"), await look(".mark:not(.standing)"))
    }

    await check()
    await tab.press("Send for the Inspector")
    for (const [at, clue] of unchristianPrayer.entries()) {
      if (at > 0) await tab.press("Turn the page")
      await tab.call(clue => document.querySelector(`[data-clue=${clue}]`).focus(), clue)
      assert.notEqual((await tab.texts(".mark.threatened")).length, 0)
      await check()
      await tab.supply([clue])
      await check()
    }

    await tab.press("Gather the guests")
    await check()

    // The suits are drawn in the dialogs too. In this window, those don't have to be scrolled.
    await tab.resize(1366, 2000)
    for (const labels of [["Your shelf"], ["Close", "The facts"], ["The motives"]]) {
      for (const label of labels) await tab.press(label)
      const suits = await (await photograph(tab))("dialog .suit-icon")
      assert.notEqual(suits.length, 0)
      expectContrast(suits, 3)
    }
  }
}

await run(tests)
