#!/usr/bin/env node
// However the page was zoomed, a crossing fits the screen.
import { withChromium } from "./support/chromium.mjs"

const parts = [".lookout", ".clock", ".coach", ".coach button", ".tools button", ".tools button + button"]

async function expectFit(tab) {
  for (const part of parts) {
    await tab.expect(`${part} is on the screen`, async () => {
      const [x, y, width, height] = await tab.box(part) ?? [-1]
      return x >= 0 && y >= 0 && x + width <= 390 && y + height <= 800
    })
  }
}

async function expectPace(tab, pace) {
  await tab.frames()
  await tab.expect(`the stride is "${pace}"`, async () => await tab.text(".pace") === pace)
}

// Chromium counts a pinch from a gap of about 125 pixels.
async function zoomIn(tab, place, gap = 200) {
  const before = await tab.zoom()
  await tab.pinch(place, 80, gap)
  await tab.expect("a pinch zooms in", async () => await tab.zoom() > before * 1.1)
}

// The middle of the chameleon's back is at (195, 480), and a millimeter is 390 / 720 of a pixel.
async function expectSteering(tab) {
  await tab.tap([195, 440])
  await expectPace(tab, "3.7 cm/s, ahead")
  await tab.touch("touchStart", [[100, 600]])
  await tab.touch("touchMove", [[100, 580]])
  await expectPace(tab, "5.5 cm/s, ahead")
  const [x, y, width, height] = await tab.box(".coach button"), stop = [x + width - 5, y + height - 5]
  await tab.touch("touchStart", [[100, 580], stop])
  await tab.touch("touchEnd", { 1: stop })
  await expectPace(tab, "Standing still")
  await tab.touch("touchEnd", [])
}

async function play(tab) {
  await tab.tap(await tab.middle(".title .primary"))
  await expectFit(tab)
}

async function pause(tab) {
  await play(tab)
  await tab.press("p")
}

// Each of these zooms a screen, and gives the button that leads from there to a crossing.
const screens = {
  async title(tab) {
    await zoomIn(tab, await tab.middle(".title > p"), 150)
    return ".title .primary"
  },

  async help(tab) {
    await tab.tap(await tab.middle(".title .primary + button"))
    await zoomIn(tab, [195, 500], 150)
    await tab.press("Escape")
    return ".title .primary"
  },

  async pause(tab) {
    await pause(tab)
    await zoomIn(tab, [110, 150])
    return "dialog .primary"
  },

  async finish(tab) {
    await play(tab)
    await tab.tap([195, 450])
    await tab.expect("the chameleon is caught", () => tab.box(".finish"))
    await zoomIn(tab, [270, (await tab.middle(".finish .primary"))[1]])
    return ".finish .primary"
  },
}

await withChromium(async open => {
  for (const device of ["phone", "laptop"]) {
    for (const [name, zoom] of Object.entries(screens)) {
      console.log(`On a ${device}, a crossing fits and steers after the ${name} has been zoomed.`)
      const tab = await open(device)
      const button = await tab.middle(await zoom(tab))

      // The second tap is at the same place on the glass, though the page may have moved under it.
      const now = Date.now()
      await tab.tap(button, now)
      await expectFit(tab)
      await tab.tap(button, now + 120)
      await expectPace(tab, "Standing still")
      await expectSteering(tab)
    }

    console.log(`On a ${device}, a crossing that a key carries on fits, even if it's zoomed again.`)
    const tab = await open(device)
    await pause(tab)
    await zoomIn(tab, [270, 700])
    await tab.press("p")
    await expectFit(tab)
    await tab.send("Emulation.setPageScaleFactor", { pageScaleFactor: 3 })
    await tab.frames()
    await expectFit(tab)
    await expectSteering(tab)

    console.log(`On a ${device}, a title that's zoomed to show only the blanket can be zoomed out.`)
    const title = await open(device)
    await title.send("Emulation.setPageScaleFactor", { pageScaleFactor: 3 })
    await title.pinch([195, 200], 300, 40)
    await title.expect("a pinch zooms out", async () => await title.zoom() < 2)
  }
})
