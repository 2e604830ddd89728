#!/usr/bin/env node
// However the page was zoomed, a crossing fits the screen.
import { withChromium } from "./support/chromium.mjs"

const parts = [".lookout", ".clock", ".coach", ".coach button", ".tools button", ".tools button + button"]

async function expectFit(tab) {
  for (const part of parts) {
    await tab.expect(`${part} is on the screen`, async () => {
      const [x, y, width, height] = await tab.box(part) ?? [-1]
      return x >= 0 && y >= 0 && x + width <= 390 && y + height <= 800
    })
  }
}

async function expectPace(tab, pace) {
  await tab.frames()
  await tab.expect(`the stride is "${pace}"`, async () => await tab.text(".pace") === pace)
}

async function zoomIn(tab, place) {
  const before = await tab.zoom()
  await tab.pinch(place, 80, 150)
  await tab.expect("a pinch zooms in", async () => await tab.zoom() > before * 1.2)
}

await withChromium(async open => {
  for (const device of ["phone", "laptop"]) {
    console.log(`On a ${device}, a crossing fits after the title has been zoomed.`)
    const tab = await open(device)
    await zoomIn(tab, await tab.middle(".title > p"))
    await tab.tap(await tab.middle(".title .primary"))
    await expectFit(tab)
    await expectPace(tab, "Standing still")
  }
})
