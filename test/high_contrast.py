#!/usr/bin/env python3
"""A high-contrast theme replaces the page's colors, but not the canvas's. A page test can't turn
one on, so this does, and measures what can be read in pictures of the screen."""
import json
import sys

sys.dont_write_bytecode = True
from chromium import serve_site

LEAST_CONTRAST = 4.5

MEASURES = """
window.pictures = {}
window.keepPicture = async (name, png) => {
  const bytes = Uint8Array.from(atob(png), letter => letter.charCodeAt(0))
  const image = await createImageBitmap(new Blob([bytes]))
  pictures[name] = new OffscreenCanvas(image.width, image.height).getContext("2d")
  pictures[name].drawImage(image, 0, 0)
}
window.settle = async () => {
  for (let frame = 0; frame < 3; frame++) await new Promise(requestAnimationFrame)
  await Promise.allSettled(document.getAnimations().map(animation => animation.finished))
}
const pixelsIn = (name, box) => {
  const place = [box.x, box.y, box.width, box.height].map(length => length * devicePixelRatio)
  return new Uint32Array(pictures[name].getImageData(...place).data.buffer)
}
const boxOf = selector => document.querySelector(selector).getBoundingClientRect()
const partsOf = color => [0, 8, 16].map(shift => color >> shift & 255)
const luminanceOf = color => {
  const [red, green, blue] = partsOf(color).map(part => part / 255)
    .map(part => part <= 0.04045 ? part / 12.92 : ((part + 0.055) / 1.055) ** 2.4)
  return 0.2126 * red + 0.7152 * green + 0.0722 * blue + 0.05
}
window.contrastOf = (first, second) => {
  const [dark, light] = [first, second].map(luminanceOf).sort((a, b) => a - b)
  return light / dark
}

// The commonest color in a box is its paper, and the next is its ink.
const colorsIn = box => {
  const counts = new Map()
  for (const color of pixelsIn("themed", box)) counts.set(color, (counts.get(color) ?? 0) + 1)
  return [...counts.keys()].sort((first, second) => counts.get(second) - counts.get(first))
}
window.paperOf = selector => colorsIn(boxOf(selector))[0]

// Each piece of writing that shows inside the element, with its contrast.
window.writingIn = selector => {
  const texts = document.createTreeWalker(document.querySelector(selector), NodeFilter.SHOW_TEXT)
  const found = []
  while (texts.nextNode()) {
    const text = texts.currentNode, range = new Range()
    range.selectNode(text)
    const box = range.getClientRects()[0]
    if (!box || !/\\w/.test(text.data) || text.parentElement.closest(":disabled")) continue
    const onTop = document.elementFromPoint(box.x + box.width / 2, box.y + box.height / 2)
    if (onTop != text.parentElement) continue
    const [paper, ink = paper] = colorsIn(box)
    found.push([text.data, contrastOf(paper, ink)])
  }
  return found
}

// How many of the reef's pixels the theme has changed.
window.changesToReef = () => {
  const [plain, themed] = ["plain", "themed"].map(name => pixelsIn(name, boxOf("#seabed")))
  return plain.filter((color, at) =>
    partsOf(color).some((part, which) => Math.abs(part - partsOf(themed[at])[which]) > 16)).length
}
"""


def take_picture(browser, name, theme=None):
    browser.call("Emulation.setEmulatedMedia", features=[
        {"name": "forced-colors", "value": "active" if theme else "none"},
        {"name": "prefers-color-scheme", "value": theme or "dark"}])
    browser.value_of("settle()")
    browser.value_of(f"keepPicture('{name}', '{browser.call('Page.captureScreenshot')['data']}')")


def play(browser, site, reef, size, presses):
    browser.value_of("localStorage.clear()")
    browser.open(f"{site}/?reef={reef}", MEASURES)
    browser.call("Emulation.setDeviceMetricsOverride",
                 width=size[0], height=size[1], deviceScaleFactor=3, mobile=False)
    assert browser.becomes_true('document.querySelector("main > canvas").width > 300'), "no picture"
    for selector in presses:
        press = f"document.querySelector({json.dumps(selector)}).click(), settle().then(() => true)"
        assert browser.value_of(press), f"nothing to press at {selector}"


def faults_on_lagoon_2(browser, site):
    play(browser, site, "lagoon-2", (1100, 700), ["#worm-4"])
    take_picture(browser, "plain")
    for theme in ["light", "dark"]:
        take_picture(browser, "themed", theme)
        writing = dict(browser.value_of("writingIn('#touch-0')"))
        for text in ["Ada", "Open", "Also ducked:", "Bo", "Hal"]:
            if writing[text] < LEAST_CONTRAST:
                yield f"{theme}: “{text}” has a contrast of {writing[text]:.1f}"
        for card in range(1, 5):
            if browser.value_of(f"contrastOf(paperOf('#touch-0'), paperOf('#touch-{card}'))") < 3:
                yield f"{theme}: the chosen card looks like card {card}"
        if (changes := browser.value_of("changesToReef()")) != 0:
            yield f"{theme}: {changes} of the reef's pixels are changed"


with serve_site() as (browser, site):
    browser.open(site, MEASURES)
    sys.exit("\n".join(faults_on_lagoon_2(browser, site)) or None)
