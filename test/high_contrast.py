#!/usr/bin/env python3
"""A high-contrast theme replaces the page's colors, but not the canvas's. A page test can't turn
one on, so this does, and measures what can be read in pictures of the screen."""
import collections
import json
import sys

sys.dont_write_bytecode = True
from chromium import serve_site

LEAST_CONTRAST = 4.5

# `words` have to be among the writing that's measured, and each pair in `unlike` has to differ.
Scene = collections.namedtuple("Scene", "reef size presses words unlike", defaults=[[]])


def note(worm, distance):
    return [f"#worm-{worm}", f".numbers [aria-label='{distance}']"]


DESKTOP = (1100, 700)
WIN = note(1, 1) + note(2, 2) + note(3, 2) + note(4, 4)
CLASH = ["#touch-3", "#worm-6", ".marks button", "#worm-7", ".marks button"]
SCENES = {
    "Eli picked": Scene("lagoon-2", DESKTOP, ["#worm-4"], ["Ada", "Open", "Also ducked:", "Hal"],
                        [("#touch-0", f"#touch-{card}") for card in range(1, 5)]),
    "a conflict": Scene("pool-4", DESKTOP, note(1, 2), ["Conflict", "2"],
                        [(".numbers [aria-pressed=true]", ".numbers [aria-label='1']")]),
    "a clash": Scene("lagoon-2", DESKTOP, CLASH, ["Clash", "Counted:", "Ducked"],
                     [(".marks [aria-pressed=true]", ".marks [aria-pressed=false]")]),
    "upright": Scene("trench-2", (360, 640), [".ask"], ["Write it in", "alarm distance"]),
    "sideways": Scene("trench-2", (800, 360), [".ask"], ["Touches", "alarm distance"]),
    "the question": Scene("lagoon-2", DESKTOP, [".limits", "[aria-label='Start over']"],
                          ["Keep it", "Clear it"]),
    "the help": Scene("pool-1", DESKTOP, ["[aria-label='How to play']"], ["How to play"]),
    "the picker": Scene("pool-1", DESKTOP, WIN + [".reef-name"], ["1", "Trench"],
                        [(".is-solved", "[aria-label='Tide pool 2']")]),
}

MEASURES = """
window.pictures = {}
window.keepPicture = async (name, png) => {
  const bytes = Uint8Array.from(atob(png), letter => letter.charCodeAt(0))
  const image = await createImageBitmap(new Blob([bytes]))
  pictures[name] = new OffscreenCanvas(image.width, image.height).getContext("2d")
  pictures[name].drawImage(image, 0, 0)
}
window.settle = async () => {
  for (let frame = 0; frame < 3; frame++) await new Promise(requestAnimationFrame)
  await Promise.allSettled(document.getAnimations().map(animation => animation.finished))
}
const pixelsIn = (name, box) => {
  const place = [box.x, box.y, box.width, box.height].map(length => length * devicePixelRatio)
  return new Uint32Array(pictures[name].getImageData(...place).data.buffer)
}
const boxOf = selector => document.querySelector(selector).getBoundingClientRect()
const partsOf = color => [0, 8, 16].map(shift => color >> shift & 255)
const luminanceOf = color => {
  const [red, green, blue] = partsOf(color).map(part => part / 255)
    .map(part => part <= 0.04045 ? part / 12.92 : ((part + 0.055) / 1.055) ** 2.4)
  return 0.2126 * red + 0.7152 * green + 0.0722 * blue + 0.05
}
window.contrastOf = (first, second) => {
  const [dark, light] = [first, second].map(luminanceOf).sort((a, b) => a - b)
  return light / dark
}

// The commonest color in a box is its paper, and the next is its ink.
const colorsIn = box => {
  const counts = new Map()
  for (const color of pixelsIn("themed", box)) counts.set(color, (counts.get(color) ?? 0) + 1)
  return [...counts.keys()].sort((first, second) => counts.get(second) - counts.get(first))
}
window.paperOf = selector => colorsIn(boxOf(selector))[0]

// Each piece of writing that shows inside the element, with its contrast.
window.writingIn = selector => {
  const texts = document.createTreeWalker(document.querySelector(selector), NodeFilter.SHOW_TEXT)
  const found = []
  while (texts.nextNode()) {
    const text = texts.currentNode, range = new Range()
    range.selectNode(text)
    const box = range.getClientRects()[0]
    if (!box || !/\\w/.test(text.data) || text.parentElement.closest(":disabled")) continue
    const onTop = document.elementFromPoint(box.x + box.width / 2, box.y + box.height / 2)
    if (onTop != text.parentElement) continue
    const [paper, ink = paper] = colorsIn(box)
    found.push([text.data, contrastOf(paper, ink)])
  }
  return found
}

// How many of the reef's pixels the theme has changed. Its outermost row may be a neighbor's too.
window.changesToReef = () => {
  const { x, y, width, height } = boxOf("#seabed")
  const inside = { x, y: y + 1, width, height: height - 2 }
  const [plain, themed] = ["plain", "themed"].map(name => pixelsIn(name, inside))
  return plain.filter((color, at) =>
    partsOf(color).some((part, which) => Math.abs(part - partsOf(themed[at])[which]) > 16)).length
}
"""


def take_picture(browser, name, theme=None):
    browser.call("Emulation.setEmulatedMedia", features=[
        {"name": "forced-colors", "value": "active" if theme else "none"},
        {"name": "prefers-color-scheme", "value": theme or "dark"}])
    browser.value_of("settle()")
    browser.value_of(f"keepPicture('{name}', '{browser.call('Page.captureScreenshot')['data']}')")


def play(browser, site, reef, size, presses):
    browser.call("Emulation.setDeviceMetricsOverride",
                 width=size[0], height=size[1], deviceScaleFactor=2, mobile=False)
    browser.value_of("window.isOld = true, localStorage.clear()")
    browser.call("Page.navigate", url=f"{site}/?reef={reef}")
    is_painted = '!window.isOld && document.querySelector("main > canvas").width > 300'
    assert browser.becomes_true(is_painted), "no picture"
    for selector in presses:
        press = f"document.querySelector({json.dumps(selector)}).click(), settle().then(() => true)"
        assert browser.value_of(press), f"nothing to press at {selector}"


def faults_in(browser, scene, theme):
    take_picture(browser, "themed", theme)
    writing = browser.value_of("writingIn('body')")
    for text in scene.words:
        if text not in dict(writing):
            yield f"“{text}” doesn't show"
    for text, contrast in writing:
        if contrast < LEAST_CONTRAST:
            yield f"“{text}” has a contrast of {contrast:.1f}"
    for chosen, other in scene.unlike:
        papers = ", ".join(f"paperOf({json.dumps(selector)})" for selector in (chosen, other))
        if browser.value_of(f"contrastOf({papers})") < 3:
            yield f"{chosen} looks like {other}"
    if not browser.value_of("!!document.querySelector('dialog')"):
        if (changes := browser.value_of("changesToReef()")) != 0:
            yield f"{changes} of the reef's pixels are changed"


faults = []
with serve_site() as (browser, site):
    browser.open("about:blank", MEASURES)
    for name, scene in SCENES.items():
        play(browser, site, scene.reef, scene.size, scene.presses)
        take_picture(browser, "plain")
        for theme in ["light", "dark"]:
            faults += [f"{name}, {theme}: {fault}" for fault in faults_in(browser, scene, theme)]
sys.exit("\n".join(faults) or None)
