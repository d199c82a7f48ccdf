#!/usr/bin/env python3
"""A replay plays a tone for each beat, unless the sound is off. A page test can't hear, so this
drives Chromium itself, and counts the tones that the page starts."""
import json
import sys

sys.dont_write_bytecode = True
from chromium import serve_site

LISTENER = """
window.tones = 0
const start = OscillatorNode.prototype.start
OscillatorNode.prototype.start = function (...when) {
  tones++
  start.apply(this, when)
}
window.press = async selector => {
  document.querySelector(selector).click()
  for (let frame = 0; frame < 3; frame++) await new Promise(requestAnimationFrame)
  return true
}
window.captionSays = words => document.querySelector(".caption p").textContent.includes(words)
"""


def press(browser, selector):
    assert browser.value_of(f"press({json.dumps(selector)})"), f"nothing to press at {selector}"


def tones_once_replay_ends(browser):
    assert browser.becomes_true("captionSays('Ada was touched')"), "no replay"
    assert browser.becomes_true("captionSays('Touch any of them')"), "the replay didn't end"
    return browser.value_of("tones")


with serve_site() as (browser, site):
    browser.open(f"{site}/?reef=pool-1", LISTENER)
    assert browser.becomes_true('!!document.querySelector("#worm-0")'), "no reef"
    press(browser, "[aria-label='Turn sound off']")
    for worm, distance in [(1, 1), (2, 2), (3, 2), (4, 4)]:
        press(browser, f"#worm-{worm}")
        press(browser, f".numbers [aria-label='{distance}']")
    if (tones := tones_once_replay_ends(browser)) != 0:
        sys.exit(f"{tones} tones were played with the sound off")

    # Ada startles Eli, who startles Dot.
    press(browser, "[aria-label='Turn sound on']")
    press(browser, "#worm-0")
    if (tones := tones_once_replay_ends(browser)) != 3:
        sys.exit(f"{tones} tones were played for a wave of three beats")
