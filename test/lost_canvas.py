#!/usr/bin/env python3
"""A browser wipes every canvas when its graphics process restarts, as after a driver's reset. The
whole picture has to come back. A page test can't cause that, so this drives Chromium itself."""
import sys

sys.dont_write_bytecode = True
from chromium import serve_site, skip

# With reduced motion, every frame is the same. This counts the pixels that differ from the first
# call's, as a share of them all.
WATCHER = """
addEventListener("contextrestored", () => window.wasRestored = true, true)
window.changedShare = () => {
  const canvas = document.querySelector("main > canvas")
  const pen = new OffscreenCanvas(canvas.width, canvas.height).getContext("2d", {alpha: false})
  pen.drawImage(canvas, 0, 0)
  const now = pen.getImageData(0, 0, canvas.width, canvas.height).data
  const first = window.firstPicture ??= now
  let changed = 0
  for (let at = 0; at < now.length; at += 4) {
    changed += [0, 1, 2].some(part => Math.abs(now[at + part] - first[at + part]) > 16)
  }
  return changed / (now.length / 4)
}
window.fewFrames = async () => {
  for (let frame = 0; frame < 5; frame++) await new Promise(requestAnimationFrame)
}
"""

GPU_FLAGS = ["--use-gl=angle", "--use-angle=swiftshader", "--enable-unsafe-swiftshader",
             "--ignore-gpu-blocklist", "--enable-gpu-rasterization"]

with serve_site(GPU_FLAGS) as (browser, site):
    browser.open(f"{site}/?reef=lagoon-2", WATCHER)
    assert browser.becomes_true('document.querySelector("main > canvas")?.width > 300'), "no picture"
    browser.value_of("fewFrames().then(changedShare)")
    browser.call("Browser.crashGpuProcess", in_tab=False)
    if not browser.becomes_true("window.wasRestored"):
        skip("this Chromium doesn't lose a canvas with its graphics process")
    if not browser.becomes_true("fewFrames().then(changedShare).then(share => share < 0.001)"):
        sys.exit(f"{browser.value_of('changedShare()'):.0%} of the picture didn't come back")
