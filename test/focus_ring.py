#!/usr/bin/env python3
"""A page test can't read an element's styles, so this measures the ring round the focused board."""
import sys

sys.dont_write_bytecode = True
from lib.chromium import open_page

LEAST_GAP = 6

MEASURE = """(() => {
  const board = document.querySelector('#board'), style = getComputedStyle(board)
  const box = board.getBoundingClientRect(), width = parseFloat(style.outlineWidth)
  const outset = parseFloat(style.outlineOffset) + width
  const words = query => [...document.querySelectorAll(query)].map(it => it.getBoundingClientRect())
  return {
    is_shown: board.matches(':focus-visible') && style.outlineStyle != 'none' && width >= 1,
    above: box.top - outset - Math.max(...words('h1, #hint, #standing').map(it => it.bottom)),
    below: Math.min(...words('.tilt label, #tilt-reading').map(it => it.top)) - box.bottom - outset,
  }
})()"""

with open_page() as tab:
    tab.wait_frames(10)
    tab.run("document.querySelector('#board').focus()")
    for kind in ["keyDown", "keyUp"]:
        tab.call("Input.dispatchKeyEvent", type=kind, key="e", code="KeyE")

    for width, height in [(1280, 720), (1920, 1080), (900, 600), (800, 360), (390, 800)]:
        tab.call("Emulation.setDeviceMetricsOverride", width=width, height=height, deviceScaleFactor=1, mobile=False)
        tab.wait_frames(2)
        ring = tab.run(MEASURE)
        assert ring["is_shown"], f"the focus doesn't show at {width} by {height}"
        assert min(ring["above"], ring["below"]) >= LEAST_GAP, f"the ring crowds the words at {width} by {height}: {ring}"
