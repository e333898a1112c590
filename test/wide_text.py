#!/usr/bin/env python3
"""A dozen of ﷽ are very wide, but not every machine has a font for it. So this puts more in the box
than its limit allows, which a page test can't do."""
import sys

sys.dont_write_bytecode = True
from lib.chromium import open_page


def ink_of(tab, text):
    """The drawer's picture of the letters has a pixel for each cell of their mould."""
    tab.run(f"""{{
        const box = document.querySelector('.letters input')
        box.value = '{text}'
        box.dispatchEvent(new Event('input', {{ bubbles: true }}))
    }}""")
    tab.wait_frames(2)
    return tab.run("""{
        const picture = document.querySelector('.drawer button:last-child canvas')
        const { data } = picture.getContext('2d').getImageData(0, 0, picture.width, picture.height)
        data.filter((byte, i) => i % 4 == 3 && byte > 0).length
    }""")


with open_page() as tab:
    tab.wait_frames(10)
    for letter, count in [("‱", 20), ("W", 12), ("W", 80), ("W", 300)]:
        # A letter's ink varies a little with where it falls on the grid.
        found = ink_of(tab, letter * count) / ink_of(tab, letter)
        assert abs(found - count) < 0.025 * count, f"{count} of {letter} have the ink of {found:.1f}"
