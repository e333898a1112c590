#!/usr/bin/env python3
"""A page test can only hold one mouse button at a time, so this holds two."""
import itertools
import sys

sys.dont_write_bytecode = True
from lib.chromium import open_page

BITS = {"left": 1, "right": 2}


class Mouse:
    """It rests on the middle of the board."""

    def __init__(self, tab):
        box = tab.run("document.querySelector('#board').getBoundingClientRect().toJSON()")
        self.tab, self.held = tab, set()
        self.place = {"x": box["x"] + box["width"] / 2, "y": box["y"] + box["height"] / 2}

    def toggle(self, button):
        """Presses the button or lets it go, and waits for a tap or a press to run its course."""
        self.held ^= {button}
        kind = "mousePressed" if button in self.held else "mouseReleased"
        buttons = sum(BITS[held] for held in self.held)
        self.tab.call("Input.dispatchMouseEvent", type=kind, button=button, buttons=buttons, clickCount=1, **self.place)
        self.tab.wait_frames(50 if button == "right" and button in self.held else 20)


def path(tab, name):
    return tab.run(f"document.querySelector('.cutaway .{name}').getAttribute('d')")


with open_page() as tab:
    tab.wait_frames(10)
    tab.run("[...document.querySelectorAll('button')].find(it => it.textContent == 'Roll all out').click()")
    tab.wait_frames(60)
    mouse = Mouse(tab)

    # In whichever order the buttons go down and come up, each does just what it would alone.
    for order in sorted(set(itertools.permutations(["left", "left", "right", "right"]))):
        for step, button in enumerate(order):
            before = path(tab, "heads")
            mouse.toggle(button)
            story = f"after {' '.join(order[:step + 1])}"
            is_object_in = path(tab, "object") != ""
            assert is_object_in == ("left" in mouse.held), f"the object doesn't follow the left button {story}"

            # Only a tap moves the pins that are far from the object, such as the row's first 20.
            has_tapped = path(tab, "heads").split("M")[:21] != before.split("M")[:21]
            assert has_tapped == (button == "right" and button in mouse.held), f"the taps are wrong {story}"
