# Reviews

## 2027-01-09, at 66ca356

I drove the built page in Chromium by mouse, keys and emulated touch, and not on a real device.
Nothing that I tried lost a cast, panicked, or left a pin inside an object. It covered:

- 36 random holds, mixing Size, Turn, drags, tilts, taps and casts, with the cutaway checked in
  every frame. Also a hairline turned through a whole circle, Caps Lock, and a dialog opened during
  a hold.
- Casts in two tabs, a reload or a killed browser just after taking one or throwing one away, full
  and refused storage, and Put back compared pin by pin.
- 26 odd texts, six phone and tablet windows, and a CPU slowed four and six times.

### Bugs

**1. A slider ignores a second finger that starts with the slightest tremble up or down.**

- Input: hold the Rolling pin in with one finger. Put a second on Turn's knob, move it 1 px down,
  and then slide it 60 px to the right, 3 px at a time. The window was 1280 by 1000.
- Right answer: Turn goes to 150°, and the rolling pin turns. README.md and the ticket say that a
  second finger on a slider sizes and turns a held object. Turn does go to 150° if the 1 px is left
  out, or if that same slide is made with no other finger down.
- What it did: Turn stayed at 0° for the whole slide, and the object didn't turn. It's the same if
  the first move is 1 px up, or 0.3 px right and 0.5 px down, as a real finger's often will be. Size
  fails in the same way, and both do in a 390 by 664 window. So does Tilt.

**2. A full-width space isn't taken as a space, so short words are cut in two.**

- Input: type "Good morning Ken" with U+3000 for each space, which is what the space bar gives in
  Japanese input, and press Enter.
- Right answer: the break is at a space, as Good / morning / Ken. README.md says that only a word of
  more than 12 characters is cut, and that all other breaks are at spaces.
- What it did: it pressed Good mor / ning Ken. "HAPPY BIRTHDAY" with that space is HAPPY B /
  IRTHDAY. No-break spaces, as in pasted text, make "HAPPY BIRTHDAY MUM" into HAPPY BIR / THDAY MUM.

### For the owner to decide

- **A typed character can leave no print.** Press letters leaves out the underscore of
  "HELLO_WORLD" at 50%, and of "WWWWW_WWWWWW" even at 100%. README.md names the gap, but the rule is
  that every typed character is pressed.
- **Some windows can't show the board and the Size and Turn sliders together,** and a second finger
  can't scroll while the first holds. At 375 by 553, a small phone with its browser's bars, none of
  the board is in sight with them, so touch can't size or turn a held object. At 768 by 954 only the
  board's lower part is.
- **Buttons ignore a second finger,** though the drawer takes it. While a finger holds an object,
  Tap, Take a cast, In front and Roll flat do nothing.
- **A slow machine misses the ticket's second,** as README.md says. With the CPU slowed six times,
  the Face at 200% took 1.05 s for a whole circle. Slowed four times it took 0.7 s. Put back took
  4.4 s at the worst, which is within its 5.
- **A color emoji is pressed as its bare silhouette.** 1️⃣2️⃣3️⃣ is three blank squares, and a flag is
  a blank slab.
- **Right-to-left text has its closing mark at the wrong end.** In "שלום עולם!" the "!" is pressed
  to the right of the last word, where that line begins.
