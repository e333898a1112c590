# Reviews

## 2027-01-09, at 66ca356

I drove the built page in Chromium by mouse, keys and emulated touch, and not on a real device.
Nothing that I tried lost a cast, panicked, or left a pin inside an object. It covered:

- 36 random holds, mixing Size, Turn, drags, tilts, taps and casts, with the cutaway checked in
  every frame. Also a hairline turned through a whole circle, Caps Lock, and a dialog opened during
  a hold.
- Casts in two tabs, a reload or a killed browser just after taking one or throwing one away, full
  and refused storage, and Put back compared pin by pin.
- 26 odd texts, six phone and tablet windows, and a CPU slowed four and six times.

### Bugs

**1. A slider ignores a second finger that starts with the slightest tremble up or down.**

- Input: hold the Rolling pin in with one finger. Put a second on Turn's knob, move it 1 px down,
  and then slide it 60 px to the right, 3 px at a time. The window was 1280 by 1000.
- Right answer: Turn goes to 150°, and the rolling pin turns. README.md and the ticket say that a
  second finger on a slider sizes and turns a held object. Turn does go to 150° if the 1 px is left
  out, or if that same slide is made with no other finger down.
- What it did: Turn stayed at 0° for the whole slide, and the object didn't turn. It's the same if
  the first move is 1 px up, or 0.3 px right and 0.5 px down, as a real finger's often will be. Size
  fails in the same way, and both do in a 390 by 664 window. So does Tilt.

**2. A full-width space isn't taken as a space, so short words are cut in two.**

- Input: type "Good morning Ken" with U+3000 for each space, which is what the space bar gives in
  Japanese input, and press Enter.
- Right answer: the break is at a space, as Good / morning / Ken. README.md says that only a word of
  more than 12 characters is cut, and that all other breaks are at spaces.
- What it did: it pressed Good mor / ning Ken. "HAPPY BIRTHDAY" with that space is HAPPY B /
  IRTHDAY. No-break spaces, as in pasted text, make "HAPPY BIRTHDAY MUM" into HAPPY BIR / THDAY MUM.

### For the owner to decide

- **A typed character can leave no print.** Press letters leaves out the underscore of
  "HELLO_WORLD" at 50%, and of "WWWWW_WWWWWW" even at 100%. README.md names the gap, but the rule is
  that every typed character is pressed.
- **Some windows can't show the board and the Size and Turn sliders together,** and a second finger
  can't scroll while the first holds. At 375 by 553, a small phone with its browser's bars, none of
  the board is in sight with them, so touch can't size or turn a held object. At 768 by 954 only the
  board's lower part is.
- **Buttons ignore a second finger,** though the drawer takes it. While a finger holds an object,
  Tap, Take a cast, In front and Roll flat do nothing.
- **A slow machine misses the ticket's second,** as README.md says. With the CPU slowed six times,
  the Face at 200% took 1.05 s for a whole circle. Slowed four times it took 0.7 s. Put back took
  4.4 s at the worst, which is within its 5.
- **A color emoji is pressed as its bare silhouette.** 1️⃣2️⃣3️⃣ is three blank squares, and a flag is
  a blank slab.
- **Right-to-left text has its closing mark at the wrong end.** In "שלום עולם!" the "!" is pressed
  to the right of the last word, where that line begins.

## 2027-01-09, a second look, at 97f77fe

The code is as it was for the review above, so its two bugs still stand. I looked elsewhere, again
in Chromium with emulated touch, and found one small bug. I saw no panic, and no cast went without
its question being answered. These all worked:

- The keys after using the sliders, the dialogs and the toasts. A pen, two mouse buttons let go
  outside the board, and a finger's tap on a slider while Space, the mouse or a finger holds.
- Back, a reload and a frozen tab while another tab changed the shelf, and a damaged sound setting.
- Enter held down on six buttons, and a quick double tap on Throw away in six small windows.
- Casts of one pin, one row, two far corners and random depths, each put back twice over a horse and
  compared pin by pin. Put back at 25° each way left fewer pins astray than were loose.
- Typing through an input method, Save a picture, high contrast, and the sound's level, measured in
  play, at rest and switched off.

### Bugs

**1. While an object is held in front, T taps the top of the frame and not the marks.**

- Input: Roll all out, and choose the Fingertip and In front. Aim 40 left of the middle and 28 below
  it, and hold Space or the mouse button, so that the marks show there. Press T.
- Right answer: the tap starts at the marks. The help says "Space presses at the marks, and T taps
  there", and T does start there if it's pressed just before Space.
- What it did: it tapped the top rail, at a different place each time. A tenth of a second later,
  300 to 500 pins had slipped along the top, and in four tries none was within 45 pitches of the
  marks. T also taps the top just after a press, when the marks are hidden but the aim is kept.

### For the owner to decide

- **Press letters drops whole letters off the board, with no warning, if Size or Turn is set.** At
  150%, "HAPPY BIRTHDAY" is pressed as HAPPY / IRTHDA. At 100% and 90°, NEIGH loses part of its N
  and H. The rule is that every typed character is pressed whole. Size and Turn stay as the last
  object left them, and Press letters shows no marks first.
- **A double click on Keep it presses the chosen cast into the relief,** since the second click
  lands on the pins under the closed question. It can't be undone.
- **On a phone, Throw it away can open right under the finger that tapped Throw away.** A second tap
  0.35 s later is ignored, but one 0.45 s later throws the cast away. The window was 390 by 844,
  scrolled down 569 px.
- **A fast stroke cuts its corners.** A V of 80 by 50 pitches, drawn with the Fingertip in a quarter
  of a second, ends 10 pitches short of the point that it reaches when drawn in a second.
- **From in front, a click can miss the low pin that it's on.** With every pin at 30, the Fingertip
  at 50%, clicked on a pin 36 right of the middle, made its dent 2 pitches away and left that pin.
- **E does nothing while Shift is down,** though Shift is how the arrow keys steer finely. Nor does
  that key work with a Russian layout.
- **In a tall, narrow window, the focus can hide behind the board.** At 390 by 844, going back by
  Shift+Tab from the last button leaves each of the drawer's twelve things out of sight in its turn.
