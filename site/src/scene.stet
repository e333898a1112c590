import ./board { Depth, Pin }
import ./forces { Tap, Tilt }

// All that the picture shows. `marks` is the reach of an object whose place is to be shown, since
// the object itself is never drawn.
pub data Scene { pins: List<Pin>, tilt: Tilt, taps: List<Tap>, marks: List<Depth>? }
