# Reviews

## 2027-01-09, at 5491443

I played the built site in a real Chromium, by mouse, keys and emulated touch. I found one bug. It
loses nothing that's saved.

### Bug: after a double click on Play, Try again or Next flask, Space won't drop a seed

**Input.** In a window of 1366 by 768, open the first screen and double-click the middle of
**Play**. Wait a second, and press Space three times.

**The right answer.** The first Space drops the ruby. The first screen says "click, tap or press
Space", and README.md says "A click or a tap on a button leaves Space to the game, for as long as
the flask is being played."

**What it did.** No seed fell. Space turned **Slow** on, then off, then on again, while the main
button read "Drop the ruby". The verdict's buttons do the same, as in flask 2:

| Double-click | Each Space then switches |
|-|-|
| **Play** | **Slow** |
| **Try again** | **Pause** |
| **Next flask** | **Hints**, which costs the star if it's left on |

All three also happen at 1000 by 560, 1200 by 700 and 1920 by 1000. After a single click on
**Next flask**, Space drops a seed as it should.

### For the owner to decide

1. **Should a pinch or a scroll count as a press?** A finger is a press as soon as it lands. On a
   390 by 800 phone:
   - In flask 12, take over at tick 500, and pinch the paused flask to study it. It doesn't zoom.
     The game carries on, and the amethyst falls and is wasted.
   - A scroll that starts on "Drop the amethyst" drops it. One that starts on the flask after a
     demonstration's last seed ends the demonstration, before it has set.
   - A scroll that starts on **Take over** takes over, and can leave the flask out of view.
2. **Should a double click on a cabinet's tile drop a seed?** Click **Cabinet**, and then
   double-click The Blade. It opens, and the second click lands on the flask and drops the ruby.
   A double click on the first screen's flask drops a seed too.
3. **Should Show me's seeds leave crosses for a try that can earn the star?** In flask 12, take over
   at tick 600 and Start over. Six of the solution's seven places are now marked in their colors,
   much as Hints would mark them. Pressing there, and at 662, earns "Unaided". README.md allows it.
4. **The limits of storage that README.md names are real.** You've accepted the first two.
   - A browser killed half a second after "This slab is now in your cabinet" lost the slab and its
     star. One killed after eight seconds kept them.
   - Two tabs whose last seeds fell at the same moment lost one slab. At 20 ms apart, both were kept.
   - Going back to a release from before the stars drops every star at its first save. README.md says
     this of a tab that was left open, but there the stars were safe: that tab couldn't save its own
     slab, and said so.

### What else I tried, and found sound

- 122 random tries at flasks 2, 5 and 12, mixing presses, Take back, the row of seeds, Hints, Pause,
  Start over and taking over. Each saved slab was that of a straight try with the same presses, and
  its score and star matched a model that I wrote separately.
- Discard and Undo, of two slabs at once and from a second tab. Storage that's blocked, and storage
  that's full and then has room. Cabinets of 500 slabs, which opens in under a second, and of 3,000,
  which takes five.
- Shortcuts inside the dialogs, Caps Lock and Ctrl+Z. Broken links, and the years 0 and 9999.
- Opening 324 wild flasks, of which the slowest took 3.5 seconds on a busy machine.
- The badge at 13 sizes of screen, with normal and large text. It never covered the liquid.

I didn't try a real phone, another browser or a screen reader, and I counted chimes but heard none.

## 2027-01-09, a second look, at 8cccbad

I played the built site in a real Chromium, and looked where the first review hadn't: short screens,
the browser's history, dates and the pictures. I found two bugs. Neither loses anything that's saved,
and I saw neither at 390 by 800. The sizes below are about what a phone has left under its browser's
bars. The first review's bug is still open, since no code has changed.

### Bug: on a short screen, Take back jumps as the flask sets, and Next flask takes its place

**Input.** On a 375 by 629 phone, open flask 5 and tap the flask at ticks 218, 320 and 500. While it
crystallizes, aim at the middle of **Take back**, and tap there just after the verdict appears.

**The right answer.** The citrine is taken back. README.md says "**Take back** is in the same place
in play and on the verdict, so a second click can't land on another button."

**What it did.** The page scrolled by itself as the flask set, and **Take back** moved up 82 pixels.
The tap hit **Next flask** and opened flask 6. The try was gone, and the browser's Back gave a liquid
flask 5. The same tap opens flask 6 at 360 by 640 and 360 by 616. At 390 by 664 it does nothing, and
at 375 by 553 **Copy link** is under it.

The button can also move between two taps. At 375 by 553, play the try above, tap **Try again**, and
press at 219, 320 and 500. Tap the middle of **Take back** three times. Only one seed comes back,
because the first tap moves the button down 56 pixels. At 390 by 800, all three come back.

### Bug: on a short screen, Try again starts with the top of the flask off the screen

**Input.** On a 375 by 553 phone, play flask 5 at 218, 320 and 500, and tap **Try again**. Play it at
219, 320 and 500, which ties, and tap **Try again**. Never scroll.

**The right answer.** The whole flask is in view, as it was for the first try. The game is all about
watching the dropper, and the flask and its buttons fit on this screen.

**What it did.** The try started with the top 30 of the liquid's 254 pixels off the screen. At tick
218, when the solution drops the amethyst, the dropper and the spot under it couldn't be seen. In
flask 7, one Flawless try and **Try again** hide 15 pixels, and a tie hides 48. A phone on its side,
at 844 by 340, loses 24 and 48 there.

### For the owner to decide

1. **Should the verdict pull the page back from the cabinet?** At 1366 by 768, drop both seeds of
   flask 2 and wheel down to the cabinet. As the flask sets, the page jumps back about 600 pixels.
2. **Should the letter keys work on a keyboard that isn't Latin?** With a Russian layout's key events,
   the keys in the places of Z, P and R do nothing.
3. **Should Space start the game after How to play is closed on the first screen?** If it was opened
   by a click, Space opens it again. That screen says "click, tap or press Space".
4. **Should a tab start saving again once there's room?** With storage full, finish flask 2. Make
   room, and finish flask 3 in a second tab. The first tab doesn't show that slab, and can't store
   flask 4's either. It says so at each verdict, and the second tab's slab is safe.

### What else I tried, and found sound

- Back and Forward through the first screen, flasks and `#cabinet`. Leaving the site in the middle
  of a try and coming back, after another tab had saved: the try was paused, and no slab was lost.
- **Daily** in five time zones from UTC−12 to UTC+14, and with the clock moved on a day.
- The solutions of flasks 1, 11 and 12, one and three laps late. Each saved the very same slab.
- Six discards at once, and then six Undos, which brought back every slab and star. A quick double
  tap on a tile's large view doesn't discard, even where **Discard** comes up under the finger.
- By eye: the hints of all twelve lessons, a saved PNG, forced colors, and How to play at 320 pixels
  wide. The order of Tab, and **Copy link** on plain HTTP, which reported success.
- Memory over 36 demonstrations and large views, which grew by about 1 MB and then levelled off.

Phones and keyboard layouts were emulated, and most exact ticks came from a clock that I stepped. The
first bug also showed on the real clock. I didn't try another browser or a screen reader.
