# Reviews

## 2027-01-09, at 5491443

I played the built site in a real Chromium, by mouse, keys and emulated touch. I found one bug. It
loses nothing that's saved.

### Bug: after a double click on Play, Try again or Next flask, Space won't drop a seed

**Input.** In a window of 1366 by 768, open the first screen and double-click the middle of
**Play**. Wait a second, and press Space three times.

**The right answer.** The first Space drops the ruby. The first screen says "click, tap or press
Space", and README.md says "A click or a tap on a button leaves Space to the game, for as long as
the flask is being played."

**What it did.** No seed fell. Space turned **Slow** on, then off, then on again, while the main
button read "Drop the ruby". The verdict's buttons do the same, as in flask 2:

| Double-click | Each Space then switches |
|-|-|
| **Play** | **Slow** |
| **Try again** | **Pause** |
| **Next flask** | **Hints**, which costs the star if it's left on |

All three also happen at 1000 by 560, 1200 by 700 and 1920 by 1000. After a single click on
**Next flask**, Space drops a seed as it should.

### For the owner to decide

1. **Should a pinch or a scroll count as a press?** A finger is a press as soon as it lands. On a
   390 by 800 phone:
   - In flask 12, take over at tick 500, and pinch the paused flask to study it. It doesn't zoom.
     The game carries on, and the amethyst falls and is wasted.
   - A scroll that starts on "Drop the amethyst" drops it. One that starts on the flask after a
     demonstration's last seed ends the demonstration, before it has set.
   - A scroll that starts on **Take over** takes over, and can leave the flask out of view.
2. **Should a double click on a cabinet's tile drop a seed?** Click **Cabinet**, and then
   double-click The Blade. It opens, and the second click lands on the flask and drops the ruby.
   A double click on the first screen's flask drops a seed too.
3. **Should Show me's seeds leave crosses for a try that can earn the star?** In flask 12, take over
   at tick 600 and Start over. Six of the solution's seven places are now marked in their colors,
   much as Hints would mark them. Pressing there, and at 662, earns "Unaided". README.md allows it.
4. **The limits of storage that README.md names are real.** You've accepted the first two.
   - A browser killed half a second after "This slab is now in your cabinet" lost the slab and its
     star. One killed after eight seconds kept them.
   - Two tabs whose last seeds fell at the same moment lost one slab. At 20 ms apart, both were kept.
   - Going back to a release from before the stars drops every star at its first save. README.md says
     this of a tab that was left open, but there the stars were safe: that tab couldn't save its own
     slab, and said so.

### What else I tried, and found sound

- 122 random tries at flasks 2, 5 and 12, mixing presses, Take back, the row of seeds, Hints, Pause,
  Start over and taking over. Each saved slab was that of a straight try with the same presses, and
  its score and star matched a model that I wrote separately.
- Discard and Undo, of two slabs at once and from a second tab. Storage that's blocked, and storage
  that's full and then has room. Cabinets of 500 slabs, which opens in under a second, and of 3,000,
  which takes five.
- Shortcuts inside the dialogs, Caps Lock and Ctrl+Z. Broken links, and the years 0 and 9999.
- Opening 324 wild flasks, of which the slowest took 3.5 seconds on a busy machine.
- The badge at 13 sizes of screen, with normal and large text. It never covered the liquid.

I didn't try a real phone, another browser or a screen reader, and I counted chimes but heard none.
