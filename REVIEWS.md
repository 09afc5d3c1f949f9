# Reviews

## 2027-01-09, of 18fcf58

Three bugs, all in what covers what on a touch screen. I found no wrong placing, time, chart, opinion
or standing.

### What I tried

- **The page, in Chromium,** with mouse, key and touch events, at some 25 sizes. Phones were emulated.
  I rode the finish again at 4 and 60 frames a second, and rode whole tours. I tried odd road numbers
  in the field and the address, where the focus goes after each button, keys held through a pause,
  two tabs on one stage, eight kinds of damaged save, and a storage that's full, blocked or erased.
- **The rules alone,** in 2,400 races and 1,200 tours with scripted and random players. Every race
  ended, and nothing panicked. Every finish that was ridden again with the same keys came out the same.
- **The proofs,** by planting slips in a copy. They all still passed when touching a rider made a bike
  ask for more speed, when a sprinting companion braked and swerved for a finisher, and when a stage
  was counted without a fresh look at the storage. README.md now says where those proofs stop.

I didn't listen to the sound, or try another browser.

### Bugs, worst first

1. **On a small phone held sideways, the riders can't be seen.**
   - Input: a touch screen of 568 × 320, which the project's own tests count as a phone. Open
     `?road=42`, tap "Start the race", and hold nothing.
   - Right: the player can see their rider, the wheel ahead and the ring. Steering into the shelter is
     the game that SPEC.md describes.
   - Seen: the panels fill the screen, and the coach's line and the gauges lie over the riders. After
     5 s of racing, only scraps of them show through the gaps. At 30 s and 70 s, little but the marker
     shows of the player. It's the same at 592 × 336, and at 639 × 360 the gauges still cover the
     player from the waist down. At 667 × 331 the riders are clear.

2. **If the browser won't save, switching the sound blocks the touch controls in mid-race.**
   - Input: a touch screen of 390 × 800, with the site's local storage full. Start a race, and tap the
     sound button.
   - Right: the player can still steer and pedal, since the race goes on. README.md has a whole tour
     being ridden in a browser that won't save.
   - Seen: "Your changes couldn't be saved on this device" covers all five pads and takes their
     touches, while the race runs on. It was still there 20 s later. Its "Dismiss" button is near-black
     on navy, and can hardly be read. The same notice comes when the storage is blocked.

3. **On a short screen held sideways, the pads hide a companion's row.**
   - Input: a touch screen of 800 × 300, about what a phone leaves under the browser's bars. Start any
     race.
   - Right: all five rows of "Time in front" can be read, since they're how the player learns what each
     companion thinks.
   - Seen: "Harder" and "Sprint" cover all of Dawit's row, with his time and face. At 740 × 280, the
     pads in a single race also run 14 pixels off the bottom, which cuts their labels.

### For the owner to decide

I saw each of these. Most follow from a rule in README.md or an earlier ticket, but could hurt a player.

- **A save that fails also removes the earlier one.** Count stage 1, fill the storage, finish stage 2
  and reload: the whole tour is gone. The stage's results give no warning. Only the standings do.
- **A reload at stage 3's results loses the final standings unseen.** The menu then has no tour, so
  the player never learns who won it.
- **"Discard it and start" can't be undone.** Give up in the new tour's countdown, and both are gone.
- **An erased tour is blamed on another tab.** Clear the site's storage during stage 2, with one tab
  open. The finish says "Another tab has already counted this stage, or replaced the tour", and gives
  no placings.
- **The coach lets a player who carries a debt swing off too soon to stay forgiven.** In a tour from
  road 7, hold Down in stage 1, and obey the coach in stage 2. It calls a fair turn at about 23 s, and
  says "You've sat in for too long" by 40 s. On roads 1 to 100, that scripted player ended 11 of the
  200 later stages with a companion fed up.
- **"Ride the finish again" is out of sight on the results, on a touch screen of 390 × 800.** "Menu"
  wraps to its own line, and leaves 6 pixels of the button showing. Scrolling reaches it.
- **A stage's results don't offer "Ride the finish again",** though the ticket says any race. That's
  the question at the top of README.md, and it's still open.
