# Reviews

## 2027-01-09, of 18fcf58

Three bugs, all in what covers what on a touch screen. I found no wrong placing, time, chart, opinion
or standing.

### What I tried

- **The page, in Chromium,** with mouse, key and touch events, at some 25 sizes. Phones were emulated.
  I rode the finish again at 4 and 60 frames a second, and rode whole tours. I tried odd road numbers
  in the field and the address, where the focus goes after each button, keys held through a pause,
  two tabs on one stage, eight kinds of damaged save, and a storage that's full, blocked or erased.
- **The rules alone,** in 2,400 races and 1,200 tours with scripted and random players. Every race
  ended, and nothing panicked. Every finish that was ridden again with the same keys came out the same.
- **The proofs,** by planting slips in a copy. They all still passed when touching a rider made a bike
  ask for more speed, when a sprinting companion braked and swerved for a finisher, and when a stage
  was counted without a fresh look at the storage. README.md now says where those proofs stop.

I didn't listen to the sound, or try another browser.

### Bugs, worst first

1. **On a small phone held sideways, the riders can't be seen.**
   - Input: a touch screen of 568 × 320, which the project's own tests count as a phone. Open
     `?road=42`, tap "Start the race", and hold nothing.
   - Right: the player can see their rider, the wheel ahead and the ring. Steering into the shelter is
     the game that SPEC.md describes.
   - Seen: the panels fill the screen, and the coach's line and the gauges lie over the riders. After
     5 s of racing, only scraps of them show through the gaps. At 30 s and 70 s, little but the marker
     shows of the player. It's the same at 592 × 336, and at 639 × 360 the gauges still cover the
     player from the waist down. At 667 × 331 the riders are clear.

2. **If the browser won't save, switching the sound blocks the touch controls in mid-race.**
   - Input: a touch screen of 390 × 800, with the site's local storage full. Start a race, and tap the
     sound button.
   - Right: the player can still steer and pedal, since the race goes on. README.md has a whole tour
     being ridden in a browser that won't save.
   - Seen: "Your changes couldn't be saved on this device" covers all five pads and takes their
     touches, while the race runs on. It was still there 20 s later. Its "Dismiss" button is near-black
     on navy, and can hardly be read. The same notice comes when the storage is blocked.

3. **On a short screen held sideways, the pads hide a companion's row.**
   - Input: a touch screen of 800 × 300, about what a phone leaves under the browser's bars. Start any
     race.
   - Right: all five rows of "Time in front" can be read, since they're how the player learns what each
     companion thinks.
   - Seen: "Harder" and "Sprint" cover all of Dawit's row, with his time and face. At 740 × 280, the
     pads in a single race also run 14 pixels off the bottom, which cuts their labels.

### For the owner to decide

I saw each of these. Most follow from a rule in README.md or an earlier ticket, but could hurt a player.

- **A save that fails also removes the earlier one.** Count stage 1, fill the storage, finish stage 2
  and reload: the whole tour is gone. The stage's results give no warning. Only the standings do.
- **A reload at stage 3's results loses the final standings unseen.** The menu then has no tour, so
  the player never learns who won it.
- **"Discard it and start" can't be undone.** Give up in the new tour's countdown, and both are gone.
- **An erased tour is blamed on another tab.** Clear the site's storage during stage 2, with one tab
  open. The finish says "Another tab has already counted this stage, or replaced the tour", and gives
  no placings.
- **The coach lets a player who carries a debt swing off too soon to stay forgiven.** In a tour from
  road 7, hold Down in stage 1, and obey the coach in stage 2. It calls a fair turn at about 23 s, and
  says "You've sat in for too long" by 40 s. On roads 1 to 100, that scripted player ended 11 of the
  200 later stages with a companion fed up.
- **"Ride the finish again" is out of sight on the results, on a touch screen of 390 × 800.** "Menu"
  wraps to its own line, and leaves 6 pixels of the button showing. Scrolling reaches it.
- **A stage's results don't offer "Ride the finish again",** though the ticket says any race. That's
  the question at the top of README.md, and it's still open.

## 2027-01-09, a second review, of 08466c6

Five bugs, none of which loses data. Two are in what the player is told, and three are in how the page
meets a finger or a browser's settings. I too found no wrong placing, time or chart figure.

### What I tried

- **What the coach and the companions say,** against what was happening, in 24,000 races: twelve
  scripted players on roads 1 to 1,000 and 99,000 to 99,999. Every race ended, nothing panicked, and
  no bike rode through another.
- **The released page against the rules alone.** All 30 races gave the same placings and times in
  Chromium, and each chart added up to the winner's time. One finish came out the same in 33 tries, at
  4, 30, 144 and 240 frames a second.
- **The browser's settings:** larger fonts, high contrast, reduced motion and other keyboard layouts.
  Also windows from 1 × 1 to 5,000 × 40, leaving the page and coming Back, and half an hour of the
  menu's race. Memory leveled off.
- **Doing things twice, and two at once:** double clicks on seven buttons, taps on "Sprint" that run on
  past the finish, and two fingers. At none of 37 sizes does "Discard it and start" come up under a
  second tap on "Start a tour".
- **The sound,** by measuring its output. The wind drops in shelter, and is silent in a pause, on the
  menu, on the results and when it's switched off. A damaged setting does no harm.

Touch and high contrast were emulated. I didn't listen to the sound, or try a screen reader or another
browser.

### Bugs, worst first

1. **The coach sends a player to the back just before their turn, and then blames them for sitting in.**
   - Input: open `?road=934`, start the race, and hold only what the coach asks for. That's Left from
     9.6 s to 10.0 s, and then nothing until 14.8 s.
   - Right: the player is second in line and hasn't led yet, so they should be told to hold the wheel,
     and then to take their turn. README.md has "What the player is told fits the race", and has the
     player ease down the side after a turn.
   - Seen: at 14.8 s, with "You 0 s", the coach says "Ease down the line, then tuck in behind the last
     wheel." It goes on saying so for 3.6 s, while the player holds Down and goes to the back. At 35.6 s
     Anouk is Fed up, and the coach says "You've sat in for too long." In the rules alone, an obedient
     player is told to ease down the line out of turn on 23 of roads 1 to 1,000, such as 16 and 534.

2. **"Pause" does nothing while a thumb is on a pad.**
   - Input: a touch screen of 390 × 800. Start a race, hold "Left" with one finger, and tap "Pause" with
     another.
   - Right: the race pauses. The pads are made for two thumbs, and that button is a phone's only control
     for pausing.
   - Seen: three taps in a row did nothing, and the race ran on. The sound button is ignored in the same
     way. "Pause" works once the first finger has been lifted.

3. **A companion says "Is that all?" to a player who has just led for 50 seconds.**
   - Input: open `?road=58`, start the race, and hold Left from the countdown on.
   - Right: thanks, or nothing. The riders are meant to remember who has done their share.
   - Seen: the player leads for 47.9 s, Anouk is ahead for 0.9 s, and the player leads for 2.7 s more.
     The bubbles are "Good turn!", "Your turn!" and then, with 729 m to go, Chiara's "Is that all?"
     "Time in front" then gives the player 50 s, and Chiara 9. In the rules alone, it also happens with
     Up held on road 93, and with Space held on road 24.

4. **With a larger font set in the browser, the results hide the player.**
   - Input: set Chromium's default font size to 24 ("Very large"), in a window of 1200 × 750. Ride road
     42 with no key held, and wait for the camera to come to rest.
   - Right: README.md says that the player's rider is clear of the results on any screen that's over
     520 pixels tall.
   - Seen: the rider and their marker are wholly behind the results. At size 20 ("Large"), all of the
     rider is hidden at 960 × 950, and most at 1024 × 768. At the usual 16, all eight windows that I
     tried were clear.

5. **In a high-contrast theme, the chart has no bars.**
   - Input: turn on forced colors, as Windows' contrast themes do, and finish any race.
   - Right: the chart of who really did the work, which SPEC.md asks for.
   - Seen: the five bars and the line for an equal share are blank, in both the light and the dark
     theme. The legend, the figures and the timeline remain. In the light theme, the wind's arrow and
     the race's bars are also white on near-white, and can hardly be seen.

### For the owner to decide

- **On a short upright phone, the gauges cover the ring when the player is last in line.** I saw that
  at 375 × 553, as stage 2 began. It's a milder case of the first review's bug 1.
- **"Time in front" breaks its figures in a window that's 900 pixels wide.** "25 s" takes two lines, so
  the rows move down as times reach two digits. At 960 they don't, though "32 km/h" still breaks.
- **P doesn't pause on a Russian keyboard layout.** Escape and the button remain.
- **Two tabs that end a stage at the same moment both show it as counted,** and one ride is kept.
  README.md names this gap, and I saw it three times in three. It took a script to run both tabs at
  once, since leaving a tab pauses its race, so a player is unlikely to meet it.
