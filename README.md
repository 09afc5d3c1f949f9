# Your Turn in Front

This is a bicycle race of about two and a half minutes, played in a web page. You ride in a
breakaway of five along a winding road, with the pack closing behind. Sitting behind someone saves
your legs, and a crosswind blows that shelter out to one side. Your four companions count every
second that you spend at the front, and ride you into the gutter if you shirk. The finish gives the
placings, and a chart of who really did the work. You can ride a single race, or a tour of three, in
which the others remember.

## How to run it

The page is written in Stet, whose pages are experimental. It has only been tried in Chromium.

    stet run --watch        # serves it at http://127.0.0.1:8080, with Node 22.15 or later
    stet prove              # proves the claims
    stet test               # runs the tests, some of them in Chromium
    stet release            # writes the site to site/dist

## How to ride

| Key | What it does |
|-|-|
| ← → or A D | Steer |
| ↑ or W | Pedal harder |
| ↓ or S | Ease off |
| Space | Sprint |
| P or Escape | Pause, or ride on |
| M | Switch the sound, even in a pause |

You're the rider in yellow, and a touch screen gives you buttons in place of the keys. With nothing
held, you keep pace with the nearest wheel in front, or ride at the group's pace when you lead. The
blue patches on the road are the shelter, and the ring is the best of it. Take six or seven seconds
at the front, ease down the side, and tuck in again. Sprint from about 100 m. If you're unsure, do
as the coach's line at the top says.

### An example

Each road has a number, which is in the address, so a link gives a friend the same road and the same
wind. Serve the page, open <http://127.0.0.1:8080/?road=42>, and press Enter. Press ↓ during the
countdown, and hold it. After about a minute, the results begin like this:

    Caught by the pack
    You never took a turn. Chiara did the most.

    1st  Chiara  2:17.79
    2nd  Dawit   +0.09 s
    3rd  Anouk   +0.67 s
    4th  Bram    +0.89 s
    5th  You     Caught at 552 m

Now choose "Ride it again", and try to do better.

## The rules, and what is proved

A rule that's *proved* holds for every input, and one that's *only tested* has held in the cases
that were tried. The proofs cover the shelter, the companions' choices, the time in front, the
results and a tour's points, and they stop at the page. What the page shows, and that it gives the
rules the right keys, ticks and saved tour, is only tested.

The proofs don't rule out a panic. Nor do they rule out a speed or a place that isn't a number,
which only whole races test for. Those about distance cover 100 km of road. The sound is neither
proved nor tested, apart from its switch, and nobody has listened to it. The difficulty was tuned
with scripted players, and not with people.

A race moves in *ticks*, 50 to a second. A rider is *in line* when the others can follow them, which
means still racing, not dropping back, and not hanging on with empty legs. A player who eases off,
pulls out or lets a gap open isn't in line.

### Shelter depends on position and the wind, under the same rules for everyone

These rules are proved:

- A rider feels the wind at their own place and moment, plus their own speed. A wake points straight
  down that felt wind, so a crosswind moves it to the lee side. The lee side of a wheel is never
  worse than the windward side, and a wind from the left mirrors one from the right.
- The sweet spot is on that line, 2.1 m behind the wheel, and has full shelter if the wind is felt
  from ahead. There's none 86 cm or more to the side of the line, or from a rider who's level,
  behind, or 7 m or more ahead. A rider has the best wake that they're in.
- All five start with full legs, at the same speed. One function moves every bike, and it isn't told
  whose it has. Each is ridden in its own air, which is the air that the page is given to show.
- Each percent of shelter takes 0.52% off the air's drag, for a drag of up to 1,000 newtons. A rider
  who holds their speed, and has the legs for it, pays in watts for just that drag and the tires.
- Touching another bike never pushes one off the road. A rider who has finished never bumps or
  blocks one who's still racing, but still gives shelter.

It's only tested that touching another bike never speeds one up, and that no companion steers round
a rider who has finished. Tests alone also cover the gusts, how evenly a wake fades, the drag in the
open, what it costs to change speed, how legs tire, and who gives way when riders touch. Whole races
are compared with a plain model of the felt wind and the shelter.

### Every tick of leading is credited to exactly one rider

These rules are proved:

- Each tick adds one to the total of the rider who's furthest up the road, of those still racing, so
  the sprint counts and leading a chase doesn't. A rider who draws level, to the centimeter, hasn't
  yet taken the lead. Earlier turns stay as they were.
- The five totals add up to every tick until somebody wins. Nobody leads after that.
- A stage of a tour begins with nobody credited, whatever they carry. Counting it adds just its own
  ticks to each rider's total for the tour.

It's only tested that the page runs 50 ticks a second, and none while it's paused, and that "Time in
front", the chart and the verdict show the sprint like any other turn.

### Companions decide whether to help from recorded turns at the front

Each compares their own time in front with everyone else's, the other companions' included. A
companion's *shirkers* are the riders whom they're fed up with, and who are still racing within
16 m.

These rules are proved:

- A tick sways opinions exactly when its leader began it with 310 m or more to go. Opinions then
  settle until any next stage, so nobody is blamed for another's sprint, and amends come too late.
  They go by those ticks alone, and by any that are carried from earlier stages, which never change
  during one.
- A companion is happy with anyone who's at most 10 seconds short of them. They're never fed up over
  14 seconds or less, and always are over more than 17. Whoever has led longer is thought of at
  least as well, and leading never lowers anyone's opinion of you.
- A companion who's taking a turn, and has no shirker, chooses full effort and leaves room for four
  followers if the road is wide enough. One who has a shirker chooses less effort, and leaves room
  for three at most: the workers in line who are following, back to 1.2 m behind the first shirker.
  So a worker who's further back is squeezed too. If a crosswind moves the shelter at all, the next
  sweet spot is off the road, though in a light one it may be only just off.
- A companion won't follow their shirker, unless that rider has nobody in line within 8 m ahead. A
  follower asks for more speed when a shirker is alongside, and still steers for the sweet spot.
- These choices are the controls that move the companion's own bike, and a leader steers for the
  chosen line. The steering isn't proved while someone else is less than 3.5 m ahead.
- Who counts as a shirker is as given above. Of several companions, the one to name is the first in
  the panel's order.

These are only tested:

- A face shows only what that companion thinks of you. Their row names another shirker in words, as
  in "Fed up with Bram".
- In deciding when to swing off, a companion goes by the full totals, with the carried time and the
  sprint.
- A rider who's dropping back waits for a companion within 8 m, but not for a player who leaves a
  gap of 1.8 m or more. A player who loses the wheel can so miss a turn, and is judged by the
  record.
- In whole races, a shirker is in the gutter at least twice as much as a worker, a shirker who goes
  to the front is forgiven, and five who share the work each lead for under 36 seconds before the
  sprint.
- Tests also cover the speed that an effort gives, getting to where a bike is steered, going round
  others, how long a turn lasts, the sprint, and when the player or a spent rider is in line.

### The results are those of the race

These rules are proved:

- Every tick takes every bike at least 7.9 cm further, so none can stall.
- A rider finishes on the tick when they reach 1,600 m. Otherwise they're caught, and out, on the
  tick when the pack draws level. A finisher's time is when they crossed the line within that tick,
  to the millisecond, at up to 180 km/h in a race of up to 1,000 seconds. A result never changes.
- The placings list each rider once, with the finishers first by time, and then those who were
  caught by how many whole meters they got. A dead heat shares a place. The headline is "You win!"
  exactly when the player finished and nobody was faster.
- The chart's order, percentages and timeline match the recorded turns.
- The share for a rider's verdict is their percentage of this race's time in front, up to and
  including any tick on which they're caught. Nothing that's ridden after that changes it.

These are only tested:

- The pack keeps one effort throughout. It starts 8 to 10 seconds behind, and closes to about 4
  before the sprint on five who share the work. A race always ends.
- If you're caught, the others ride on unseen, so the chart and the sentence on who did the most
  cover the whole race. The verdict's words go by your share, as in "Until then, you did your
  share."
- Tests also cover how times and gaps are written. They read back the page's figures, bars and
  address, and some pixels of the canvas.

### After going back, the same keys give the same finish

"Ride the finish again" goes back to the first moment at which you were still racing with 400 m or
less to go. "The same keys" means on the same ticks. The page reads them once a frame, so a press
that's one frame later can give a different finish.

It's proved that this moment is the one that's kept, that no later one takes its place, and that
keeping it doesn't change the race. It's also proved that every try begins exactly as that moment
was, whatever was ridden in between, and adds one to the try's number.

These are only tested:

- The page checks for that moment on every tick. From then on the button is in the pause, and on a
  single race's results, as often as you like. The usual countdown runs first, with no key held.
- Going back throws away the ticks since the moment, with their credit. The results are those of the
  race up to it and then your latest try, and say which that was, as in "Try 2 at the finish". A try
  that you left from the pause counts toward the number.
- Starting a race from its beginning, going to the menu or reloading forgets the moment and the
  number.
- On generated roads, a third try ends as a race that's ridden straight through with the same keys
  does.

### Each stage of a tour counts exactly once

"Start a tour" is three stages. The standings and the carried time come from the counted stages, and
from nothing else. These rules are proved:

- The stages are on the chosen road and the next two numbers. Road 1 follows 99999.
- Each rider carries all their ticks that swayed opinions in the counted stages, and no others.
  Whoever carries least starts in front. Equals line up as in a single race: Anouk, Chiara, you,
  Dawit, Bram. The standings give the opinions that the next stage will begin with.
- Finishers get 10, 6, 4, 2 or 1 points, and a caught rider gets none. The standings go by points,
  then by the place in the latest stage's results, caught or not, and so on back. Riders who are
  still level share a place. The heading is "You win the tour!" exactly when all three stages have
  counted and nobody is ahead of you.
- A ride counts exactly when it set out from the tour that's kept, or is a first stage and none is
  kept. So it doesn't if its kept tour was erased meanwhile, or if another tab's new tour was the
  first to finish a stage. A ride that doesn't count saves nothing.
- A ride that counts adds one stage, with the race's places, and leaves the earlier ones as they
  were. While that longer tour is kept, the stage can't count again. Only a tour with one or two
  counted stages can be read back.

It's checked on every call that the race to be counted is over, and had the right road and carried
time. These are only tested:

- A stage counts when its results appear, and until then "Start again", "Give up" or a reload throws
  away that attempt alone. So its finish can be ridden again from the pause but not from the
  results, and the try that reaches them is the one that counts.
- The page looks at what's kept before it counts a stage, and saves the right tour afterward.
  Counting just once across tabs and reloads depends on both. A stage that another tab has counted
  can't be started, started again, or ridden from 400 m again.
- The browser keeps one unfinished tour, and the menu offers to continue it. A single race leaves it
  alone, and a damaged one is treated as erased. Starting another tour asks first, and discards it
  at once.
- If the browser won't save a stage, the tour goes on until the page closes. Any older copy is
  removed, since that would offer the same stage again.
- From stage 2, "Time in front" includes what's carried. A stage's chart and verdict cover that
  stage alone, and the last standings chart all three.
- On tours from roads 1 to 100, a scripted player who takes fair turns begins every stage with four
  happy faces.

### What the player is told fits the race

These rules are proved:

- The coach calls the sprint in just the last 100 m. It says nothing of turns in the last 310 m or
  once somebody has won, and asks for no amends once opinions have settled.
- It only calls your turn when you lead or nobody in line is ahead. It only says to swing off when
  you've led for 6 seconds and have a companion racing within 8 m. It only says that you've sat in
  for too long when you're over 14 seconds short of somebody.
- Its order to ease down the line is only given, or left showing, while you lead or within 10
  seconds of your last turn in this race.
- It only says that you're in the shelter at 60% or more, and to hold the wheel when you're level
  with the ring or past it.
- While a companion in line gives you 60% shelter or more, the wheel to follow is the one who gives
  most, or the nearer along the road of two who are equal. Otherwise it's the nearest in line within
  8 m ahead.
- A companion's remark is gone three seconds after the lead changed, and none begins once opinions
  have settled. A reproach for shirking only comes from one who's over 10 seconds ahead of you.

These are only tested:

- The coach does call each turn, and points the right way. Before the last 310 m, it says to hold a
  wheel that you're too close to for shelter, unless it's sending you down the line. After that it
  speaks only of the wheel and the sprint. It's asked every 0.4 seconds, so its line can be that
  much out of date.
- The ring is behind the wheel to follow.

A happy companion who takes over after a turn of yours that was under 4 seconds says "Is that all?"
But they say nothing if, as the lead changed, you had a fifth or more of all that "Time in front"
counts, carried time included. It's proved that they don't ask it then. Otherwise, which remark is
made is only tested.

### The picture and the controls

It's proved that a remark's bubble is never placed over the rectangle that it's told the player is
in. These are only tested:

- That rectangle holds the whole rider, and the bubble is painted where it was placed. FINISH stays
  on its banner as the camera swings.
- The picture slides sideways when the screen's edge would cut your rider. On going back, the camera
  cuts straight to behind you.
- Once the camera has come to rest at the end, which takes a second or two, your rider is clear of
  the results on any screen that's over 520 pixels tall, at the browser's usual font size.
- On a touch screen that's held sideways, you can see your rider and reach every control, except
  under the notice in "Known limits". The panels and pads keep to the top and the sides, and the
  camera draws back if the race wouldn't fit between them. None of them covers your rider or its
  marker, nor the wheel to follow and the ring while you have any shelter. None covers another or
  runs off the screen, and the pads and buttons are at least 44 pixels each way. That's tested over
  whole races, from 568 × 280 to 2,560 pixels wide, at the usual font size.
- The view of the pack needs a width of 640 pixels.
- A key that's held acts once, except while it's steering or pedaling. The sound button, "Pause" and
  the pause's own buttons act once for each tap, as the finger lifts, whatever other fingers are
  holding. The fingers in those tests are emulated.

If a sideways touch screen is 520 pixels tall or less, a ride ignores the browser's font size, which
was only checked by hand. On an upright phone, or with no touch screen, it's neither proved nor
tested that the gauges and the coach's line stay clear of your rider.

## Known limits

- If the browser's storage is full or blocked, switching the sound brings up a notice that covers
  the pads while the race runs on. Its "Dismiss" button is hard to read.
- If a stage can't be saved, the whole tour is gone at the next reload. The standings warn of that,
  but the stage's results don't.
- A reload at stage 3's results loses the final standings before you've seen them.
- "Discard it and start" can't be undone, even if you give up the new tour at once.
- If the site's storage is cleared in mid-stage, the finish blames another tab and shows no
  placings.
- A browser has no lock on its storage, so two tabs that end a stage within a few milliseconds both
  show it as counted, though only one is kept.
- If you begin a stage with less carried time than the others, the coach can call your turn fair too
  soon for you to stay forgiven.
- On an upright phone, you may have to scroll the results to find "Ride the finish again". On a
  short one, such as 375 × 553, the gauges can cover the ring when you're last in line.
- The results can hide your rider on a screen that's 520 pixels tall or less, or if the browser is
  set to a larger font.
- In a high-contrast theme, the chart has no bars. If that theme is a light one, the wind's arrow
  and the race's bars are also hard to see.
- In a window that's about 900 pixels wide, with no touch screen, figures such as "25 s" break over
  two lines.
- P doesn't pause on some keyboard layouts, such as the Russian one. Escape and the button do.

## The code

- site/src/rules has the race, with no page in it. Start with shelter.stet, ledger.stet,
  fairness.stet and help.stet, and then race.stet and tick.stet. A tour is in tour.stet,
  standings.stet and keeping.stet, and going back is in tries.stet. Nothing in race_lemmas.stet or
  claims_only.stet is ever run.
- site/src/scene paints the race on a 2D canvas.
- The rest of site/src is the page. game.stet has its state, canvas.stet runs its frames, kept.stet
  saves the tour, and app.stet puts its views together. A button that's pressed in mid-ride is a
  `TapButton`.
- The page's tests share steps.tests and fitting.tests. The rules' tests share fixtures.tests,
  riding.tests and players.tests.

The page uses Stet's look, icons, dialog, shortcuts and data_table. Steering and pedaling don't go
through shortcuts, which reports a key's press and not its release. The keys are listed by hand for
the same reason, in place of its help sheet. The coach's line isn't a toast, since it's always there
and is replaced in place. Stet has no part for charts, so that's plain HTML and SVG. The question
before discarding a tour is an AlertDialog, since `dialog.confirm` has no way to mute a held key.
The tour isn't in a `storage.slot`, which can't remove an old copy when the storage is full.
