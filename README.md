# Your Turn in Front

A bicycle race of about two and a half minutes. You ride in a breakaway of five along a winding
road, with the pack closing behind. Sitting behind someone saves your legs, and a crosswind blows
that shelter out to one side. The other four count every second that you spend at the front, and
ride you into the gutter if you shirk. The finish gives the placings, and a chart of who really did
the work. You can ride a single race, or a tour of three, in which the others remember.

It's a web page that's written in Stet, whose pages are experimental. It has only been tried in
Chromium.

    stet run --watch        # serves it at http://127.0.0.1:8080, with Node 22.15 or later
    stet prove              # proves the claims
    stet test               # runs the tests, some of them in Chromium
    stet release            # writes the site to site/dist

## How to ride

| Key | What it does |
|-|-|
| ← → or A D | Steer |
| ↑ or W | Pedal harder |
| ↓ or S | Ease off |
| Space | Sprint |
| P or Escape | Pause, or ride on. On some keyboard layouts, only Escape does |
| M | Switch the sound, even in a pause |

A touch screen gets buttons. With nothing held, you keep pace with the nearest wheel in front, or
ride at the group's pace when you lead. The blue patches on the road are the shelter, and the ring is
the best of it. Take six or seven seconds at the front, ease down the side, and tuck in again. Sprint
from about 100 m. Each road has a number, which is in the address, so a link gives a friend the same
road and the same wind.

On a touch screen that's held sideways, the panels and pads keep to the top and the sides, and the
camera draws back if the race wouldn't fit between them. The view of the pack needs a width of 640
pixels. If that screen is 520 pixels tall or less, the browser's font size is ignored during a ride.

The sound button, "Pause" and the pause's own buttons act once for each tap, as the finger lifts,
whatever other fingers are holding.

A key that's held acts once, except while it's steering or pedaling. In the last 310 m the coach
stops calling turns, and speaks only of the wheel and the sprint. Before that, it says to ease down
the line only while you lead, or have led in the last 10 seconds of this race. At other times, if
you're too close to your wheel to be sheltered, it says to hold that wheel.

A happy companion who takes over after a turn of yours that was under 4 seconds says "Is that all?",
unless you had a fifth or more of all the time in front. Then they say nothing.

## Riding the finish again

"Ride the finish again" goes back to the first moment at which you were still racing with 400 m or
less to go. It's in the pause from that moment on, and on the results of a single race in which you
got that far. Everything is as it was then, and the usual countdown runs first, with no key held. You
can go back as often as you like, and always to that same moment.

The results are those of the race up to that moment, followed by your latest try, and say which that
was, as in "Try 2 at the finish". A try that you left from the pause counts toward the number.
Starting a race from its beginning, going to the menu or reloading forgets the moment and the number.

## A tour

"Start a tour" is three stages, on the chosen road and the next two numbers. Road 1 follows 99999.
All five start each stage with full legs. Everyone carries the ticks that swayed opinions in earlier
stages, which leaves out the sprints, and whoever carries least starts in front. Equals line up as in
a single race: Anouk, Chiara, you, Dawit, Bram. From stage 2, "Time in front" includes what's
carried. A stage's chart and verdict cover that stage alone, and the last standings chart all three.

Finishers get 10, 6, 4, 2 or 1 points, and a caught rider gets none. The standings go by points, then
by the place in the latest stage, and so on back. A caught rider's place is the one that the stage's
results gave them. Riders who are still level share a place, and a shared first wins the tour.

A stage counts when its results appear. Until then, "Start again", "Give up" or a reload throws away
that attempt alone. The browser keeps one unfinished tour, once its first stage has counted, and the
menu offers to continue it. Starting another asks first, and discards it at once. So that no stage
can count twice:

- Of two new tours in two tabs, the first to finish a stage is kept, and the other's ride doesn't
  count.
- A stage that another tab has counted can't be started, started again, or ridden from 400 m again.
- A stage's finish can be ridden again from the pause, but not from its results, since it has counted
  by then. The try that reaches the results is the one that counts.
- A ride doesn't count if its kept tour was erased or damaged in the meantime.
- If the browser won't save a stage, the tour goes on until the page closes, and any older copy of it
  is removed, since that would offer the same stage again.

## Known limits

REVIEWS.md says how to see each of these.

- If the browser won't save, switching the sound brings up a notice that covers the pads while the
  race runs on. Its "Dismiss" button is hard to read.
- A stage that can't be saved takes the earlier ones with it at the next reload. The standings warn
  of that, but the stage's results don't.
- A reload at stage 3's results loses the final standings.
- "Discard it and start" can't be undone, even if you give up the new tour at once.
- A tour that's erased in mid-stage is blamed on another tab, and that stage shows no placings.
- Two tabs that end a stage at the same moment both show it as counted, though only one is kept.
- If you carry a debt into a stage, the coach can call your turn fair too soon for you to stay
  forgiven.
- On an upright phone, you may have to scroll the results to find "Ride the finish again". On a short
  one, the gauges can cover the ring when you're last in line.
- With a larger font set in the browser, the results can hide your rider.
- In a high-contrast theme, the chart has no bars. In a light one, the wind's arrow and the race's
  bars are also hard to see.
- In a window that's about 900 pixels wide, with no touch screen, some figures break over two lines.
- P doesn't pause on a Russian keyboard layout. Escape and the button do.

## The rules

A race moves in *ticks*, 50 to a second. A rider is *in line* when the others can follow them: still
racing, not dropping back, and not hanging on with empty legs. A player who eases off, pulls out or
lets a gap open isn't in line.

The proofs are about the rules, and stop at the page. What the page shows, and that it gives the rules
the right keys, ticks and saved tour, is only tested.

**Shelter depends on position and the wind that each rider feels, under the same rules for everyone.**
A rider who has finished is no longer in the way of anyone who's racing, but still gives shelter.

- Proved: a rider feels the wind at their own place and moment, plus their own speed. A wake points
  straight down that felt wind, so a crosswind moves it to the lee side. The sweet spot is on that
  line, 2.1 m behind the wheel, and has full shelter if the wind is felt from ahead. There's none
  86 cm or more to the side of the line, or from a rider who's level, behind, or 7 m or more ahead.
  A rider has the best wake that they're in. The lee side of a wheel is never worse than the
  windward side, and a wind from the left mirrors one from the right.
- Proved: one function moves all five bikes on every tick, and it isn't told whose bike it has. Each
  is ridden in its own air, which is the same air that the race gives the page to show. All five
  start at the same speed, with full legs.
- Proved: each percent of shelter takes 0.52% off the air's drag, for a drag of up to 1,000 newtons.
  A rider who holds their speed, and has the legs for it, pays in watts for just that drag and the
  tires. Touching another bike never pushes one off the road.
- Proved: a rider who has finished never bumps or blocks one who's still racing. Their wake shelters
  as anyone's does.
- Only tested: how the breeze gusts and meets the road, how evenly a wake fades, the drag in the
  open, what it costs to change speed, and how legs tire. Whole races are compared with a plain model
  of the felt wind and the shelter.
- Only tested: that touching another bike never speeds one up, who gives way when riders touch, and
  that no companion steers round a rider who has finished.

**Companions decide whether to help from recorded turns at the front.** Each compares their own time
in front with everyone else's, the other companions' included. In a tour, that's the carried time
plus this stage's. Opinions settle when the turns stop, until any next stage: a tick sways them only
if its leader began it with 310 m or more to go. So nobody is blamed for another's sprint, and amends
come too late after that. A companion who's still taking a turn then goes by the full totals in
deciding when to swing off.

A companion's *shirkers* are the riders whom they're fed up with, and who are still racing within
16 m. A worker who's behind a shirker is squeezed too. A face only shows what that companion thinks of
you, so while they have another companion as a shirker, their row also says so, as in "Fed up with
Bram". Of several, it names the first in the panel's order.

A rider who's dropping back waits for a companion within 8 m, but not for a player who leaves a gap
of 1.8 m or more. A player who loses the wheel can so miss a turn, and is judged by the record.

- Proved: nothing that happens once the leader is inside the last 310 m changes what any companion
  thinks of anyone. Every tick before that counts toward opinions, and the times below are of those
  ticks and the carried ones alone. What's carried never changes during a stage.
- Proved: a companion is happy with anyone whose time in front is at most 10 seconds short of their
  own. They're never fed up over 14 seconds or less, and always are over more than 17. Whoever has
  led longer is thought of at least as well, and leading never lowers anyone's opinion of you. Who
  counts as a shirker, and which one is named, are as given above.
- Proved: a companion who's taking a turn, and has no shirker, chooses full effort and leaves room
  for four followers if the road is wide enough. One who has a shirker chooses less effort, and leaves
  room for three at most: the workers in line who are following, back to 1.2 m behind the first
  shirker. If a crosswind moves the shelter at all, the next sweet spot is off the road. It may be
  only just off, so in a light crosswind a shirker can still be well sheltered.
- Proved: a companion won't follow their shirker, unless that rider has nobody in line within 8 m
  ahead. A follower asks for more speed when a shirker is alongside.
- Proved: these choices are the controls that move the companion's own bike. A leader steers for the
  chosen line. A follower steers for the sweet spot, even with a shirker alongside. The steering isn't
  proved while someone else is less than 3.5 m ahead.
- Only tested: the speed that an effort gives, that the bike gets to where it's steered, going round
  others, how long a turn lasts and that carried time counts toward it, dropping back, the sprint,
  and when the player or a spent rider counts as being in line. Whole races on generated roads check
  that a shirker is in the gutter at least twice as much as a worker, that a shirker who goes to the
  front is forgiven, and that five who share the work each lead for under 36 seconds before the sprint.

**Every tick of leading is credited to exactly one rider.** That includes the sprint, which shows in
"Time in front", the chart and the verdict like any other turn. Only the rider who's furthest up the
road is credited, so leading a chase earns nothing. A tick belongs to one stage, and carrying it
never credits it again. Going back to 400 m throws away the ticks since then, with their credit.

- Proved: each tick adds one to the total of the rider who's furthest up the road, of those still
  racing, and nothing to anyone else's. A rider who draws level, to the centimeter, hasn't yet taken
  the lead. Earlier turns stay as they were. The five totals add up to every tick until somebody
  wins. Nobody leads after that.
- Proved: a stage begins with nobody credited, whatever they carry. Counting it adds just its own
  ticks to each rider's total for the tour.
- Only tested: that the page runs 50 ticks a second, and none while it's paused.

**Each stage of a tour counts exactly once. The standings and the carried time come from the counted
stages, and from nothing else.**

- Proved: a ride counts exactly when it set out from the tour that's kept, or is a first stage and
  none is kept. It adds one stage, with the race's places, and leaves the earlier ones as they were.
  While that longer tour is kept, the stage can't count again. A ride that doesn't count saves
  nothing, and only a tour with one or two counted stages can be read back.
- Proved: each rider carries all the ticks of theirs that swayed opinions in the counted stages, and
  no others. The next stage is on the next road, with that time carried and full legs, and lines up
  from the least carried to the most. The standings give the opinions that it will begin with.
- Proved: the points, the totals, the order and the shared places are as "A tour" gives them. The
  heading is "You win the tour!" exactly when all three stages have counted and nobody is ahead.
- Checked on every call: that the race to be counted is over, and had the right road and carried time.
- Only tested: that the page looks at what's kept before it counts a stage, and saves the right tour
  afterward. Counting just once across tabs and reloads depends on both.
- Only tested: a storage that's full or damaged, asking before a tour is discarded, and that a single
  race leaves it alone. On tours from roads 1 to 100, a scripted player who takes fair turns begins
  every stage with four happy faces.
- A browser has no lock on its storage, so two tabs that end a stage within a few milliseconds could
  both say that it counted. Only one of those rides would be kept.

**The results are those of the race.** A rider whom the pack reaches is out. If that's you, the
others ride on unseen, so the chart covers the whole race, and so does the sentence on who did the
most. Your own share is judged as it stood when you were caught, as in "Until then, you did your
share." The pack keeps one effort throughout. It starts 8 to 10 seconds behind, and closes to about 4
before the sprint on five who share the work.

- Proved: a rider finishes on the tick when they reach 1,600 m, and is otherwise caught on the tick
  when the pack draws level, and never sooner. Their time is when they crossed the line within that
  tick, to the millisecond, at any speed up to 180 km/h in a race of up to 1,000 seconds. A result
  never changes, even while the others ride on unseen.
- Proved: the placings list each rider once, with the finishers first by time, and then those who
  were caught by how many whole meters they got. A dead heat shares a place. The chart's order,
  percentages and timeline match the recorded turns. The headline is "You win!" exactly when the
  player finished and nobody was faster.
- Proved: the share that a rider is judged by is their percentage of this race's time in front, up to
  and including the tick on which they're caught. Nothing that's ridden after that changes it.
- Proved: every tick takes every bike at least 7.9 cm further, so none can stall.
- Only tested: the pack's pace, that a race always ends, how times and gaps are written, and that the
  verdict's words go by that share. Page tests read back the figures, the bars, the address and some
  pixels of the canvas, and compare held keys with tapped ones.

**After going back, the same keys give the same finish, however many times you've gone back. A race
in which you never go back isn't affected.**

- Proved: the moment that's kept is the first at which the player is racing with 400 m or less to go,
  and no later one takes its place. Keeping it doesn't change the race. Every try begins exactly as
  that moment was, whatever was ridden in between, and adds one to the number.
- Only tested: that the page checks for that moment on every tick, where it offers the button, the
  countdown, when it forgets, and going back in a tour. On generated roads, a third try is compared
  with a race that's ridden straight through with the same keys.
- "The same keys" means on the same ticks. The page reads the keys once a frame, so a press that's
  one frame later can give a different finish.

**What the player is told fits the race.**

- Proved: the coach calls the sprint in just the last 100 m, and says nothing of turns in the last
  310 m or once somebody has won. It only says to swing off to a leader who has a companion racing
  within 8 m, and only calls the player's turn when they lead or nobody in line is ahead. A
  companion's remark is gone three seconds after the lead changed. Once opinions have settled, no
  remark begins, and the coach asks for no amends.
- Proved: the coach only says to ease down the line to a player who leads, or whose last turn in this
  race ended at most 10 seconds ago. It only calls a turn fair once it has lasted 6 seconds, and only
  says that they've sat in for too long when they're over 14 seconds short of somebody. It only says
  that they're in the shelter at 60% or more, and to hold the wheel when they're level with the ring
  or past it.
- Proved: nobody says "Is that all?" if, as the lead changed, the player had a fifth or more of all
  that "Time in front" counts, carried time included. The other reproaches only come from a companion
  who's over 10 seconds ahead of the player.
- Proved: while a companion who's in line gives the player 60% shelter or more, the wheel to follow
  is the one who gives most, or of two who are equal, the nearer along the road. Otherwise it's the
  nearest in line within 8 m ahead.
- Only tested: that the coach does call each turn, says to hold the wheel and points the right way,
  that the ring is behind the wheel to follow, and otherwise which remark is made. The page asks the
  coach every 0.4 seconds, so its line can be that much out of date, but the order to ease down the
  line never outlasts its 10 seconds.

**Neither a bubble nor the screen's edge hides the player, and nor do the results where there's room.**

- Proved: a remark's bubble is never placed over the rectangle that it's told the player is in.
- Only tested: that this rectangle holds the whole rider, and that the bubble is painted where it was
  placed. FINISH stays on its banner as the camera swings. Once the camera has come to rest at the
  end, which takes a second or two, the player's rider is clear of the results on any screen that's
  over 520 pixels tall, at the browser's usual font size. On a shorter one, or with a larger font, the
  results may cover the picture. The picture slides sideways when the screen's edge would cut the
  player's rider, which is tested over whole races. On going back, the camera cuts straight to behind
  the player.
- Neither proved nor tested: that the gauges and the coach's line stay clear of the player on an
  upright phone, or in a window with no touch screen.

**While racing on a phone held sideways, the player can see their rider and reach every control.**

- Only tested, on touch screens from 568 × 280 to 2,560 pixels wide, at the usual font size, and over
  whole races: no panel or pad covers the player's rider or its marker, nor the wheel to follow and
  the ring while the player has any shelter. None covers another or runs off the screen, and the pads
  and buttons are at least 44 pixels each way. That leaves out the notice that a setting couldn't be
  saved, which is under "Known limits".
- Only tested, with emulated fingers: that a tap on a button does what one click does, whatever else
  is held.

The proofs don't rule out a panic. Nor do they rule out a speed or a place that isn't a number, which
only whole races test for. Those about distance cover 100 km of road. The sound is neither proved nor
tested, apart from its switch, and nobody has listened to it. The difficulty was tuned with scripted
players, and not with people.

## The code

- site/src/rules has the race, with no page in it. Start with shelter.stet, ledger.stet,
  fairness.stet and help.stet, and then race.stet. A tour is in tour.stet, standings.stet and
  keeping.stet, and going back to 400 m is in tries.stet.
- site/src/scene paints the race on a 2D canvas.
- The rest of site/src is the page: game.stet has its state, kept.stet saves the tour, and app.stet
  puts its views together. A button that's pressed in mid-ride is a `TapButton`, from tap.stet.

The page uses Stet's look, icons, dialog, shortcuts and data_table. Steering and pedaling don't go
through shortcuts, which reports a key's press and not its release. The keys are listed by hand for
the same reason, in place of its help sheet. The coach's line isn't a toast, since it's always there
and is replaced in place. Stet has no part for charts, so that's plain HTML and SVG. The question
before discarding a tour is an AlertDialog, since `dialog.confirm` has no way to mute a held key.
The tour isn't in a `storage.slot`, which can't remove an old copy when the storage is full.
