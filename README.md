# Your Turn in Front

A bicycle race of about two and a half minutes. You ride in a breakaway of five along a winding
road, with the pack closing behind. Sitting behind someone saves your legs, and a crosswind blows
that shelter out to one side. The other four count every second that you spend at the front, and
ride you into the gutter if you shirk. The finish gives the placings, and a chart of who really did
the work.

It's a web page that's written in Stet, whose pages are experimental. It has only been tried in
Chromium.

    stet run --watch        # serves it at http://127.0.0.1:8080, with Node 22.15 or later
    stet prove              # proves the claims
    stet test               # runs the tests, some of them in Chromium
    stet release            # writes the site to site/dist

## How to ride

| Key | What it does |
|-|-|
| ← → or A D | Steer |
| ↑ or W | Pedal harder |
| ↓ or S | Ease off |
| Space | Sprint |
| P or Escape | Pause |
| M | Switch the sound |

A touch screen gets buttons. With nothing held, you keep pace with the wheel in front, or ride at the
group's pace when you lead. The blue patches on the road are the shelter, and the ring is the best of
it. Take six or seven seconds at the front, ease down the side, and tuck in again. Sprint from about
100 m. Each road has a number, which is in the address, so a link gives a friend the same road and
the same wind.

## The rules

**Shelter depends on position and the wind that each rider feels, under the same rules for everyone.**

- Proved: one function moves all five bikes on every tick, and it isn't told whose bike it has. The
  air round a bike is worked out from the riders' places and the wind that it feels. Its shelter is
  that of the best wake that it's in, and there's none from a rider who's level, behind, or 7 m or
  more ahead. In a wind that's felt from ahead, the sweet spot has full shelter. The lee side of a
  wheel is never worse than the windward side, and a wind from the left mirrors one from the right.
- Only tested: how the felt wind follows from the real wind and the rider's speed, how far it moves
  the wake, that the bike is then ridden in that air, what shelter saves in watts, and what happens
  when riders touch.

**Companions decide whether to help from recorded turns at the front.** Each compares their own time
in front with everyone else's, the other companions' included.

- Proved: a companion is happy with anyone who's at most 10 seconds behind them, is never fed up
  within 14, and is always fed up beyond 17. Whoever has led longer is thought of at least as well,
  and leading never lowers anyone's opinion of you. A leader who isn't fed up with anyone nearby
  chooses full pace, and a line that leaves room for four followers if the road is wide enough. Any
  other leader chooses a slower pace, and a line whose shelter runs off the lee edge after some
  number of followers, if there's enough crosswind to move it at all.
- Only tested: that this number ends at the shirker, and that the riders steer as they've chosen.
  Whole races on generated roads check that a shirker ends up in the gutter and a worker doesn't,
  and that a shirker who goes to the front is forgiven.

**Every tick of leading is credited to exactly one rider.**

- Proved: each tick adds one to the total of the rider who's furthest up the road, of those still
  racing, and nothing to anyone else's. The five totals add up to every tick until somebody wins.
  Nobody leads after that.
- Only tested: that a rider who draws level, to the centimeter, hasn't yet taken the lead.

**The results are those of the race.** A rider whom the pack reaches is out. If that's you, the
others ride on unseen, so the chart covers the whole race.

- Proved: a result never changes. The placings list each rider once, with the finishers first by
  time, and then those who were caught by how far they got. A dead heat shares a place. The chart's
  order, percentages and timeline match the recorded turns.
- Only tested: the timing and the catching themselves, that a race always ends, and everything that
  the page shows. Page tests read back the figures, the bars and some pixels of the canvas.

The proofs are about calls that return, so they don't rule out a panic. The sound is neither proved
nor tested, apart from its switch, and nobody has listened to it. The difficulty was tuned with
scripted players, and not with people.

## The code

- site/src/rules has the race, with no page in it. Start with shelter.stet, ledger.stet,
  fairness.stet and help.stet, and then race.stet.
- site/src/scene paints the race on a 2D canvas.
- The rest of site/src is the page: game.stet has its state, and app.stet puts its views together.

The page uses Stet's look, icons, dialog, shortcuts and data_table. Steering and pedaling don't go
through shortcuts, which reports a key's press and not its release. The keys are listed by hand for
the same reason, in place of its help sheet. The coach's line isn't a toast, since it's always there
and is replaced in place. Stet has no part for charts, so that's plain HTML and SVG.
