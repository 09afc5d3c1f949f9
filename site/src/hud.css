/* This sheet has four sections.
   1. The panels, as they are on every screen.
   2. Their two shapes: stacked across the screen, or in a column at each side.
   3. Their sizes on a roomy screen and a short one.
   4. The three layouts, each of which picks a shape. The last is a sideways touch screen's. */

/* ---- 1. The panels ---- */

.hud {
  --inset: 0.5rem;
  --side: clamp(10rem, 21vw, 17rem);
  position: absolute;
  inset: 0;
  container-type: inline-size;
  display: grid;
  gap: 0.4rem;
  padding: var(--inset);
  user-select: none;
  -webkit-user-select: none;
}

.plate {
  padding: 0.55rem 0.8rem;
  border-radius: 12px;
  background: var(--glass);
  color: var(--faint);
}

.plate strong { color: #fff }

.bar {
  display: block;
  height: 6px;
  overflow: hidden;
  border-radius: 3px;
  background: var(--track);
}

.bar > span { display: block; height: 100%; background: var(--rider) }

.rear {
  position: relative;
  grid-area: rear;
  align-self: start;
  overflow: hidden;
  border: 3px solid var(--navy);
  border-radius: 12px;
  background: var(--navy);
}

/* canvas.stet stops painting the pack at the same width. */
@media (width < 640px) {
  .rear { display: none }
}

.rear :global(canvas) { display: block; width: 100%; aspect-ratio: 16 / 9 }

.rear figcaption {
  position: absolute;
  inset: 0 auto auto 0;
  padding: 0.1rem 0.6rem 0.2rem 0.45rem;
  border-bottom-right-radius: 8px;
  background: var(--navy);
  color: #fff;
  font-size: 0.8rem;
  font-weight: 700;
}

.buttons { grid-area: buttons; display: flex; justify-content: end; gap: 0.4rem; touch-action: none }
.buttons button { width: 2.75rem; height: 2.75rem; border: 0; background: var(--glass); color: #fff }

.progress {
  grid-area: progress;
  display: grid;
  grid-template-columns: auto auto;
  justify-content: stretch;
  gap: 0.35rem;
  white-space: nowrap;
}

.progress strong { font-size: 1.25em }
.to-go { text-align: right }
.gap.close strong { color: var(--bad) }

/* The stage's name shares the route's line, since a phone on its side has no height to spare. */
.way { grid-column: 1 / -1; display: flex; align-items: center; gap: 0.8rem; height: 6px; margin-bottom: 0.2rem }
.way .stage { color: var(--yellow) }

.route {
  position: relative;
  flex: 1;
  height: 6px;
  border-radius: 3px;
  background: var(--track);
}

.route .pack { position: absolute; inset: 0 auto 0 0; border-radius: 3px; background: var(--bad) }

.route .you {
  position: absolute;
  top: -3px;
  width: 12px;
  height: 12px;
  margin-left: -6px;
  border-radius: 50%;
  background: var(--yellow);
}

.coach {
  grid-area: coach;
  align-self: start;
  justify-self: center;
  padding-block: 0.4rem;
  color: #fff;
  font-size: 0.85rem;
  font-weight: 600;
  text-align: center;
  transition: background-color 0.2s, color 0.2s;
}

.coach.prompt { background: #fff; color: var(--navy) }
.coach.alarm { background: #c22f24 }

.turns { grid-area: turns; padding: 0.3rem; font-size: 0.75rem }
.turns h3 { display: none; font-style: normal }
.carried { padding-inline: 0.4rem; font-size: 0.75rem; line-height: 1.3 }
.turns ul { display: grid; padding: 0; list-style: none }

.turns li {
  display: grid;
  align-content: start;
  align-items: center;
  margin: 0;
  padding: 0.2rem 0.4rem 0;
  border-radius: 8px;
}

.turns li.leading { background: var(--track) }
.turns .name { grid-area: name; color: var(--rider); font-weight: 700 }
.turns .seconds { grid-area: seconds; color: #fff }
.turns .bar { grid-area: bar; margin-bottom: 0.1rem }

.mood { grid-area: mood; display: flex; align-items: center; gap: 0.3rem; color: var(--good) }
.mood.wary { color: var(--caution) }
.mood.fed_up { color: var(--bad); font-weight: 700 }

/* A phone shows only the face, and keeps the word for screen readers. */
.turns .mood > span { width: 0; overflow: hidden; white-space: nowrap }

/* Its room is kept while it's empty, so that nothing moves when it comes and goes. */
.grudge {
  grid-area: grudge;
  contain: size;
  height: 1.2em;
  color: var(--bad);
  font-size: min(0.75rem, 3.3vw);
  line-height: 1.1;
}

.gauges {
  grid-area: gauges;
  display: grid;
  align-items: center;
  gap: 0.2rem 0.9rem;
}

.gauge { display: grid; grid-template-columns: 1fr auto; gap: 0.15rem }
.gauge .bar { grid-column: 1 / -1; height: 10px; border-radius: 5px }
.gauge.Shelter { --rider: #82f0ff }
.gauge.Legs { --rider: var(--yellow) }
.gauge.low { --rider: var(--bad) }

.speed { display: none; justify-content: space-between }

.dial { width: 2.25rem; text-align: center }
.dial figcaption { display: none; font-size: inherit; color: inherit }
.dial svg { width: 100%; fill: none; stroke: var(--track); stroke-width: 2 }
.dial .arrow { stroke: #fff; stroke-width: 4; stroke-linecap: round; stroke-linejoin: round }

/* Only the sideways layout has a clearing. */
.clearing { display: none }

/* ---- 2. Their shapes. A layout picks one by its `container-name`, and any width will do. ---- */

@container stacked (min-width: 0) {
  .progress { font-size: 0.75rem }
  .turns ul { grid-template-columns: repeat(5, 1fr) }
  .turns li { grid-template: "name name" "seconds mood" "bar bar" "grudge grudge" / 1fr auto }
  .grudge { margin-inline: -0.4rem; text-align: center }
  .gauges { grid-template-columns: auto 1fr 1fr }

  /* "Fed up with Chiara" takes two lines. */
  @media (width < 560px) {
    .grudge { height: 2.3em }
  }
}

@container at-the-sides (min-width: 0) {
  .progress { justify-self: center; width: min(100%, 30rem); font-size: 0.85rem }
  .turns { align-self: start }
  .turns ul { grid-template-columns: 1fr }
  .turns li { grid-template: "name seconds mood" "bar bar mood" "grudge grudge grudge" / 1fr auto 1.4rem; column-gap: 0.6rem }
  .turns li:first-child { padding-bottom: 0.6rem }
  .grudge { text-align: left }
  .gauges { grid-template-columns: auto 1fr; font-size: 0.85rem }
  .dial { grid-row: span 2 }
}

/* ---- 3. Their sizes ---- */

/* A roomy screen has larger words, and some that the others leave out. No phone is this large. */
@media (min-width: 900px) and (min-height: 521px) {
  .hud { --inset: 1rem; gap: 0.6rem }
  .progress, .gauges, .turns { font-size: 0.95rem }
  .coach { padding-inline: 1.1rem; font-size: 1.1rem }
  .turns { padding: 0.5rem }
  .turns h3 { display: block; padding: 0.3rem 0.4rem }
  .carried { margin-block: -0.3rem 0.3rem; font-size: 0.85rem }
  .turns li { grid-template-columns: 1fr auto 4.7rem; padding-top: 0.3rem }
  .mood, .grudge { font-size: 0.85rem }
  .turns .mood > span { width: auto }
  .gauges { gap: 0.5rem 1rem; padding: 0.9rem 1rem }
  .dial { grid-row: span 3; width: 4rem }
  .dial figcaption { display: block }
  .speed { display: flex }
}

/* A short screen has its lines closer together. */
@media (max-height: 520px) {
  .turns li { line-height: 1.15 }
  .carried { line-height: 1 }

  /* From stage 2, "Carried time + this stage" adds a line. The shortest screens have no height to
     spare for it, so it comes out of the gaps between the panels. */
  @media (max-height: 340px) {
    .hud:has(.carried) { row-gap: 0.15rem }
  }
}

/* ---- 4. The layouts. Each has a whole grid of its own, and the last that matches is used. ---- */

/* A narrow screen has the panels above and below the race. */
.hud {
  container-name: stacked;
  grid-template:
    "progress buttons" auto
    "turns turns" auto
    "coach coach" auto
    ". ." 1fr
    "gauges gauges" auto
    "pads pads" auto / minmax(0, 1fr) auto;
}

/* A wider one has them in its corners. */
@media (min-width: 640px) {
  .hud {
    container-name: at-the-sides;
    grid-template:
      "rear progress buttons" auto
      "rear coach turns" auto
      "rear . turns" 1fr
      "gauges . ." auto
      "pads pads pads" auto / var(--side) minmax(0, 1fr) var(--side);
  }
}

/* A touch screen that's held sideways has a column of panels on each side, two lines on top, and a
   clearing between them. canvas.stet measures that, and the camera fits the race into its width. */
@media (min-width: 560px) and (orientation: landscape) and (any-pointer: coarse) {
  .hud {
    /* The camera has no use for more than 96% of the height, so the pads can have the rest. */
    --clearing: min(96dvh, 100vw - 2 * (var(--inset) + var(--side)));
    --pad-width: min(5.5rem, (50vw - var(--clearing) / 2 - var(--inset) - 0.7rem) / 3);
    container-name: at-the-sides;
    grid-template:
      "rear progress buttons" auto
      "rear coach turns" auto
      "rear clearing turns" minmax(0, 1fr)
      "gauges clearing turns" auto
      "pads pads pads" auto / var(--side) minmax(0, 1fr) var(--side);
  }

  .clearing { display: block; grid-area: clearing; justify-self: center; width: var(--clearing) }

  /* A tablet's columns have to be wide enough for a roomy screen's words. */
  @media (min-width: 900px) and (min-height: 521px) {
    .hud { --side: clamp(14rem, 21vw, 17rem) }
  }

  /* A phone has no room for larger panels, whatever font size the browser is set to. */
  @media (max-height: 520px) {
    :root:has(.hud) { font-size: 16px }
  }

  /* A small phone has everything smaller. */
  @media (max-width: 639px), (max-height: 380px) {
    .hud {
      --inset: 0.25rem;
      --side: clamp(9.5rem, 21vw, 11rem);
      --pad-height: clamp(3rem, 100dvh - 15.5rem, 4.25rem);
      gap: 0.25rem;
    }

    .progress, .coach, .gauges { padding: 0.3rem 0.6rem; font-size: 0.75rem; line-height: 1.25 }
    .progress { align-content: space-around }
    .gauges { column-gap: 0.6rem }
    .turns { padding: 0.2rem }
    .turns li { padding-top: clamp(0.1rem, (100dvh - 17rem) / 10, 0.3rem) }
    .turns li:first-child { padding-bottom: 0.2rem }
    .turns .bar { height: 4px; margin-bottom: 0 }
    .carried { padding-inline: 0.2rem; font-size: 0.7rem; line-height: 1.1 }
    .grudge { height: 1.1em; font-size: 0.7rem }
  }
}
