.finish { max-height: 80%; animation: arrive 0.5s 0.6s backwards }

@keyframes arrive {
  from { opacity: 0; translate: 0 1.5rem; pointer-events: none }
  to { pointer-events: none }
}

@media (prefers-reduced-motion: reduce) {
  @keyframes arrive {
    from { opacity: 0; pointer-events: none }
  }
}

header { display: grid; gap: 0.15rem }
h2 { color: var(--yellow); font-size: clamp(1.7rem, 4vw, 2.6rem); line-height: 1.1; text-transform: uppercase }
h3 { font-size: 1.05rem }
.try { color: var(--yellow) }
.verdict { font-size: 1rem }
.unsaved { color: var(--caution) }
.name { color: var(--rider); font-weight: 700 }

.placings {
  --border: var(--track);
  --muted-foreground: var(--faint);
  min-height: max-content;
}

.placings :global(th),
.placings :global(td) { height: 2rem; padding-block: 0 }
.placings :global(th) { background: var(--navy) }
.placings :global(tr) { --row-background: var(--navy) }
.placings :global(tr:has(.you)) { --row-background: #2c2f30 }

/* These come at once, but still ignore the second half of a double click. */
.standings { animation-delay: 0s }

/* Seven columns fit a phone if their headings wrap. */
.points :global(th),
.points :global(td) { padding-inline: min(0.5rem, 0.8vw); font-size: min(1em, 3.8vw) }
.points :global(th) { padding-bottom: 0.3rem; font-size: min(0.75rem, 3.2vw); line-height: 1.15; vertical-align: bottom; white-space: normal }
.points :global(:is(th, td):last-child) { padding-inline: min(1rem, 2.5vw) 0 }

.work { display: grid; gap: 0.5rem }
figcaption { display: flex; flex-wrap: wrap; align-items: baseline; justify-content: space-between; color: inherit }
.scope { width: 100%; color: var(--faint); font-size: 0.8rem }
.legend { padding-left: 0.5rem; border-left: 2px solid #fff; color: var(--faint); font-size: 0.8rem; line-height: 1.1 }

ol { margin: 0; padding: 0; list-style: none }
li { display: grid; grid-template-columns: 3.6rem 1fr 3.7rem 2.6rem; align-items: center; margin: 0 }
.lane { position: relative; height: 1.65rem }
.led { position: absolute; inset: 0.25rem auto 0.25rem 0; border-radius: 0 4px 4px 0; background: var(--rider) }
.equal { position: absolute; inset-block: 0; width: 2px; margin-left: -1px; background: #fff }
.seconds, .percent { text-align: right }
.percent { color: var(--faint) }

.timeline { width: 100%; height: 1.7rem; margin-top: 0.3rem }
.axis { display: flex; justify-content: space-between; margin-top: -0.3rem; color: var(--faint); font-size: 0.8rem }

footer button { height: 2.6rem }
footer .primary { flex: 1 }

/* This makes room on an upright phone for a second line of buttons, and a second of the verdict. */
@media (max-width: 899px) {
  .finish:has(.go-back) { gap: 0.55rem; padding-block: 0.9rem }
  .finish:has(.go-back) .placings :global(:is(th, td)) { height: 1.75rem }
}

@media (min-width: 900px) {
  .finish { inset-inline: auto 3vw; width: 33rem; max-height: calc(100% - 1.5rem); padding-block: 1.4rem }
}

@media (max-height: 520px) {
  .finish { max-height: 96% }
}
