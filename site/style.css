@import "stet/look";

@palette { color: #ffd21f; gray: cool }

:root {
  --radius: 10px;
  --navy: #111a30;
  --glass: rgb(17 26 48 / 0.88);
  --yellow: #ffd21f;
  --faint: #b4bfd6;
  --track: rgb(255 255 255 / 0.14);
  --good: #6fe3c1;
  --caution: #ffb454;
  --bad: #ff8577;
}

main {
  position: fixed;
  inset: 0;
  overflow: hidden;
  outline: none;
  background: var(--navy);
  color: #fff;
  font-variant-numeric: tabular-nums;
}

#race {
  position: absolute;
  inset: 0;
  width: 100%;
  height: 100%;
}

h1,
h2,
.countdown {
  pointer-events: none;
  font-style: italic;
  font-weight: 900;
  letter-spacing: -0.02em;
}

button:not(.primary, .ghost),
input {
  background: #27324d;
}

button:not(.primary):hover { background: #364363 }

button.primary {
  background: var(--yellow);
  color: var(--navy);
  font-weight: 700;
}

/* It has a line to itself, under the other buttons. */
button.go-back { width: 100% }

.kicker {
  color: var(--faint);
  font-size: 0.75rem;
  font-weight: 700;
  letter-spacing: 0.1em;
  text-transform: uppercase;
}

main :where(h1, h2, h3, p, ul, dl, dd, figure, form) { margin: 0 }

/* A panel is a sheet along the bottom of a narrow screen, and a card at the side of a wide one. */
.panel {
  position: absolute;
  inset: auto 0 0;
  display: grid;
  grid-template-columns: minmax(0, 1fr);
  gap: 0.9rem;
  max-height: 74%;
  padding: 1.25rem;
  overflow-y: auto;
  border-radius: 18px 18px 0 0;
  outline: none;
  background: var(--navy);
  box-shadow: 0 20px 60px rgb(10 20 40 / 0.35);
}

@media (min-width: 900px) {
  .panel {
    inset: 0 auto 0 3vw;
    height: fit-content;
    max-height: calc(100% - 1.5rem);
    margin-block: auto;
    padding: 1.75rem 2rem;
    border-radius: 18px;
  }
}

@media (max-height: 520px) {
  .panel { max-height: 96% }
}

.countdown {
  pointer-events: none;
  position: absolute;
  inset: 20% 0 auto;
  font-size: 8rem;
  line-height: 1;
  text-align: center;
  text-shadow: 0 6px 0 var(--navy);
}
