h1 {
  font-size: clamp(1.9rem, 5vw, 3.75rem);
  line-height: 0.95;
  text-transform: uppercase;
}

h1 em { color: var(--yellow) }

.lede { font-size: 1.05rem }

.lessons {
  display: grid;
  gap: 0.7rem;
  padding: 0;
  color: var(--faint);
  list-style: none;
}

.lessons li {
  display: grid;
  grid-template-columns: 1.5rem 1fr;
  gap: 0.7rem;
  margin: 0;
}

.lessons strong { color: #fff }

.lessons :global(svg) {
  width: 1.4rem;
  height: 1.4rem;
  color: var(--yellow);
}

.keys {
  display: flex;
  justify-content: space-between;
  gap: 1rem;
  padding-block: 0.9rem;
  border-block: 1px solid var(--track);
  color: var(--faint);
  text-align: center;
}

.keys div { display: grid; gap: 0.3rem }
.keys dt { display: flex; justify-content: center; gap: 0.2rem }
.keys dd { margin: 0; font-size: 0.85rem }

kbd {
  min-width: 1.9rem;
  padding: 0.2rem 0.5rem;
  border: 0;
  border-radius: 6px;
  background: #f3f5fa;
  box-shadow: 0 2px 0 #8792ad;
  color: var(--navy);
  font: inherit;
  font-weight: 700;
}

form { display: flex; flex-direction: row; align-items: center; gap: 0.5rem }
form button, form input { height: 2.75rem }
form button.primary { flex: 1; font-size: 1.05rem; scroll-margin-bottom: 4.5rem }
form button.icon { width: 2.75rem }
form label { display: flex; align-items: center; gap: 0.5rem; margin-left: 0.4rem; color: var(--faint) }
form input { width: 4.75rem; text-align: center }

.tours { display: flex; gap: 0.5rem; margin-top: -0.4rem }
.tours button { flex: 1; height: 2.75rem; font-weight: 700 }
.tours .continue { border-color: var(--yellow); color: var(--yellow) }

.paused, .question { background: var(--navy) }
.paused[open], .question[open] { display: grid; gap: 1rem }
.paused h2 { font-size: 2rem; text-transform: uppercase }
.question h2 { font-size: 1.5rem; text-transform: uppercase }

@media (min-width: 900px) {
  .menu { width: 29rem; gap: 1.1rem }
  h1 em { display: block }
}

/* If the title is left to wrap by itself, Chromium stops scrolling a line short of the buttons. */
@media (max-width: 370px) {
  h1 em { display: block }
}

/* A phone on its side has room for all the buttons on one line, and little height. */
@media (max-height: 520px) and (min-width: 720px) and (max-width: 899px) {
  .menu { grid-template-columns: minmax(0, 1fr) auto }
  .menu > :not(form, .tours) { grid-column: 1 / -1 }
  .tours { margin-top: 0 }
  .tours button { flex: auto }
}

@media (pointer: coarse) {
  .keys { display: none }
}
