.pads {
  display: none;
  grid-area: pads;
  gap: 0.35rem;
  touch-action: none;
  -webkit-touch-callout: none;
}

/* hud.css makes them smaller on a screen that's held sideways. */
.pads .pad {
  display: flex;
  flex: 0 1 var(--pad-width, 5.5rem);
  flex-direction: column;
  gap: 0.15rem;
  min-width: 0;
  height: var(--pad-height, 4.25rem);
  padding: 0;
  border: 0;
  border-radius: 14px;
  background: var(--glass);
  color: #fff;
  font-size: 0.75rem;
  touch-action: none;
}

.pads .pad :global(svg) { width: 1.6rem; height: 1.6rem }
.pads .pad.right { margin-right: 0.6rem }
.pads .pad.ease { margin-left: auto }
.pads .pad.held { background: var(--yellow); color: var(--navy) }

@media (any-pointer: coarse) {
  .pads { display: flex }
}
