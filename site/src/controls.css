.pads { display: grid; grid-template-columns: repeat(4, 1fr); gap: 8px; flex: 1 1 20rem }

.pad {
  display: flex;
  align-items: center;
  justify-content: center;
  gap: 0 8px;
  min-height: 48px;
  border-radius: 9px;
  background: linear-gradient(#e9bd7c, #cf9650);
  box-shadow: 0 4px 0 #7b4a25;
  color: #33200f;
  touch-action: none;
  user-select: none;
  -webkit-user-select: none;
}

.pad b { font-size: 1.3rem }
.pad.lit { translate: 0 3px; background: #ffe3ac; box-shadow: 0 1px 0 #7b4a25 }

.options { display: flex; flex-wrap: wrap; align-items: center; gap: 8px 16px }
label { display: flex; align-items: center; gap: 6px; white-space: nowrap }
input { margin-block: 0; align-self: center }
.tempo input { width: 6rem }
.tempo span { width: 4em; color: var(--faint); font-variant-numeric: tabular-nums }

/* It's as wide as its longer label, so that the pads don't move when it's pressed. */
.record { width: 8.5rem; min-height: 2rem; padding-inline: 0; white-space: nowrap }
.record :global(svg) { color: #e5584b }

/* On a wide screen the options stay beside the pads, in two lines if they have to. */
@media (min-width: 65rem) {
  .options { flex: 99 1 20rem; max-width: max-content; row-gap: 2px }
}

/* In a short window the pads shrink, so that the options fit beside them. */
@media (min-width: 65rem) and (max-height: 56rem) {
  .pads { flex-basis: 11rem; gap: 4px }
  .pad { flex-direction: column; font-size: 0.7rem; line-height: 1.15 }
  .options { column-gap: 10px }
  .tempo input { width: 4rem }
}

@media (pointer: coarse) {
  .pad { flex-direction: column; min-height: 72px }
}

/* Beside the stage, the pads are two by two if there's room, and otherwise in a column. */
@media (orientation: landscape) and (max-height: 32rem) {
  .pads { grid-area: 1 / 1; grid-template-columns: repeat(auto-fit, minmax(min(5rem, 100%), 1fr)); gap: 8px; padding-bottom: 4px }
  .pad { flex-direction: column; min-height: 44px; font-size: 0.85rem; line-height: 1.2 }
  .options { grid-column: 1 / -1; column-gap: 10px; font-size: 0.9rem }
  .options label { font-size: inherit }
  .tempo input { width: 4.5rem }
}
