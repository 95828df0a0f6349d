p { margin: 0; text-shadow: 0 2px 6px #000a }
.welcome { position: absolute; top: 7cqw; left: 4cqw; font: italic 700 5cqw / 1.1 var(--font-heading); pointer-events: none }
.welcome p { line-height: inherit }

/* It stops short of the stance's longest words. */
#prompt { position: absolute; left: 16cqw; right: calc(2cqw + 13.5em); bottom: 0.5cqw; display: flex; align-items: center; gap: 1.5cqw; font-size: max(0.7rem, 1.7cqw); pointer-events: none }
#prompt p { line-height: 1.25 }
button { flex: none; pointer-events: auto }

@media (max-width: 40rem) and ((orientation: portrait) or (height > 32rem)) {
  .welcome { top: 9cqw; font-size: 6.4cqw }
  #prompt { position: static; gap: 10px; height: 3.25rem; padding: 0 8px; background: var(--panel); font-size: 0.8rem }
}

@media (orientation: landscape) and (max-height: 32rem) {
  #prompt { left: 1cqw }
}
