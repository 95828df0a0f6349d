p { margin: 0; text-shadow: 0 2px 6px #000a }
.welcome { position: absolute; top: 7cqw; left: 4cqw; font: italic 700 5cqw / 1.1 var(--font-heading); pointer-events: none }
.welcome p { line-height: inherit }

/* It stops short of the stance's longest words. */
#prompt { position: absolute; left: 16cqw; right: calc(2cqw + 13.5em); bottom: 0.5cqw; display: flex; align-items: center; gap: 1.5cqw; font-size: max(0.7rem, 1.7cqw); pointer-events: none }
#prompt p { flex: 1; min-width: 0; line-height: 1.25 }

/* A long name is cut short, since a second line could reach his feet. */
bdi { display: inline-block; max-width: max(5em, 100% - 13em); overflow: hidden; text-overflow: ellipsis; white-space: nowrap; vertical-align: bottom }
button { flex: none; pointer-events: auto }

/* It's under the line of discoveries, and above anywhere that a foot flies. */
#recording { position: absolute; top: 6.5cqw; right: 1.5cqw; font: 600 max(0.7rem, 1.9cqw) / 1.7 var(--font-sans); font-variant-numeric: tabular-nums; text-shadow: none; pointer-events: none }
#recording span { display: block; padding: 0 0.6em; border-radius: 4px; background: var(--cream); color: #33200f }
#recording bdi { max-width: 30cqw }
#recording .running { background: #c2362b; color: #fff }

/* It's under that sign, and to the right of where he hangs for a count. */
#count { position: absolute; top: 14cqw; right: 4cqw; width: 16cqw; font: 700 22cqw / 1 var(--font-heading); font-variant-numeric: lining-nums; text-align: center; pointer-events: none }

@media (max-width: 40rem) and ((orientation: portrait) or (height > 32rem)) {
  .welcome { top: 9cqw; font-size: 6.4cqw }
  #prompt { position: static; gap: 10px; height: 3.25rem; padding: 0 8px; background: var(--panel); font-size: 0.8rem }
  bdi { max-width: calc(100% - 4.5em) }
}

@media (orientation: landscape) and (max-height: 32rem) {
  #prompt { left: 1cqw }
}
