.marks { display: inline-flex; gap: 3px }

.mark {
  display: inline-grid;
  place-content: center;
  width: 20px;
  height: 20px;
  border-radius: 50%;
  background: var(--foot);
  color: #1d130b;
  font-size: 12px;
  font-weight: 700;
  line-height: 1;
}

.mark.heel { border-radius: 4px }
.mark.fly_front, .mark.fly_back { background: none; color: var(--foot); font-size: 20px }
.fly_front { rotate: -45deg }
.fly_back { rotate: 45deg }

/* The feet differ in height as well as in color. */
.mark.left { translate: 0 -2px }
.mark.right { translate: 0 2px }

/* The captions keep to the top left, where his feet never fly. */
#caption { position: absolute; top: 6cqw; left: 4cqw; display: grid; justify-items: start; white-space: nowrap; pointer-events: none; text-shadow: 0 2px 6px #000a }
#caption .latest { transform-origin: left center; animation: announce 0.18s ease-out }
#caption strong { font: italic 700 6cqw / 1.1 var(--font-heading) }
#caption p { margin: 0; display: flex; gap: 1.8cqw; font-size: max(0.7rem, 1.9cqw); font-weight: 600 }
#caption small { margin-top: 0.4cqw; padding: 0 0.4em; border-radius: 4px; background: #0c1512b0; color: inherit; font: italic 700 max(0.7rem, 2.4cqw) / 1.25 var(--font-heading) }
#caption span, .legend span { color: var(--foot, var(--faint)) }

/* If there are too many for one line, the rest go to the right of the caption. */
#discoveries { position: absolute; top: 2cqw; left: 4cqw; right: 1cqw; width: fit-content; margin: 0; display: flex; flex-wrap: wrap; justify-content: flex-end; gap: 2px; font: 700 max(0.65rem, 1.9cqw) / 1.5 var(--font-sans); pointer-events: none }
#discoveries > * { padding: 0 0.4em; border-radius: 4px; font: inherit }
#discoveries em { background: #c2362b }
#discoveries b { background: var(--cream); color: #33200f }

@keyframes announce {
  from { scale: 0.9 }
  50% { scale: 1.04 }
}

#tape { display: flex; align-items: center; gap: 8px; padding: 0 12px; border-radius: 10px; background: var(--panel) }
.legend { margin: 0; display: grid; grid-template-columns: auto auto auto; gap: 0 12px; font-size: 0.8rem; white-space: nowrap }
.legend b { display: inline-block; color: var(--cream) }
.legend .fly_front, .legend .fly_back { scale: 1.5 }

ol {
  flex: 1;
  display: flex;
  justify-content: flex-end;
  gap: 3px;
  height: 60px;
  margin: 0;
  padding: 5px 0;
  overflow: hidden;
  mask-image: linear-gradient(to right, transparent, black 15%);
}

li { flex: none; display: grid; align-content: start; justify-items: center; gap: 3px; margin: 0; padding-top: 7px; opacity: 0.6 }
li.named { padding-inline: 7px; border-radius: 8px; background: var(--edge); opacity: 1 }
li small { color: var(--cream); font-size: 12px; line-height: 1.3 }

@media (max-width: 40rem) and ((orientation: portrait) or (height > 32rem)) {
  #discoveries { top: 1cqw; left: 2.5cqw }
  #caption { top: 6.5cqw; left: 2.5cqw }
  #caption strong { font-size: 6.6cqw }
  #caption p { line-height: 1.3 }
  #tape { flex-direction: column-reverse; gap: 0; padding-bottom: 6px }
  ol { flex: none; width: 100% }
}

@media (prefers-reduced-motion: reduce) {
  #caption .latest { animation: none }
}
