@import "stet/look";

@palette { color: #e9b04a; gray: warm }

:root {
  --font-heading: "Iowan Old Style", "Palatino Linotype", Palatino, Georgia, "Liberation Serif", serif;
  --left-foot: #f5b83d;
  --right-foot: #6cc5e0;
  --cream: #f6ead0;
  --faint: #b9a98c;
  --panel: #241a13;
  --edge: #453322;
}

html, body { background: #17100b; color: var(--cream) }

/* Whatever stands for one of his feet takes the color of that clog. */
.left { --foot: var(--left-foot) }
.right { --foot: var(--right-foot) }

/* The stage is as wide as it can be while everything under it still fits in the window. */
main {
  display: grid;
  --stage-column: minmax(0, max(40rem, (100dvh - 14.5rem) * 1000 / 640));
  grid-template-columns: var(--stage-column) 22.5rem;
  justify-content: center;
  gap: 12px 20px;
  padding: 16px 20px;
  background: none;
  color: inherit;
}

main > header { grid-column: 1 / -1; display: flex; flex-wrap: wrap; align-items: baseline; gap: 0 20px }
main > header p { margin: 0; color: var(--faint) }
main > header b { color: var(--cream); white-space: nowrap }
h1 { font-size: 1.9rem; letter-spacing: 0 }

.instrument { display: grid; gap: 10px; align-content: start; grid-template-columns: minmax(0, 1fr) }
.controls { display: flex; flex-wrap: wrap; gap: 14px 20px }
#proscenium { position: relative; overflow: hidden; border-radius: 12px; box-shadow: 0 0 0 1px var(--edge); container-type: inline-size }
#stage { display: block; width: 100%; cursor: move; touch-action: none; user-select: none; -webkit-user-select: none }
.spark { stroke: var(--foot); stroke-width: 2.5; stroke-linecap: round }
#stance { margin: 0; position: absolute; right: 2cqw; bottom: 0.7cqw; font-size: max(0.7rem, 1.7cqw); line-height: 1.5; pointer-events: none }

/* At the bottom of the window, a toast would cover the controls. */
.toasts { --toasts-inset: 0.5rem 0.5rem auto auto }

/* A dance's name may be one long word. */
dialog.confirm { overflow-wrap: anywhere }

button svg { fill: currentColor }

.for-touch { display: none }

@media (max-width: 65rem) {
  main { grid-template-columns: var(--stage-column); padding: 12px }
  #tape { order: 1 }
}

/* On an upright phone the stage is cropped to the hands and the doll, so that he can be larger. */
@media (max-width: 40rem) and ((orientation: portrait) or (height > 32rem)) {
  h1 { font-size: 1.6rem }
  #stage { width: 135%; max-width: none; margin-left: -27% }
  #stance { bottom: 3.3rem }
}

/* On a phone held sideways, the pads are beside the stage. A finger on either can't scroll the
   page, so they leave a strip below them that can. */
@media (orientation: landscape) and (max-height: 32rem) {
  main { grid-template-columns: minmax(0, 1fr); padding: 8px }
  main > header, main > aside { order: 1 }
  .instrument { grid-template-columns: minmax(3.5rem, 14rem) min(86svh * 1000 / 640, 100% - 4.5rem); justify-content: center }
  #proscenium { grid-area: 1 / 2 }
  .controls { display: contents }
  #tape { grid-column: 1 / -1; order: 1 }
}

@media (pointer: coarse) {
  .for-mouse { display: none }
  .for-touch { display: block }
}
