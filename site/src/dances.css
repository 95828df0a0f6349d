section { padding: 12px 8px 8px; border-radius: 12px; background: var(--panel) }
header { display: flex; flex-wrap: wrap; align-items: center; justify-content: space-between; gap: 4px 12px; padding: 0 8px 4px }
h2 { margin: 0; font: 700 1.4rem var(--font-heading); letter-spacing: 0 }
p:not(.alert) { color: var(--faint) }
p { margin: 0; font-size: 0.8rem }
section > p { margin: 6px 8px; font-size: 0.9rem }

ul { margin: 0; padding: 0; outline: none }
li { display: grid; grid-template-columns: minmax(0, 1fr) auto; align-items: center; gap: 0 8px; margin: 0; padding: 6px 8px; border-radius: 8px }
li > div { grid-area: 1 / 2 / 3; display: flex; align-items: center; gap: 4px }
h3 { margin: 0; font: 700 1.05rem / 1.3 var(--font-heading); letter-spacing: 0; overflow-wrap: anywhere }
.outline :global(svg) { fill: none }
form p[role=alert] { color: var(--destructive) }
.showing { background: var(--edge) }

/* On an upright phone, the name has a line to itself. */
@media (max-width: 30rem) {
  h3 { grid-column: 1 / -1 }
  li > div { grid-row: 2 }
  .small :global(svg) { display: none }
}

/* Where the step book is beside the stage, the list is under the stage. */
@media (width > 65rem) and (height > 32rem) {
  section { grid-area: 3 / 1 }
}

@media (orientation: landscape) and (max-height: 32rem) {
  section { order: 1 }
}
