aside { display: flex; flex-direction: column; padding: 12px 8px 8px; border-radius: 12px; background: var(--panel) }
header { display: flex; align-items: baseline; gap: 10px; padding-left: 8px }
h2 { font: 700 1.4rem var(--font-heading); letter-spacing: 0 }
p { margin: 0; color: var(--faint); font-size: 0.8rem }
#found { flex: 1 }

h3 {
  margin: 8px 8px 2px;
  padding-bottom: 3px;
  border-bottom: 1px solid var(--edge);
  color: var(--faint);
  font: 600 0.7rem var(--font-sans);
  letter-spacing: 0.12em;
  text-transform: uppercase;
}

ul { flex: 1; display: grid; margin: 0; padding: 0 }
li { display: grid; grid-template-columns: 1fr auto auto; align-items: center; align-content: center; gap: 2px 10px; margin: 0; padding: 3px 8px; border-radius: 8px }
h4 { margin: 0; color: var(--faint); font: 700 1.05rem var(--font-heading); letter-spacing: 0 }
.found h4 { color: var(--cream) }
h4 small { margin-left: 6px; color: #9fd49a; font: 600 0.75rem var(--font-sans) }
li p { grid-column: 1 / 3 }
li button { grid-area: 1 / 3 / 3; border-radius: 50% }
.showing { background: var(--edge) }
