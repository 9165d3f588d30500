.with-side { grid-template-rows: auto 1fr }
aside { --gap: 0.75rem; grid-row: span 2 }
section { --gap: 0.5rem }
.above, .above label { font-size: 0.82rem }
.controls { --gap: 0.3rem 1rem; justify-content: space-between }
