.with-side { grid-template-rows: auto 1fr }
aside { --gap: 0.75rem; grid-row: span 2 }
section { --gap: 0.5rem }
.problems { display: grid; grid-template-columns: repeat(auto-fit, minmax(min(20rem, 100%), 1fr)); gap: 1rem }
.above, .above label { font-size: 0.82rem }
