.strip { display: flex; align-items: end; gap: 1px; width: 100%; height: 1.1rem }
.strip i { flex: 1; max-width: 2rem; height: 100%; border-radius: 2px; background: var(--solid) }
.strip .shade-untrusted { height: 60% }
.strip .shade-no_data { height: 45% }
.strip .shade-empty { height: 30% }
.new-season { margin-left: 1.5% }
.recorded { display: block; font-size: 0.72rem; line-height: 1.2 }
