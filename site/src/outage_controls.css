.outage-controls { --gap: 0.3rem 1.25rem }
.outage-controls > .row { --gap: 0.3rem }
select { width: auto; max-width: 9rem; min-height: 0; padding-block: 0.2rem; font-size: 0.82rem }
