.outage-controls { --gap: 0.3rem 1.25rem; max-width: 100% }
.outage-controls > .row { --gap: 0.3rem; max-width: 100% }
select { width: auto; max-width: 100%; min-height: 0; padding-block: 0.2rem; font-size: 0.82rem }
