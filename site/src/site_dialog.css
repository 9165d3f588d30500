.pair { display: grid; grid-template-columns: repeat(2, minmax(0, 1fr)); gap: 0.75rem }
.locator { width: min(100%, 20rem); margin-inline: auto; cursor: crosshair }
