.leftovers { display: grid; gap: 0.4rem; margin: 0; padding: 0; list-style: none; font-size: 0.92rem }
.leftovers:empty { position: absolute }
li { margin: 0; padding-inline-start: 0.6rem; border-inline-start: 3px solid var(--machine); overflow-wrap: anywhere }
.stays { border-color: var(--border); color: var(--muted-foreground) }
