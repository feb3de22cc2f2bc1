label { width: fit-content }
.diary { display: flex; flex-wrap: wrap; gap: 1rem 2.5rem }
.days { display: grid; flex: 3 1 26rem; align-content: start; gap: 0.45rem }
.diary-day { display: grid; grid-template-columns: 2.25rem minmax(0, 1fr) }
.diary-day small { padding-top: 0.25rem; color: var(--muted-foreground) }
.discs { --disc: 1.85rem; display: flex; flex-wrap: wrap; gap: 0.2rem }

/* A long day of listening gets smaller discs. */
.days:has(.disc:nth-child(21)) .discs, .legend { --disc: 1.2rem }
@media (max-width: 40rem) { .discs { --disc: 1.2rem } }

.disc { display: grid; place-content: center; width: var(--disc); height: var(--disc); border: 2px solid var(--tone, #b5b0a8); border-radius: 50%; color: #1d1a17; font-size: calc(var(--disc) * 0.25 + 0.38rem); font-weight: 700; transition: background-color 0.3s }
.again { background: var(--tone, #b5b0a8) }
.legend { margin-top: 0.4rem }

.discs.titled { --disc: 1.2rem; display: block; columns: 13rem; margin-bottom: 0.5rem }
.hearing { display: grid; grid-template-columns: auto minmax(0, 1fr); gap: 0.4rem; padding-top: 0.25rem; font-size: 0.8rem; overflow-wrap: anywhere; break-inside: avoid }

.most-heard { flex: 1 1 13rem; min-width: 0 }
h3 { font-size: 0.9rem }
ol { margin: 0.25rem 0 0; padding: 0 }
ol li { display: flex; align-items: center; gap: 0.5rem; margin: 0; padding-block: 0.4rem; border-bottom: 1px solid var(--border) }
ol strong { margin-inline-start: auto }
