.hour-log :global(td) { height: auto; padding: 0.35rem 0.5rem; font-size: 0.8rem }
.hour-log :global(th) { padding: 0.35rem 0.5rem }
th { vertical-align: top }
th small { display: block; max-width: 9rem; font-weight: 400; white-space: normal; overflow-wrap: anywhere }
.start { display: block; color: var(--muted-foreground) }
.hour-log :global(td + td), .hour-log :global(td:has(.start)) { min-width: 6.5rem; white-space: normal }
mark { margin-inline: -0.25rem; padding: 0.15rem 0.25rem; border-radius: 0.3rem; background: var(--destructive-soft); color: var(--destructive); box-decoration-break: clone }
