section { outline: none }
.current strong { color: var(--primary-text) }
.mix { display: grid; gap: 0.25rem; width: 12rem; padding-block: 0.25rem }
.shares { display: flex; gap: 2px; overflow: hidden; border-radius: 0.3rem }
.shares span { flex-basis: 0; background: var(--tone); color: #1d1a17; font-size: 0.7rem; font-weight: 700; line-height: 1rem; text-align: center }
.figure { padding: 0.2rem 0.45rem; border-radius: 0.4rem }
.lowest { background: var(--success-soft); color: var(--success); font-weight: 700 }
.actions { display: flex; align-items: center; justify-content: end; gap: 0.25rem }
