.panel:focus { outline: none }

ul { margin: 0; padding: 0; list-style: none }

.doubt { display: grid; gap: 0.25rem; margin: 0; padding-block: 0.6rem; border-top: 1px solid var(--border) }
.doubt:last-child { padding-bottom: 0 }

.line { display: flex; flex-wrap: wrap; align-items: center; gap: 0.4rem }
.line > :first-child { margin-right: auto }

.phrase { max-width: 100%; overflow-x: auto; padding: 0.1em 0.1em 0.2em; font-size: 1.625rem; line-height: 1.7 }

small [lang="th"] { color: var(--foreground); font-size: 1rem }

.all-clear { display: flex; align-items: center; gap: 0.5rem; color: var(--primary-text) }
