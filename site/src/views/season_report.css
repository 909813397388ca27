section { border-top: 4px solid var(--primary) }
.score strong { display: block; color: var(--primary-text); font: 700 2.8rem / 1.1 var(--font-heading) }

dl { display: flex; justify-content: space-between; gap: 10px; margin: 0; padding-top: 10px; border-top: 1px solid var(--border) }
dt { color: var(--muted-foreground); font-size: 0.8rem; font-weight: 400 }
dd { margin: 0; font-size: 1.3rem; font-weight: 700 }
