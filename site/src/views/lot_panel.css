section { gap: 8px }
header { margin-bottom: -6px }
.link { font-size: inherit }
.row { --gap: 6px }

dl { display: grid; grid-template-columns: 1fr 1fr; gap: 10px; margin: 0 }
dt { color: var(--muted-foreground); font-size: 0.8rem; font-weight: 400 }
dd { margin: 0; line-height: 1.25 }
.figure { font-size: 1.5rem; font-weight: 700; font-variant-numeric: tabular-nums }
.figure i { font-weight: 400 }

.clearance {
  display: flex;
  align-items: center;
  justify-content: space-between;
  gap: 8px;
  padding: 8px 10px;
  border: 1px solid var(--border);
  border-radius: 8px;
}

.clearance p { display: grid; line-height: 1.3 }
.clearance button { flex: none }
.clearance.ready { background: var(--success-soft) }

.history { max-height: 11em; margin: 0; padding: 0; overflow-y: auto; list-style: none }
.history li { display: flex; align-items: baseline; justify-content: space-between; margin: 0; padding-block: 3px; border-top: 1px solid var(--border) }
[data-kind="good_reading"] { color: var(--success); font-weight: 600 }
[data-kind="wetting"] { color: var(--water); font-weight: 600 }
[data-kind="missed_turning"] { color: var(--warning); font-weight: 600 }
.history small { font-weight: 400; font-variant-numeric: tabular-nums }
