.arms { margin: 0; padding: 0; list-style: none }
.arms li { display: flex; align-items: center; gap: 6px; margin: 0 }
.arms li::before { content: ""; width: 9px; height: 9px; border-radius: 50%; background: var(--arm) }
.arms strong { margin-inline-start: auto }
.arms .link { color: var(--arm) }

.checks :global(:is(td, th)) { height: auto; padding: 4px 6px; font-size: 0.82rem }
.checks { margin-inline: 0; padding-inline: 0 }
