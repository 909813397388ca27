ul { margin: 0; padding: 0; list-style: none }
li { margin: 0; border-top: 1px solid var(--border) }

button { display: flex; align-items: center; justify-content: space-between; gap: 8px; width: 100%; padding-block: 6px }
button > span:first-child { display: grid; line-height: 1.3; text-align: start }
button:hover strong { text-decoration: underline }
.badge { flex: none }
