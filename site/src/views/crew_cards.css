ul {
  display: grid;
  grid-area: crew;
  grid-template-columns: repeat(auto-fit, minmax(200px, 1fr));
  gap: 10px;
  margin: 0;
  padding: 0;
  list-style: none;
}

li {
  position: relative;
  display: grid;
  grid-template-columns: 1fr auto;
  align-items: center;
  margin: 0;
  padding: 8px 10px 10px 14px;
  overflow: hidden;
}

strong::before {
  content: "";
  display: inline-block;
  width: 0.75em;
  height: 0.75em;
  margin-inline-end: 0.45em;
  border-radius: 50%;
  background: var(--hand);
}

.activity { grid-column: 1 / -1; margin: 0; color: var(--muted-foreground) }
.progress { position: absolute; bottom: 0; left: 0; height: 4px; background: var(--hand) }
