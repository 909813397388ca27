section { border-top: 4px solid var(--water) }
h2 :global(svg) { color: var(--water) }
ol { margin: 0; padding: 0; list-style: none; counter-reset: rank }

li {
  display: grid;
  grid-template-columns: auto 1fr 4.4em auto;
  counter-increment: rank;
  align-items: center;
  gap: 10px;
  margin: 0;
  padding-block: 7px;
  border-top: 1px solid var(--border);
}

li div { display: grid; line-height: 1.3 }
.when { text-align: end; font-variant-numeric: tabular-nums }
.harm { height: 3px; margin-top: 3px; border-radius: 2px; background: var(--water) }

li::before {
  content: counter(rank);
  display: grid;
  place-items: center;
  width: 24px;
  height: 24px;
  border-radius: 50%;
  background: #1f5f9c;
  color: #fff;
  font-weight: 700;
}

.link { justify-self: start }
