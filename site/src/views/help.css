.help { width: 52rem; max-width: calc(100vw - 2rem) }
.topics { display: grid; grid-template-columns: repeat(auto-fit, minmax(min(100%, 280px), 1fr)); gap: 0 32px }
.topics h3 { margin-block: 12px 4px }
