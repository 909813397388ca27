.grass { fill: #9fae6b }
.tuft { fill: none; stroke: #879957; stroke-width: 1.5; stroke-linecap: round }

.path, .path-edge { fill: none; stroke-linecap: round; stroke-linejoin: round }
.path { stroke: #cb9568; stroke-width: 26 }
.path-edge { stroke: #b3a26a; stroke-width: 34 }

.cast { fill: #0003 }
.roof { fill: #b7bcbc }
.roof-shade { fill: #9ba2a4 }
.rib { stroke: #0002; stroke-width: 2 }
.sign { fill: #fffaf0 }
text { fill: #33261a; text-anchor: middle }
.sign-title { font-size: 16px; font-weight: 700 }
.sign-count { font-size: 14px }
.sack { fill: #e3cd9b; stroke: #8a6c3a; stroke-width: 1.5 }
.caption { fill: #2f3d1c; font-size: 15px; font-style: italic }

.overhead { pointer-events: none }
.net-shade { fill: #10261a26; stroke: #23402d; stroke-width: 1.5 }
.poles { stroke: #3b2a18; stroke-width: 9; stroke-linecap: round }
.tree-shadow { fill: #14241c; opacity: 0.38; filter: blur(5px) }
.leaves { fill: #3c6638 }
.upper-leaves { fill: #4f7d43 }
.crown { fill: #669450 }
