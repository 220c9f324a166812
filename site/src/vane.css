.iron { fill: none; stroke: var(--iron); stroke-width: 3; stroke-linecap: round; transition: stroke 1.2s }
.pole { stroke-width: 5 }
.ring { stroke-width: 1.5 }
.arrow { fill: var(--iron); transition: fill 1.2s }
.stud, .sign rect { stroke: var(--iron); stroke-width: 1.2 }
.stud { fill: var(--card-paper) }
.stay { fill: var(--stay) }
.go { fill: var(--go) }
.swallow { stroke: #5a2a12; stroke-width: 0.7; stroke-linejoin: round }
.sign rect { stroke-width: 2.5 }
.sign text {
  fill: var(--ink);
  font: 700 17px var(--font-label);
  letter-spacing: 0.06em;
  text-anchor: middle;
  text-transform: uppercase;
}
