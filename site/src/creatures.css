.mascot { display: block; width: 100% }

.creature { fill: var(--color) }
.line { fill: none; stroke: var(--color) }
.segment { stroke: var(--ink); stroke-width: 1 }
.pale { fill: var(--cream) }
.dark { fill: var(--ink) }
.stalk { fill: #ffc1b8 }
.lid { fill: none; stroke: var(--ink); stroke-width: 1.8; stroke-linecap: round }
