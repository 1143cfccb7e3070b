.medal { font-weight: 700; white-space: nowrap }
svg { display: inline-block; width: 1em; height: 1.25em; margin-right: 0.25em; vertical-align: -0.25em }
circle { fill: var(--metal); stroke: var(--ink); stroke-width: 1.25 }

.medal-gold { --metal: #ffc81f }
.medal-silver { --metal: #d5dce8 }
.medal-bronze { --metal: #c9773a }
