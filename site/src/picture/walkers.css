.child, .tag { pointer-events: none; transition: transform 0.1s linear, opacity 0.5s }
.child.home, .tag.home { opacity: 0 }
.place { scale: 1.1; transition: translate 0.3s }
.toddler { scale: 0.9 }

.shadow { fill: #0b0c22; opacity: 0.45 }
.coat { fill: var(--family); stroke: var(--ink); stroke-width: 1 }
.face { fill: var(--skin) }
.eyes { stroke: var(--ink); stroke-width: 2; stroke-linecap: round }
.leg { stroke: #d9d5ee; stroke-width: 3.5; stroke-linecap: round }
.string { fill: none; stroke: #d9d5ee }
.scooter { fill: none; stroke: var(--cream); stroke-width: 2.5; stroke-linejoin: round }
.wheels { stroke: var(--family); stroke-width: 7; stroke-linecap: round }
.shivers { fill: none; stroke: var(--frost); stroke-width: 2.5; stroke-linecap: round; stroke-linejoin: round }
.thought { fill: var(--cream) }
text { fill: var(--ink); font-size: 14px }

/* The rim is the coat's color, and sets the letter off from a balloon or a hat behind it. */
.initial { font-size: 20px; stroke: var(--family); stroke-width: 3; stroke-linejoin: round; paint-order: stroke }

.walking .on-foot { animation: waddle 0.22s infinite alternate ease-in-out }
.walking .on-foot .leg { animation: step 0.22s infinite alternate }
.walking .on-foot .leg.other { animation-direction: alternate-reverse }
.torn :is(.figure, .initial) { animation: waddle 0.9s infinite alternate ease-in-out }
.shivering :is(.figure, .initial) { animation: shiver 0.07s infinite alternate linear }

@keyframes shiver {
  from { translate: -1.2px 0 }
  to { translate: 1.2px 0 }
}

@keyframes waddle {
  from { rotate: -5deg }
  to { rotate: 5deg }
}

@keyframes step { to { translate: 0 -4px } }
