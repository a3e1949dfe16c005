.garden-path { stroke: var(--family); stroke-width: 11; stroke-dasharray: 5 4; opacity: 0.75 }
.wall { fill: #7c739c; transition: fill 1s }
.roof { fill: var(--family) }
.wall, .roof { stroke: var(--rim, none); stroke-width: 1.5; stroke-linejoin: round }
.tiles { stroke: var(--ink); opacity: 0.2; stroke-width: 1.5 }
.window { fill: #262a50; stroke: #cfc6e2; stroke-width: 1.5; transition: fill 1s }
.door { fill: #ffdf9e; transition: fill 0.5s }
.snow { fill: #f4f8ff }
.doorstep { fill: #b7aecf }
.spill { opacity: 0; transition: opacity 1.2s }

.parent, .diners { fill: #3b2440 }
.arm { stroke: #3b2440; stroke-width: 3; stroke-linecap: round; transform-origin: 3px -16px }
.arm { animation: wave 0.6s infinite alternate ease-in-out }

.call { opacity: 0; animation: call 8.8s infinite }
.call :is(rect, path) { fill: var(--cream) }
.call text { fill: var(--ink); font: italic 700 16px var(--font-heading) }

/* With no animation to take turns by, all the parents call at once. */
@media (prefers-reduced-motion: reduce) {
  .call { opacity: 1 }
}

.sign rect { fill: var(--ink); stroke: var(--family); stroke-width: 1.5 }
.sign text { fill: var(--cream); font-size: 22px }
.sign.urgent rect { fill: #8c2537; animation: throb 0.5s infinite alternate }
.cold .sign { opacity: 0.65 }

/* In winter a door is shut, except while its child is in the dark. */
.winter .door { transition: none }
.winter:not(.cooling-fast) .door { fill: var(--family) }
.open-door { fill: var(--family); stroke: var(--ink); stroke-width: 1.5; stroke-linejoin: round }
.hall-light { fill: #ffdf9e; opacity: 0.8 }
.chill rect { fill: var(--frost); stroke: var(--ink); stroke-width: 2 }
.chill text { fill: var(--ink); font-size: 23px }

.seated .door { fill: var(--family) }
.seated .garden-path { opacity: 0.12 }
.seated .window { fill: #a9c3e8 }
.warm .window { fill: #ffd972 }
.warm .wall { fill: #b8908a }
.warm .spill { opacity: 0.8 }
.warm .sign rect { fill: var(--lamplight); stroke: none }
.warm .sign text { fill: var(--ink) }
.smoke { fill: #e9e2f5; opacity: 0; animation: rise 3s infinite linear }

@keyframes wave { to { rotate: -30deg } }
@keyframes throb { to { opacity: 0.45 } }

@keyframes call {
  0%, 22% { opacity: 0 }
  3%, 18% { opacity: 1 }
}

@keyframes rise {
  20% { opacity: 0.5 }
  to { translate: -30px -30px }
}
