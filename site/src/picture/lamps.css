.lamplight { transition: opacity 0.25s }
.beam, .reach { fill: none; stroke-width: 42; stroke-linecap: round }
.beam { stroke: #ffb648; opacity: 0.6 }
.reach { stroke: #fff; opacity: 0.1; display: none }

.lamp { cursor: pointer; outline: none; -webkit-tap-highlight-color: transparent }
.target { fill: transparent }
.halo, .reach { pointer-events: none }
.base { fill: var(--circuit); opacity: 0.75 }
.iron { fill: #12132b; stroke: #8f93c0; stroke-width: 1 }
.arms { fill: none; stroke: var(--rim, #8f93c0); stroke-width: 2.5 }
.cap { fill: var(--circuit) }
.glass { fill: #252a52; stroke: #a5a9d4; stroke-width: 1.5; stroke-linejoin: round; transition: fill 0.2s }
.halo { transition: r 0.25s }
.ray { fill: #ffe9ad }
.cap, .ray { stroke: var(--rim, none); stroke-width: 3.5; stroke-linejoin: round; paint-order: stroke }

.lamp[aria-pressed="true"] .glass { fill: #fff6cf; stroke: var(--rim, var(--lamplight)) }
.lamp.warming[aria-pressed] .glass { fill: #ffa945; animation: flicker 0.5s }
.lamp.dead { opacity: 0.4; cursor: not-allowed }

.lamp:focus-visible .target { stroke: var(--cream); stroke-width: 2.5 }
.lamp:focus-visible + .reach { display: inline }

@media (hover: hover) {
  .lamp:hover + .reach { display: inline }
  .lamp:hover .glass { stroke: #fff }
}

.hint { animation: bob 0.6s infinite alternate ease-in-out }
.hint path { fill: var(--lamplight) }
.hint text { fill: var(--ink); font-size: 14px }

@keyframes bob { to { translate: 0 -5px } }

@keyframes flicker {
  0%, 50% { fill: #8a4a35 }
  30% { fill: #ffa945 }
}
