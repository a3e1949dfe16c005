.cable {
  fill: none;
  stroke: var(--circuit);
  stroke-width: 2.5;
  stroke-dasharray: 9 7;
  stroke-linecap: round;
  opacity: 0.6;
}

.cable.blown { stroke: var(--alarm); opacity: 0.25 }
.trench { stroke: var(--rim, none); stroke-width: 7 }

.legs { stroke: var(--rim, #5b5f8c); stroke-width: 5 }
.cabinet { fill: var(--midnight); stroke: var(--circuit); stroke-width: 2.5; transition: fill 0.2s }
.fuse-shape { fill: var(--circuit) }
.bolt { fill: var(--midnight) }
.limit { fill: var(--cream); font-size: 31px }
.socket { fill: none; stroke: #7f83b0; stroke-width: 1.5 }
.socket.used { fill: var(--lamplight); stroke: #fff6cf }

.full .cabinet { fill: #57391f }
.blown .cabinet { fill: #511c2b; stroke: var(--alarm) }
.repair { fill: #ffb9b3; font-size: 19px }
.sparks { stroke: #fff2b0; stroke-width: 4; stroke-linecap: round; opacity: 0; animation: spark 0.5s 2 }

@keyframes spark {
  from { opacity: 1; scale: 0.7 }
  to { opacity: 0; scale: 1.5 }
}
