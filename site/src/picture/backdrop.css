.heavens { fill: var(--night-sky) }
.sun { fill: #ffdc9a }
.stars { stroke: #fff6dd; stroke-width: 2; stroke-linecap: round }
.far-hills { fill: #53386b }
.near-hills, .ground { fill: #1a2946 }
.night { fill: #060818 }

.sidewalk, .road, .cobbles { fill: none; stroke-linecap: round }
.sidewalk { stroke: #5a5e8e; stroke-width: 50 }
.road { stroke: #3a3e6a; stroke-width: 42 }
.cobbles { stroke: url(#cobbles); stroke-width: 42 }

/* Snow is blue at dusk. The roads are swept, and stay dark for the lamplight to show on. */
.winter :is(.near-hills, .ground) { fill: #7686b6 }
.winter .far-hills { fill: #8a76ab }
.winter .sidewalk { stroke: #b4c2e8 }
.winter .props { opacity: 0.5 }
.snow { fill: #eef3ff }
