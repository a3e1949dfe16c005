.heavens { fill: #1d1b4b }
.sun { fill: #ffdc9a }
.stars { stroke: #fff6dd; stroke-width: 2; stroke-linecap: round }
.far-hills { fill: #53386b }
.near-hills, .ground { fill: #1a2946 }
.night { fill: #060818 }

.sidewalk, .road, .cobbles { fill: none; stroke-linecap: round }
.sidewalk { stroke: #5a5e8e; stroke-width: 50 }
.road { stroke: #3a3e6a; stroke-width: 42 }
.cobbles { stroke: url(#cobbles); stroke-width: 42 }
