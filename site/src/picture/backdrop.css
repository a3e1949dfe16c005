.heavens { fill: #1d1b4b }
.sun { fill: #ffdc9a }
.stars { stroke: #fff6dd; stroke-width: 2; stroke-linecap: round }
.far-hills { fill: #53386b }
.near-hills, .ground { fill: #1a2946 }
.night { fill: #060818 }

.sidewalk, .road, .cobbles { fill: none; stroke-linecap: round }
.sidewalk { stroke: #4b4f7a; stroke-width: 50 }
.road { stroke: #33375e; stroke-width: 42 }
.cobbles { stroke: url(#cobbles); stroke-width: 42 }
