.switch-mark rect { fill: var(--lamplight); stroke: var(--ink); stroke-width: 2 }
.switch-mark text { fill: var(--ink); font-size: 22px }
.switch-mark.off rect { fill: var(--ink); stroke: var(--cream) }
.switch-mark.off text { fill: var(--cream) }
