<style>
text { font-family: system-ui, "Segoe UI", Helvetica, Arial, sans-serif; font-size: 15px; fill: #eef3f9 }
.title { font-size: 24px; font-weight: 700 }
.label { font-size: 14px; fill: #93a4bc }
.small { font-size: 12px; fill: #93a4bc }
.strong { font-weight: 700; fill: #ffd9a0 }
.halo { paint-order: stroke; stroke: #172334; stroke-width: 4px; stroke-linejoin: round }
.middle { text-anchor: middle }
.end { text-anchor: end }
.thin { stroke-width: 1.2px; vector-effect: non-scaling-stroke }
.gap { fill: none; stroke: #b79cff; stroke-width: 2px; stroke-dasharray: 2 5; vector-effect: non-scaling-stroke }
</style>
