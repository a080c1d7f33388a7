<style>
svg { font: 13px "Helvetica Neue", Arial, sans-serif; fill: #1f2933 }
.paper { fill: #fff }
.title { font-size: 24px; font-weight: bold }
.heading { font-weight: bold }
.note { fill: #616e7c }
.tick { font-size: 11px; fill: #616e7c }
.middle { text-anchor: middle }
.end { text-anchor: end }
.grid { stroke: #e4e7eb }
.shortage { fill: #ee6a5f; shape-rendering: crispEdges }
.surplus { fill: #bfdff5; shape-rendering: crispEdges }
.need { fill: none; stroke: #1f2933; stroke-width: 2.5; stroke-linejoin: round }
.present { fill: none; stroke: #2680c2; stroke-width: 1.5; stroke-linejoin: round }
</style>
