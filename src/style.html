<style>
svg { font: 13px "Helvetica Neue", Arial, sans-serif; fill: #1f2933 }
.paper { fill: #fff }
.title { font-weight: bold }
.summary { font-size: 15px }
.heading { font-weight: bold }
.note { fill: #616e7c }
.tick { font-size: 11px; fill: #616e7c }
.middle { text-anchor: middle }
.end { text-anchor: end }
.grid { stroke: #e4e7eb }
.calls { fill: #cbd2d9; stroke: #fff }
.shortage { fill: #ee6a5f; shape-rendering: crispEdges }
.surplus { fill: #bfdff5; shape-rendering: crispEdges }
.need { fill: none; stroke: #1f2933; stroke-width: 2.5; stroke-linejoin: round }
.present { fill: none; stroke: #2680c2; stroke-width: 1.5; stroke-linejoin: round }
.after { fill: none; stroke: #5b21b6; stroke-width: 2.5; stroke-dasharray: 3 2 }
.window { fill: #ede9fe }
.old { fill: none; stroke: #1f2933; stroke-dasharray: 3 2 }
.new { fill: #7c3aed }
.arrow { fill: none; stroke: #7c3aed; stroke-width: 1.8; marker-end: url(#arrowhead) }
.caption { stroke: #fff; stroke-width: 4; paint-order: stroke }
.name { font-weight: bold }
.bar { stroke: #fff }
.depth { font-size: 11px; font-weight: bold; fill: #b42318 }
.column { fill-opacity: 0 }
.column:hover { fill-opacity: 0.06 }
</style>
