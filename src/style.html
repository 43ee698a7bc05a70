<style>
text { font-family: Helvetica, Arial, sans-serif; font-size: 13px; fill: #25282d }
.title { font-family: Georgia, serif; font-size: 26px }
.heading { font-size: 15px; font-weight: bold }
.summit { font-weight: bold }
.note, .tick { fill: #646a73; font-weight: normal }
.note { font-size: 13px }
.tick { font-size: 12px }
.paper { fill: #fdfcf9 }
.grid { stroke: #e8e5de }
.axis { stroke: #646a73 }
.tip { fill: none; pointer-events: all }
.core { fill: #1d3d66 }
.spread { fill: #b5cbe6 }
.band { fill: url(#hatch) }
#digitized .core { fill: #14594c }
#digitized .spread { fill: #addbcd }
.percent { fill: #5fae9a }
.faint { fill-opacity: 0.25 }
.fair { fill: none; stroke: #2456a6; stroke-width: 1.8; stroke-linejoin: round }
.peak path, .bracket { fill: none; stroke: #25282d; stroke-width: 1.2 }
.peak-years, .peak-trials { text-anchor: middle; paint-order: stroke; stroke: #fdfcf9; stroke-width: 3px }
.peak-years { font-size: 12.5px; font-weight: bold }
.peak-trials { font-size: 11.5px; fill: #646a73 }
.with-rival { font-size: 10px; fill: #25282d }
</style>
<defs>
<pattern id="hatch" width="4" height="4" patternUnits="userSpaceOnUse" patternTransform="rotate(45)">
<rect width="1.3" height="4" fill="#c8691c"/>
</pattern>
</defs>
