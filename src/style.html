<style>
text { font-family: Helvetica, Arial, sans-serif; font-size: 13px; fill: #23262d }
.title { font-size: 26px; font-weight: bold }
.name { font-size: 17px; font-weight: bold; fill: currentColor }
.heading { font-weight: bold; fill: currentColor }
.note { font-size: 12px; fill: #686c75 }
.middle { text-anchor: middle }
.end { text-anchor: end }
.page { fill: #f4f2ed }
.card { fill: #fff; stroke: #e2dfd7 }
.grid { stroke: #eeece7 }
.axis { stroke: #9b9da3 }
.leader { fill: none; stroke: #9b9da3; stroke-dasharray: 1 3; stroke-linecap: round }
.press, .release { fill: none; stroke: currentColor; stroke-linejoin: round }
.press { stroke-width: 2.2 }
.release { stroke-width: 1.4; stroke-dasharray: 5 3 }
.wall { stroke: currentColor; stroke-width: 2.2; opacity: 0.3 }
.band { fill: currentColor; opacity: 0.18 }
.hatch { stroke: currentColor; opacity: 0.5 }
.solid { fill: currentColor; stroke: #fff; stroke-width: 1.5 }
.hollow { fill: #fff; stroke: currentColor; stroke-width: 1.8 }
.color-0 { color: #1f6fc5 }
.color-1 { color: #d1383d }
.color-2 { color: #14866d }
.color-3 { color: #b36b00 }
.color-4 { color: #8250c4 }
.color-5 { color: #c73e8f }
.color-6 { color: #4d5a68 }
.color-7 { color: #6b8412 }
</style>
