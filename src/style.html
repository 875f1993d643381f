<style>
text { font: 14px Helvetica, Arial, sans-serif; fill: #16202c }
.title { font-size: 26px; font-weight: bold }
.note { fill: #566270 }
.tick { font-size: 11px; fill: #46515e }
.grid { stroke: #e8ecf1 }
.obstacle { fill: #cfd6df; stroke: #8894a2; stroke-width: 1.5 }
.number { fill: #566270; text-anchor: middle }
.wire { fill: none; stroke-width: 1.8; stroke-linejoin: round }
.wire.challenger { stroke-width: 3 }
.wire.illegal { stroke-dasharray: 6 5 }
.illegal { opacity: 0.55 }
.marks { stroke-width: 1.4 }
.post { fill: #fff; stroke: #16202c; stroke-width: 2 }
.place { font-weight: bold; text-anchor: middle; stroke: #fff; stroke-width: 4; paint-order: stroke }
.bead circle { stroke: #fff; stroke-width: 1.5 }
.bead text { font-size: 11px; font-weight: bold; fill: #fff; text-anchor: middle }
.notch { stroke: #566270 }
.time { fill: #788491; text-anchor: middle }
.rank { font-weight: bold; text-anchor: end }
.height { fill: #3b7dd8 }
.motion { fill: #f5c02c }
.heat { fill: #b8352c }
</style>
