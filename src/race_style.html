<style>
.wire { fill: none; stroke-width: 1.8; stroke-linejoin: round }
.wire.challenger { stroke-width: 3 }
.wire.illegal { stroke-dasharray: 6 5 }
.illegal { opacity: 0.55 }
.marks { stroke-width: 1.4 }
.bead circle { stroke: #fff; stroke-width: 1.5 }
.bead text { font-size: 11px; font-weight: bold; fill: #fff; text-anchor: middle }
.notch { stroke: #566270 }
.time { fill: #788491; text-anchor: middle }
.rank { font-weight: bold; text-anchor: end }
.height { fill: #3b7dd8 }
.motion { fill: #f5c02c }
.heat { fill: #b8352c }
</style>
