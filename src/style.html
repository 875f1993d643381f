<style>
text { font: 14px Helvetica, Arial, sans-serif; fill: #16202c }
.title { font-size: 26px; font-weight: bold }
.note { fill: #566270 }
.tick { font-size: 11px; fill: #46515e }
.grid { stroke: #e8ecf1 }
.obstacle { fill: #cfd6df; stroke: #8894a2; stroke-width: 1.5 }
.number { fill: #566270; text-anchor: middle }
.post { fill: #fff; stroke: #16202c; stroke-width: 2 }
.place { font-weight: bold; text-anchor: middle; stroke: #fff; stroke-width: 4; paint-order: stroke }
</style>
