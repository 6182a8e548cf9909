<style>
.tag { text-anchor: middle }
.lost { color: #ff6b81; fill: none; stroke: currentColor; stroke-width: 2 }
.absent { stroke-dasharray: 5 4 }
.carpet { fill: currentColor; fill-opacity: 0.12; stroke: currentColor; stroke-width: 2 }
.band { fill: currentColor; fill-opacity: 0.12; stroke: currentColor }
.gathering { stroke: currentColor }
.tint-0 { color: #5fc59a }
.tint-1 { color: #a98cf0 }
.tint-2 { color: #d5dbef }
.tint-3 { color: #b4cc58 }
.tint-4 { color: #5f8df5 }
</style>
<rect class="band tint-0" x="641" y="617" width="36" height="18" rx="3"/>
<rect class="lost" x="1041" y="617" width="36" height="18" rx="3"/>
