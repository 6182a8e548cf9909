<style>
.tag { text-anchor: middle }
.carpet { fill: currentColor; fill-opacity: 0.12; stroke: currentColor; stroke-width: 2 }
.tint-0 { color: #5fc59a }
.tint-1 { color: #a98cf0 }
.tint-2 { color: #d5dbef }
.tint-3 { color: #b4cc58 }
.tint-4 { color: #5f8df5 }
</style>
