<style>
text { font-family: "Helvetica Neue", Arial, "Liberation Sans", sans-serif; fill: #eef1fa }
.title { font-weight: bold }
.note { fill: #a3adcc }
.tally { font-weight: bold; fill: #ffc94d; text-anchor: end }
.centered { text-anchor: middle }
.arrival { fill: #ffc94d; text-anchor: middle }
.initial { font-weight: bold; fill: #141a30; text-anchor: middle }
.backdrop { fill: #141a30 }
.panel { fill: #1c2442 }
.home { fill: #303b66 }
.limb { fill: none; stroke: currentColor; stroke-width: 5; stroke-linecap: round }
.link { fill: none; stroke-width: 3; stroke-linecap: round }
.faint { opacity: 0.35 }
.faint, .carried { stroke: #ffc94d; marker-end: url(#carried-tip) }
.held { stroke: #ffc94d }
.key { stroke: #ff6b81; marker-end: url(#key-tip) }
.dependent { fill: none; stroke: #ff6b81; stroke-width: 3 }
.canceled { fill: none; stroke: #ff6b81; stroke-width: 3; stroke-linecap: round }
.leader { stroke: #ff6b81; stroke-width: 1.5; stroke-dasharray: 1.5 3 }
.ring { fill: none; stroke: #ff6b81; stroke-width: 2 }
.row, .heading { text-anchor: end }
.rule { stroke: #303b66 }
.now { stroke: #eef1fa; stroke-width: 1.5 }
.meeting { fill: none; stroke: #7180b0; stroke-width: 2; marker: url(#dot) }
.waiting { stroke: #3f8fb0; stroke-width: 6 }
.ready { stroke: #7d6a3e; stroke-width: 12 }
</style>
<defs>
<marker id="carried-tip" viewBox="0 0 10 10" refX="7" refY="5" markerWidth="4" markerHeight="4" orient="auto"><path d="M0 0 10 5 0 10z" fill="#ffc94d"/></marker>
<marker id="key-tip" viewBox="0 0 10 10" refX="7" refY="5" markerWidth="4" markerHeight="4" orient="auto"><path d="M0 0 10 5 0 10z" fill="#ff6b81"/></marker>
<marker id="dot" viewBox="-1 -1 2 2" markerWidth="3.5" markerHeight="3.5"><circle r="1" fill="#7180b0"/></marker>
<g id="body" fill="currentColor"><circle cy="-52" r="10"/><rect x="-11" y="-40" width="22" height="27" rx="8"/><path d="M-3.5-54v1M3.5-54v1M-3-48.5q3 2.5 6 0" fill="none" stroke="#141a30" stroke-width="1.8" stroke-linecap="round"/></g>
</defs>
