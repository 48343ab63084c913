<style>
svg { font-family: Helvetica, Arial, "Liberation Sans", sans-serif; }
text { fill: #22303a; font-size: 12px; }
.paper { fill: #f3f0e9; }
.card { fill: #ffffff; stroke: #dcd7cb; }
.band { fill: #f8f6f1; }
.title { font-size: 26px; font-weight: bold; }
.heading { font-size: 18px; font-weight: bold; }
.label { font-weight: bold; }
.quiet { fill: #68737b; }
.centered { text-anchor: middle; }
.door { fill: none; stroke: #56646e; stroke-width: 1.3; }
.staff-door { fill: none; stroke: #56646e; stroke-width: 1.3; stroke-dasharray: 5 4; }
.room rect { stroke: #56646e; stroke-width: 1; }
.room text { text-anchor: middle; }
.common rect { stroke: #22303a; stroke-width: 2.4; }
.service rect { stroke-dasharray: 2 2; }
.service text { font-style: italic; }
.shade-0 rect { fill: #ffffff; }
.shade-1 rect { fill: #e3f0f4; }
.shade-2 rect { fill: #b9dbe6; }
.shade-3 rect { fill: #7fbbd1; }
.shade-4 rect { fill: #236f92; }
.shade-4 text { fill: #ffffff; }
.small-loop { fill-opacity: 0.16; stroke-width: 3.5; }
.for-all { fill: #3fae6a; stroke: #93d6aa; }
.through-private { fill: #b4b4b4; stroke: #c6c6c6; }
.for-staff { fill: #f0b323; stroke: #f7d98b; }
.tints { opacity: 0.12; }
.tint { stroke: none; }
.loop { fill: none; stroke-width: 8; stroke-linejoin: round; }
.halo { fill: none; stroke: #d1342b; stroke-width: 3; }
.badge circle { stroke: #ffffff; stroke-width: 1.5; }
.badge path { fill: none; stroke: #ffffff; stroke-width: 2; stroke-linecap: round; stroke-linejoin: round; }
.passage circle { fill: #d1342b; }
.behind_private circle { fill: #e0701a; }
.buried circle { fill: #7a4bb3; }
.out_of_reach circle { fill: #22303a; }
.depth-limit { fill: none; stroke: #7a4bb3; stroke-width: 1; stroke-dasharray: 1 4; stroke-linecap: round; }
</style>
