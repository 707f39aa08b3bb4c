<style>
  rect { fill: #fbf8f1 }
  text { font: 17px sans-serif; fill: #334; text-anchor: middle }
  path { stroke-linecap: round }
  .clear-space { fill: #2a9d8f18; stroke: #2a9d8f; stroke-dasharray: 8 6 }
  .frame { fill: #fff; stroke: #2a9d8f; stroke-width: 1.5 }
  .hull { fill: #fdf0cf; stroke: #e9a825; stroke-width: 2 }
  .marks { stroke: #2a9d8f80; stroke-width: 20 }
  .logo { stroke: #1d3557; stroke-width: 4.2 }
  .specks { stroke: #d1492e; stroke-width: 7 }
</style>
