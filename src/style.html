<style>
  svg { font: 13px "Helvetica Neue", Arial, sans-serif; }
  text { fill: #27313d; }
  .paper { fill: #fbfaf6; }
  .title { font-size: 22px; font-weight: bold; }
  .caption { font-size: 15px; }
  .verdict { font-size: 16px; font-weight: bold; fill: #b3261e; }
  .note { font-size: 12px; fill: #69727d; }
  .middle, .force, .walker text { text-anchor: middle; }
  .end { text-anchor: end; }
  .ground { fill: #e9e4d6; }
  .unbent { stroke: #b4bac2; stroke-dasharray: 4 5; }
  .support { fill: #66727f; }
  .vacant { fill: #f5a54a; stroke: #f5a54a; }
  .bolt { fill: #fff; stroke: #27313d; stroke-width: 3; }
  .force { font-weight: bold; }
  .push { fill: #1d7a55; }
  .pull { fill: #7b3fb3; }
  .lifted { fill: #b85c00; }
  .alarm { fill: #b3261e; }
  use { fill: none; stroke-linejoin: round; }
  .edge { stroke: #7a4f22; stroke-width: 10; }
  .face { stroke: #dba765; stroke-width: 7; }
  .rungs { stroke: #7d8b99; stroke-width: 10; stroke-dasharray: 4 26; stroke-dashoffset: -13; }
  .rail { stroke: #46566a; stroke-width: 3; }
  .walker path { fill: none; stroke: currentColor; stroke-width: 4.5; stroke-linecap: round; stroke-linejoin: round; }
  .walker .body { stroke-width: 10; }
  .walker circle, .walker text { fill: currentColor; }
  .heading { font-weight: bold; }
  .axis { stroke: #66727f; }
  .grid { stroke: #dfe1e2; }
  .now { fill: none; stroke: #27313d; stroke-width: 2.5; stroke-linejoin: round; }
  .sagging { fill: #4f9be0; fill-opacity: 0.4; stroke: #4f9be0; }
  .hogging { fill: #e0648b; fill-opacity: 0.4; stroke: #e0648b; }
  .track { fill: #f0ede4; }
  .w0 { color: #1f63b5; }
  .w1 { color: #b83a6b; }
  .w2 { color: #157f86; }
  .w3 { color: #8a6a0a; }
  .w4 { color: #5a4bb5; }
  .w5 { color: #4c7a1e; }
</style>
