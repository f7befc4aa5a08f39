<style>
  .lcs-picture { font: 13px "Helvetica Neue", Arial, sans-serif; fill: #27313d; direction: ltr; white-space: normal; }
  .lcs-picture { letter-spacing: normal; word-spacing: normal; text-transform: none; text-shadow: none; }
  .lcs-paper { fill: #fbfaf6; }
  .lcs-title { font-size: 22px; font-weight: bold; }
  .lcs-caption { font-size: 15px; }
  .lcs-verdict { font-size: 16px; font-weight: bold; fill: #b3261e; }
  .lcs-note { font-size: 12px; fill: #69727d; }
  .lcs-middle, .lcs-force, .lcs-walker text { text-anchor: middle; }
  .lcs-end { text-anchor: end; }
  .lcs-ground { fill: #e9e4d6; }
  .lcs-unbent { stroke: #b4bac2; stroke-dasharray: 4 5; }
  .lcs-support { fill: #66727f; }
  .lcs-vacant { fill: #f5a54a; stroke: #f5a54a; }
  .lcs-bolt { fill: #fff; stroke: #27313d; stroke-width: 3; }
  .lcs-force { font-weight: bold; }
  .lcs-push { fill: #1d7a55; }
  .lcs-pull { fill: #7b3fb3; }
  .lcs-lifted { fill: #b85c00; }
  .lcs-alarm { fill: #b3261e; }
  .lcs-picture use { fill: none; stroke-linejoin: round; }
  .lcs-edge { stroke: #7a4f22; stroke-width: 10; }
  .lcs-face { stroke: #dba765; stroke-width: 7; }
  .lcs-rungs { stroke: #7d8b99; stroke-width: 10; stroke-dasharray: 4 26; stroke-dashoffset: -13; }
  .lcs-rail { stroke: #46566a; stroke-width: 3; }
  .lcs-walker path { fill: none; stroke: currentColor; stroke-width: 4.5; stroke-linecap: round; stroke-linejoin: round; }
  .lcs-walker .lcs-body { stroke-width: 10; }
  .lcs-walker circle, .lcs-walker text { fill: currentColor; }
  .lcs-heading { font-weight: bold; }
  .lcs-axis { stroke: #66727f; }
  .lcs-grid { stroke: #dfe1e2; }
  .lcs-now { fill: none; stroke: #27313d; stroke-width: 2.5; stroke-linejoin: round; }
  .lcs-sagging { fill: #4f9be0; fill-opacity: 0.4; stroke: #4f9be0; }
  .lcs-hogging { fill: #e0648b; fill-opacity: 0.4; stroke: #e0648b; }
  .lcs-track { fill: #f0ede4; }
  .lcs-w0 { color: #1f63b5; }
  .lcs-w1 { color: #b83a6b; }
  .lcs-w2 { color: #157f86; }
  .lcs-w3 { color: #8a6a0a; }
  .lcs-w4 { color: #5a4bb5; }
  .lcs-w5 { color: #4c7a1e; }
</style>
