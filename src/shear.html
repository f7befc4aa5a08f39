<style>
  .lcs-positive { fill: #35a98a; fill-opacity: 0.4; stroke: #35a98a; stroke-linejoin: round; }
  .lcs-negative { fill: #9a76d6; fill-opacity: 0.4; stroke: #9a76d6; stroke-linejoin: round; }
</style>
