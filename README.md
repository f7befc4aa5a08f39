# A Load Crosses the Span

`span` animates a beam that bends as walkers cross it, and freezes on the worst moment.
