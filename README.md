# A Load Crosses the Span

`span` will animate a beam that bends as walkers cross it. So far it draws the worst moment.
