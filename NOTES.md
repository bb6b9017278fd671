# Notes

## Open questions
- **Where is the block's top surface?** The spec doesn't say. We take the slices to be level and to arrive from the top down. The client may say which densities are air, and the surface is then the first cell in each column that isn't, so an uneven block gets true depths. Slices that cut the block upright have to be resliced first.
- **Do cells touch at an edge or a corner?** We say no: only cells that share a face touch. So a bone that's one cell thick and runs diagonally falls apart into specks.

## Rules that must always hold
1. Regions that join, even in a later slice, are reported as one piece, and regions that never touch are never reported as one.
2. Every cell in the bone range is counted exactly once, in a piece or among the specks, and no other cell is counted.
3. No piece is reported while it could still grow, not even when a scan is broken off.
4. A piece is reported as soon as it ends: in the reply to the first slice that doesn't continue it.
5. A piece's volume, box, center and depth are those of its cells. No part of it lies nearer the surface than its depth says.
6. The server's memory depends on the size of a slice, and not on how many slices have been sent.
7. What one client sends never changes another's results.
