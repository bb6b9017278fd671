# Notes

## Rules that must always hold
1. Regions that join, even in a later slice, are reported as one piece, and regions that never touch are never reported as one.
2. Every cell in the bone range is counted exactly once, in a piece or among the specks, and no other cell is counted.
3. A piece is reported as soon as it ends, in the reply to the first slice that doesn't continue it, or to `end`. It's never reported while it could still grow, not even when a scan is broken off.
4. No raw slice is used unless it came with a size, and that's the size of a slice.
5. A piece's volume, box, center and depth are those of its cells. No part of it lies nearer the surface straight above that part than its depth says, in cells or in millimetres. A surface to one side may be nearer.
6. The server's memory depends on the size of a slice, and not on how many slices have been sent, with or without a map.
7. What one client sends never changes another's results.
8. No map is drawn unless the scan has said what counts as air. Taking a square's D off any of its columns, in cells or in millimetres, straight down from the surface, removes no cell that's within the margin of a piece in all of x, y and z. Under `-`, that's so at any depth.
9. `map` and `cell_mm` only affect the scan that gives them, and never change which pieces are found, their ids or the totals. A map changes no other line of the replies, and a scan without `cell_mm` is answered wholly in cells.

## Other rules
- Pieces are numbered from 1 in each scan. Those that end together are in the order of their first cells in their last slice.
- A region that touches a side of the scan, or its last slice, is a piece or a speck like any other.
- A center's halves are rounded up.
- The error for an unknown setting lists all the settings.
- Air below the surface is a cavity, and counts toward a piece's depth as rock does.
- In format `u8`, a bone range that begins above 255 is refused, since it could find nothing.
- A command may have 256 bytes, and a row of text 256 more than 8 for each cell. Lines end in LF or CR LF, and a blank one is an error.
- A client may take ten minutes over one slice.
- A connection that has ended its input, or been refused, stays open until its last lines are received, so long as it keeps reading.
- A scan sets aside 224 bytes for each cell of a slice, which is enough for the worst slices. With a map it's 256, plus 12 times `min_volume` rounded up to an even number, so 352 by default. Scans share half of the server's memory, and one address gets half of that. A scan that's larger than its address's share, or than the whole, is let in as the only one there. One that finds no room within 5 seconds is told `busy`.
- `out_of_memory` follows the lines that had been sent, which may stop partway through a reply. A scan that's stopped in the middle of a line is only reset.
- `too_large` comes without waiting for room. A development build asks for a third more than README.md says.
- A shutdown doesn't wait for scans to end, and a scan can't be resumed. Busy connections get about 3 seconds, and are then told `shutdown`, even partway through a slice. One that's still being sent pieces or a map may be cut off instead, even in the middle of a line.
- The reply to `end`, with its pieces, begins once any map has been drawn. A shutdown may leave none of that reply, or stop it partway through the map, with no `done`.
