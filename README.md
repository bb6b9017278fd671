# Bones Inside the Block

Before a fossil preparator picks at a block of rock, she wants to know where the bone lies. She sends this TCP server the slices of an X-ray scan, and it tells her the size, position and depth of each buried piece. It can also draw a map of how deep she can dig. It keeps only neighboring slices, so a scan can be far larger than memory.

## Running it
Build the server and start it:

    stet build
    tmp/main --listen 127.0.0.1:7070

Leave it running, and paste the examples below into bash in another terminal. There's no sign-in or encryption, so listen only where you trust the callers. Nothing is saved.

## Finding the pieces
A scan is a stack of level slices, from the top down, and each slice is a grid of densities. You say which densities are bone. Bone cells that share a face are in the same *region*, which is open until a slice doesn't continue it. It's then a *piece* if it has at least `min_volume` cells, and otherwise a *speck*. Each piece is described as soon as it ends, and specks are only counted.

This block has a sloping top, two branches that meet in a later slice, and a speck. Air is 0, rock is 4 and bone is 9.

    exec 3<>/dev/tcp/127.0.0.1/7070
    cat >&3 <<END
    scan width=5 height=2 bone=8..10 max_air=1 min_volume=2
    slice
    4 4 0 0 0
    4 4 0 0 0
    slice
    4 4 4 4 0
    4 4 4 4 0
    slice
    9 4 9 4 4
    4 4 4 4 4
    slice
    9 9 9 4 4
    4 4 4 4 9
    slice
    4 4 4 4 4
    4 4 4 4 4
    end
    END
    sed -E '/^(done|error) /q' <&3

It prints:

    ready
    ok z=0 open=0
    ok z=1 open=0
    ok z=2 open=2
    ok z=3 open=2
    piece id=1 volume=5 x=0..2 y=0..0 z=2..3 center=1.00,0.00,2.60 depth=1
    ok z=4 open=0
    done slices=5 bone_cells=6 pieces=1 piece_cells=5 specks=1 speck_cells=1

Each slice gets an `ok`, and `done` gives the totals. The two branches are one piece of 5 cells. Its measurements are in cells, counted from 0, with x along a row, y across the rows and z down the slices.
- `volume` is the number of cells, and `x`, `y` and `z` are the bounding box, including both ends.
- `center` is the mean position of the cells, to two places.
- `depth` is the fewest cells between any part of the piece and the surface straight above that part, so 0 means that it's exposed on top. The surface is the first cell in each column that isn't air. **Set `max_air` above any noise or packing over the block,** or that's taken for the surface, and the bone is shallower than it's said to be. With `max_air=none`, the surface is the top of the first slice.

## A map of how deep to dig
A map divides the block into squares, and says how much rock you can take off each with a coarse tool. To get one, give the size of a square as `map`, and say what counts as air with `max_air`. This is the same block, with a square for each column:

    exec 3<>/dev/tcp/127.0.0.1/7070
    cat >&3 <<END
    scan width=5 height=2 bone=8..10 max_air=1 min_volume=2 map=1
    slice
    4 4 0 0 0
    4 4 0 0 0
    slice
    4 4 4 4 0
    4 4 4 4 0
    slice
    9 4 9 4 4
    4 4 4 4 4
    slice
    9 9 9 4 4
    4 4 4 4 9
    slice
    4 4 4 4 4
    4 4 4 4 4
    end
    END
    sed -E '/^(done|error) /q' <&3

It prints:

    ready
    ok z=0 open=0
    ok z=1 open=0
    ok z=2 open=2
    ok z=3 open=2
    piece id=1 volume=5 x=0..2 y=0..0 z=2..3 center=1.00,0.00,2.60 depth=1
    ok z=4 open=0
    map y=0..0 2:1 3:1 1:1 - -
    map y=1..1 - - - - -
    done slices=5 bone_cells=6 pieces=1 piece_cells=5 specks=1 speck_cells=1

Each `map` line is a row of squares, with an entry for each square from x=0 up.

| Entry | Meaning |
|-|-|
| `D:ID` | You can take D cells off each of the square's columns, or D millimetres with `cell_mm`, straight down from that column's own surface. Piece ID is what stops you there |
| `-` | No piece is in the way, in the slices that were sent |
| `.` | No column in the square has a surface, since it's all air |

So there are 2, 3 and 1 cells of rock over piece 1.

**Specks aren't on the map, so bone that falls into specks isn't protected, unless `min_volume=1`.** The speck at x=4, y=1 above lies under a `-`. A bone that's one cell thick and runs diagonally falls apart into specks, since only faces touch.

A scan that's broken off gets no map. On the largest slices, a map takes a few seconds to draw.

Squares begin at x=0 and y=0, so those at the far edges may be smaller. With `map=2 margin=1` in place of `map=1`, the squares are 2 by 2, and one cell of rock is left above and beside the piece:

    map y=0..1 1:1 0:1 -

To be exact, each of a square's columns that has a surface is paired with each cell of a piece that's at most `margin` from it in both x and y, in whatever square. The pair allows the cell's z, less `margin`, less the z of the column's surface. Cavities count as rock. D is the least allowance, and ID is the piece that sets it, or the lowest id in a tie. A negative D is then written as 0.

## Millimetres
To get sizes and depths in millimetres, give the size of a cell along each axis, as `cell_mm=X,Y,Z`. In this block, the cells are 0.25 mm by 0.4 mm, and the slices are 0.21 mm apart:

    exec 3<>/dev/tcp/127.0.0.1/7070
    cat >&3 <<END
    scan width=4 height=1 bone=8..10 max_air=1 min_volume=2 map=1 cell_mm=0.25,0.4,0.21
    slice
    4 4 0 0
    slice
    4 4 4 4
    slice
    9 9 9 4
    end
    END
    sed -E '/^(done|error) /q' <&3

It prints:

    ready
    ok z=0 open=0
    ok z=1 open=0
    ok z=2 open=1
    piece id=1 volume=3 x=0..2 y=0..0 z=2..2 center=1.00,0.00,2.00 depth=1 size_mm=0.8,0.4,0.2 depth_mm=0.2
    map y=0..0 0.4:1 0.4:1 0.2:1 -
    done slices=3 bone_cells=3 pieces=1 piece_cells=3 specks=0 speck_cells=0

The piece and the map are now measured in millimetres.
- `size_mm` is how many cells the box spans along x, y and z, times the cell's size along each. It's rounded to the nearest tenth, with halves going up.
- `depth_mm` is `depth` times Z, and a map's D is its number of cells times Z. **These are rounded down to a tenth,** so they never promise more rock than there is. One cell of 0.29 mm reads 0.2, and 0.0 needn't mean that the bone is exposed.

Everything else stays in cells, including `map`, `margin`, `min_volume` and a map line's `y=`. The pieces, their ids and the totals are the same as without `cell_mm`.

## Sending a real scan
To stream a folder of raw 16-bit slices, whose names sort from the top down, put your own settings in these commands:

    exec 3<>/dev/tcp/127.0.0.1/7070
    {
      echo scan width=512 height=512 bone=30000..45000 max_air=5000 format=u16le
      for file in slices/*.raw; do
        echo slice bytes=$(($(wc -c <"$file")))
        cat "$file"
      done
      echo end
    } >&3 &
    sed -E '/^(done|error) /q' <&3

A typical slice takes about 10 ns for each cell, and the worst about ten times that, plus the time to send its pieces. For large slices, see "Choosing `STET_MEMORY`" below.

## The protocol
Commands and replies are lines of text. You needn't wait for a reply before you send more, but keep reading as you send. A connection carries any number of scans, one after another.

| Send | The reply |
|-|-|
| `scan NAME=VALUE …` | `ready` |
| `slice`, and then its densities as text, row by row | A `piece` line for each piece that this slice doesn't continue. Then `ok`, with the slice's number and how many regions are still open |
| `slice bytes=N`, and then N bytes of raw densities | The same. In a raw format, a slice gets `error bad_slice` if `bytes` is missing or isn't the size of a slice |
| `end` | A `piece` line for each piece that reaches the last slice. Then any `map` lines, and then `done`, with the totals |

| Setting | Meaning | Default |
|-|-|-|
| `width`, `height` | The size of a slice in cells, up to 4096 each | Required |
| `bone` | The densities that count as bone, as `LOW..HIGH`, including both. Densities run from 0 to 65535 | Required |
| `min_volume` | A finished region with fewer cells is a speck, which is counted but not described | 8 |
| `max_air` | The highest density that isn't part of the block. It has to be below `bone`, or `none` if the scan has no air | Required with `map`, and otherwise `none` |
| `format` | `text` is a line of numbers for each row. `u8` and `u16le` are one or two raw bytes for each cell, with nothing between or after the rows | `text` |
| `map` | Asks for a map, in squares of this many columns each way, from 1 to 4096. It needs `max_air`, and `min_volume` may then be at most 100 | No map |
| `margin` | How many cells of rock the map leaves above and beside each piece, from 0 to 100. It needs `map` | 0 |
| `cell_mm` | Asks for sizes and depths in millimetres. It's a cell's size along x, y and z, as `X,Y,Z`, or one number for all three. Each is above 0 and at most 10, in digits, perhaps with a point and one to six more | Only cells |

A problem gets `error CODE explanation`, and the connection is closed. The codes are `bad_command`, `bad_setting`, `bad_slice`, `unfinished`, `too_many_slices` (over 500,000), `too_long`, `too_large`, `out_of_memory`, `busy`, `idle` and `shutdown`. Pieces that were already reported stand, but a scan is only complete if it ends with `done`. If the connection is cut, ignore a last line that has no line ending.

**Read at least 1,000 bytes a second while replies are waiting,** which is about 13 piece lines. A reader is dropped after ten minutes with no progress, but its system only reports progress in steps, of up to about 360 KB. A receive buffer of over 6 MB may take larger steps, and need a faster pace. A client that sends nothing for ten minutes is told `idle`, even if it's still reading what it has already received.

**`bytes` is taken on trust, so measure it from the data that you send.** If fewer bytes follow, the slice is filled up with whatever you send next, and the pieces and totals may be wrong. A text slice's extra row is only noticed after the slice has been answered, so the pieces in that answer may be wrong.

## Choosing `STET_MEMORY`
Start the server with `STET_MEMORY` set, as in `STET_MEMORY=8G`, to limit its memory. Otherwise the limit is the container's or the machine's. **A scan can only use three quarters of it,** and this table allows for that. Multiply by `width` times `height`, since the number of slices doesn't matter.

| Bytes of `STET_MEMORY` for each cell of a slice | No map | With a map | For 4096 by 4096 |
|-|-|-|-|
| Plain rock, which is the least that's accepted | 20 | 68 | 320M, or 1088M with a map |
| Bone or random noise in a third of the cells | About 60 | About 100 | 960M, or 1600M |
| The worst slices | 300 | 360, plus 16 times `min_volume` | 4800M, or 7808M by default |

A scan that doesn't have the first row's memory gets `error too_large` in place of `ready`, with how much to set. One that's accepted may still run out on busier slices, and then gets `error out_of_memory`. Only the last row rules that out. To run several scans at once, set three times the sum of their figures in that row, or some may be told `busy`.

## What's proved
The compiler proves the rules below for every input, and `stet prove` checks that again.

These hold for a whole scan of any size, with any settings, after each slice and at its end. Their claims are in src/scan.stet, in the terms of src/block.stet, and those about a center are in src/measurements.stet.
- Every cell in the bone range is in exactly one region, and no other cell is in any. Bone cells that touch are in the same region, however late they meet, and no region reaches across a gap.
- A region's volume, box and sums of coordinates are just those of its cells. Its center is their mean, to the nearest hundredth.
- The surface is the first cell in each column that isn't air, and a region's depth is the least of its cells' depths below that. So you can dig that many cells straight down from the surface, anywhere, and not reach its bone. **A surface to one side may be nearer.**
- A region ends at the first slice that has no bone right below it, or at `end`, so never while it could grow, and never late. It's then reported once if it has at least `min_volume` cells, and is otherwise counted as a speck.
- The totals are the true numbers of slices, bone cells, pieces, specks and their cells.

These hold for each connection. Their claims are in src/scan_loop.stet and src/talk.stet.
- A connection's scan has the settings that were read, and gets each slice that was read, once. The slice's pieces are described before the next command is read, and `done` is written from that scan's totals.
- No raw slice is read unless its command gave a size, and that's the size of a slice.
- The replies so far are flushed before a map is drawn, and before a scan waits for room.
- A connection describes just the pieces that its scan finds, each once unless it's cut off first. The regions that are still open only become pieces after it has read `end`, so a scan that's broken off reports none of them.

A map is drawn from `map`, `margin`, and each column's surface and highest cell of a piece. The drawing is proved, but that it's given the right ones is only tested. The claim about `max_air` is in src/protocol.stet, and the others are in src/dig_map.stet and src/dig_map_spec.stet.
- No map is drawn unless `max_air` was among the settings that were read for its scan.
- The map has an entry for each square, and each entry follows the exact rule under "A map of how deep to dig", including ties, `-` and `.`.
- Taking D cells off a column removes none that's within `margin` of a piece in all of x, y and z. Under `-`, that's so at any depth.

Millimetres are proved from the box, or the depth in cells, that they're worked out from. The claims are in src/millimetres.stet and src/scan_loop.stet.
- A size is the nearest tenth to the box's true length along each axis, with halves going up.
- A depth in millimetres is never more than the depth in cells times Z, and is less than a tenth short of that.
- Each piece and map line is given the cell size that was read for its scan, or none if there was none.

The proofs begin with the settings, commands and densities as they were read, and stop at the numbers that a reply is written from. They don't show that an answer always comes, and they rely on the claims of Stet's own libraries. Indexes and overflow are checked at run time, where a failure would end just that connection.

## What's only tested
`stet test --scripts` runs the tests, and the examples on this page.
- Reading commands and densities is only tested, and so is writing and sending replies. That includes the pieces' ids and order, the numbers in `ok`, and that every row of a map is sent. Replies are compared with a flood fill of random blocks in each format, with densities up to 65535. The largest are 4096 cells wide or high, or 140,000 deep, and for those the number of open regions isn't compared.
- Finding each column's highest cell of a piece, and that piece's id, is only tested. So is handing those to the map, along with the scan's surface, `map` and `margin`. Whole maps of random blocks are compared with trying every column against every cell, and the other lines with those of a scan that has no map.
- Reading `cell_mm`, converting the right box and depth for each line, and writing the result are only tested. Random blocks with random cell sizes are compared with the flood fill, with and without a map.
- A slice that stops partway isn't used. To test that, the input is cut at each byte after a small scan has begun, and the commands for a folder are run on folders where one file is too short or too long.
- Clients don't affect each other's results. In the tests, they scan different blocks with different settings at once, and beside others that fail or leave.
- A reader that is slow, or pauses for under ten minutes, gets every line, however its input ends. slow/steady_reader.py tries that in real time.
- A shutdown is announced, and doesn't wait for a large slice or map. A map doesn't hold up other clients.
- Plain rock finishes in the memory that `too_large` asks for, and a scan that runs out is told so, even if it reads slowly.
- The largest scans don't overflow, and memory doesn't grow with the number of slices or pieces, with or without a map.
