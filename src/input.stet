// Reads commands and slices from a connection. protocol.stet says what their bytes mean.
import server/listener { Connection }
import ./grid { Grid }
import ./protocol { Command, Format, Refusal }
import ./scan { Density }

pub fn read_command(edit connection: Connection) -> Command {
  connection.mark_idle()  // A shutdown doesn't wait for a connection that is between commands.
  protocol.parse_command(connection.read_line(protocol.max_command_size))
}

pub fn read_slice(edit connection: Connection, grid: Grid, format: Format) -> List<Density> {
  var densities = List<Density>()
  for y in 0..grid.height {
    densities.append(match format {
      :text => read_text_row(edit connection, grid, y)
      :u8 => protocol.decode_u8(connection.read_exact(grid.width))
      :u16le => protocol.decode_u16le(connection.read_exact(2 * grid.width))
    })
  }

  densities
}

fn read_text_row(edit connection: Connection, grid: Grid, y: Int) -> List<Density> {
  line = connection.read_line(protocol.max_row_size(grid.width))
  protocol.parse_row(line, grid.width) else {
    detail = "row {y} must have {grid.width} densities from 0 to 65535"
    fail Refusal { problem: :bad_slice, detail }
  }
}
