// The points that each player collected in each round.
import fields
import extra/data_table { Column }
import ../../share/duel { Duel }
import ../../share/scoring
import ./seating { Seating }

data SheetRow { seat: Int, player: Text, points: List<Int>, total: Int }

SheetRow is fields.Fields

pub view ScoreSheet(game: Duel, seats: Seating) {
  live rows = List.filled_by(game.seats, seat => SheetRow {
    seat,
    player: seats.who(seat),
    points: scoring.points_by_round(game, seat),
    total: scoring.score(game, seat),
  })

  live sheet = data_table.table(@rows, row => "{row.seat}", columns(game.rounds))

  <data_table.Table table={@sheet} label="Points by round" cards={false} class="pin-first sheet">
    view cell(row, field) {
      match field.to_int() {
        some(round) => if row.points.get(round) is some(points) { "{points}" } else { "·" }
        none => <b>{@sheet.cell_text(row, field)}</b>
      }
    }
  </data_table.Table>
}

// A round's column has the round's index for its field.
fn columns(rounds: Size) -> List<Column> {
  by_round = List.filled_by(rounds, round => {
    data_table.column("{round}", "R{round + 1}", numeric: true, has_data: false)
  })

  [data_table.column("player", "Points by round", sortable: false, width: 130)]
    + by_round
    + [data_table.column("total", "Total")]
}
