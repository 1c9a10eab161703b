// The points that each player collected in each round of a game, or in each game of a match.
import fields
import extra/data_table { Column }
import ../../share/scoring
import ../../share/series { Series }
import ./player_name { PlayerName }
import ./seating { Seating }

data SheetRow { seat: Int, player: Text, points: List<Int>, total: Int }

SheetRow is fields.Fields

pub view ScoreSheet(series: Series, seats: Seating) {
  live rows = List.filled_by(series.duel.seats, seat => SheetRow {
    seat,
    player: seats.who(seat),
    points: scoring.points_by_round(series.duel, seat),
    total: scoring.score(series.duel, seat),
  })

  // In a match, a total is of all its games.
  live sum_label: Text = if series.is_match() { "Game {series.earlier.size + 1}" } else { "Total" }

  <Sheet
    label="Points by round"
    rows={@rows}
    headings={List.filled_by(series.duel.rounds, round => "R{round + 1}")}
    sum_label={@sum_label}
    class="sheet"
  />
}

pub view MatchSheet(series: Series, seats: Seating) {
  live rows = List.filled_by(series.duel.seats, seat => SheetRow {
    seat,
    player: seats.who(seat),
    points: series.duels().map(duel => scoring.score(duel, seat)),
    total: scoring.total(series, seat),
  })

  <Sheet
    label="Points by game"
    rows={@rows}
    headings={List.filled_by(series.duel.seats, index => "G{index + 1}")}
    sum_label="Total"
    class="match-sheet"
  />
}

view Sheet(label: Str, rows: List<SheetRow>, headings: [Text], sum_label: Str, ...div) {
  live sheet = data_table.table(rows, row => "{row.seat}", columns(label, headings, sum_label))

  <data_table.Table table={@sheet} label={label} cards={false} class="pin-first" ...>
    view cell(row, field) {
      match field.to_int() {
        some(index) => if row.points.get(index) is some(points) { "{points}" } else { "·" }
        none if field == "player" => <b><PlayerName name={row.player}/></b>
        none => <b>{@sheet.cell_text(row, field)}</b>
      }
    }
  </data_table.Table>
}

// The column of a round or a game has its index for its field.
fn columns(label: Str, headings: [Text], sum_label: Str) -> List<Column> {
  by_index = List.filled_by(headings.size, index => {
    data_table.column("{index}", headings[index], numeric: true, has_data: false)
  })

  [data_table.column("player", label, sortable: false, width: 130)]
    + by_index
    + [data_table.column("total", sum_label)]
}
