// A player's record, and the games that they've finished.
import fields
import locale
import extra/data_table
import ../../src/games { Outcome, PastGame }
import ./words

data PastRow {
  id: Text,
  title: Text,
  rivals: Text,
  is_match: Bool,
  outcome: Outcome,
  points: Int,
  day: Moment,
}

PastRow is fields.Fields

table wording(outcome: Outcome) -> Str {
  :won      => "Won"
  :tied     => "Shared win"
  :lost     => "Lost"
  :resigned => "Resigned"
}

pub view PastGames(past: List<PastGame>) {
  live rows = past.map(it => PastRow {
    id: it.id,
    title: it.title,
    rivals: words.listed(it.rivals),
    is_match: it.is_match,
    outcome: it.outcome,
    points: it.points,
    day: it.last_turn,
  })

  live columns = [
    data_table.column("title", "Game", cell_class: "wrap"),
    data_table.column("rivals", "Against", cell_class: "wrap"),
    data_table.column("outcome", "Result"),
    data_table.column("points", "Your points"),
    data_table.column("day", "Last turn"),
  ]

  live listing = data_table.table(@rows, row => row.id, @columns, default_sort: "-day")

  <section class="stack">
    <h2>"Finished games"</h2>
    <dl class="stats">
      <div><dt>"Played"</dt><dd>"{past.size}"</dd></div>
      <div><dt>"Won"</dt><dd>"{past.count(it => it.outcome is :won | :tied)}"</dd></div>
      <div><dt>"Best score"</dt><dd>"{past.map(it => it.best_score).max() else 0}"</dd></div>
    </dl>
    <data_table.Table table={@listing} label="Finished games">
      view cell(row, field) {
        match field {
          "title" => {
            <a class="row-link" href="/games/{row.id}">{row.title}</a>
            if row.is_match { <small class="muted">"A match"</small> }
          }
          "outcome" => <span class="badge" class.success={row.outcome is :won | :tied}>
            {wording(row.outcome)}
          </span>
          "day" => "{locale.date_time(row.day)}"
          else => "{@listing.cell_text(row, field)}"
        }
      }
    </data_table.Table>
    if @listing.page_count > 1 { <data_table.Footer table={@listing}/> }
  </section>
}
