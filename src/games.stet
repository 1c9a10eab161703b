// What players are shown of their games.
import time
import server/backend { Now, User }
import ../share/duel { Duel }
import ../share/scoring
import ../share/series { Series }
import ../share/setup { Setup }
import ./access
import ./game { Game, Play }
import ./player_names
import ./rematch
import ./state { State }

pub data Player { key id: Text, name: Text }

// The page works out the colors and the scores from `duel`, which is none until the game begins.
pub data GameView {
  key id: Text,
  setup: Setup,
  code: Text,
  players: List<Player>,
  my_seat: Int,
  is_host: Bool,
  duel: Duel?,
  earlier: List<Duel>,  // These are the games of a match that came before `duel`.
  rematch: rematch.Offer,

  // This isn't a deadline, since a player's clock may not agree with the server's.
  time_left: time.Milliseconds,
}

export query one(user: User, db: State, now: Now, id: Text) -> GameView {
  claim succeeds == (db.game(id) is some(saved) and saved.players.has(user.id))
  claim if succeeds {
    db.game(id) is some(saved)
      and result.duel == saved.play?.duel
      and (if saved.play is some(play) { result.earlier == play.earlier })
      and result.setup == saved.setup
      and saved.players.get(result.my_seat) == user.id
  }

  shown(db, user, now, id, access.own_game(db, user.id, id))
}

// The games that are waiting or in play, newest first.
export query mine(user: User, db: State, now: Now) -> List<GameView> {
  access.own_games(db, user.id)
    .filter(((_, game)) => not game.is_over())
    .map(((id, game)) => shown(db, user, now, id, game))
}

fn shown(db: State, user: User, now: Moment, id: Str, game: Game) -> GameView {
  names = player_names.in_game(db, game)
  GameView {
    id,
    setup: game.setup,
    code: game.code,
    players: List.filled_by(names.size, seat => Player {
      id: game.players[seat],
      name: names[seat],
    }),
    my_seat: game.seat_of(user.id),
    is_host: game.is_hosted_by(user.id),
    duel: game.play?.duel,
    earlier: game.play?.earlier else [],
    rematch: rematch.offer_to(db, user.id, game),
    time_left: game.time_left(now),
  }
}

pub type Outcome = won | tied | lost | resigned

pub data PastGame {
  id: Text,
  title: Text,
  rivals: List<Text>,
  outcome: Outcome,
  is_match: Bool,
  points: Int,      // For a match, this is the total.
  best_score: Int,  // This is from a single game.
  last_turn: Moment,
}

export query finished(user: User, db: State) -> List<PastGame> {
  var past = List<PastGame>()
  for (id, game) in access.own_games(db, user.id) {
    (some(series), some(Play { turn_began, .. })) = (game.series(), game.play) else continue
    if not series.is_over() { continue }
    (seat, names) = (game.seat_of(user.id), player_names.in_game(db, game))
    past.push(PastGame {
      id,
      title: game.setup.title,
      rivals: names[..seat] + names[seat + 1..],
      outcome: outcome_for(series, seat),
      is_match: series.is_match(),
      points: scoring.total(series, seat),
      best_score: scoring.best_score(series, seat),
      last_turn: turn_began,
    })
  }

  past
}

fn outcome_for(series: Series, seat: Int) -> Outcome {
  require 0 <= seat < series.duel.seats
  spec is_winner = scoring.is_winner(series, seat)
  spec is_shared = any rival in 0..series.duel.seats {
    rival != seat and scoring.is_winner(series, rival)
  }

  claim (result is :resigned) == series.duel.resigned.has(seat)
  claim (result is :won) == (is_winner and not is_shared)
  claim (result is :tied) == (is_winner and is_shared)

  if series.duel.resigned.has(seat) { return :resigned }
  winners = scoring.winners(series)
  if not winners.has(seat) { :lost } else if winners.size > 1 { :tied } else { :won }
}
