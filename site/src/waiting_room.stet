// A game that hasn't begun, where the players gather.
import avatar { Avatar }
import ../../share/setup { Setup }
import ../../src/games { GameView }
import ./digits { OpeningDigits }

pub view WaitingRoom(game: GameView) {
  <div class="card stack room">
    <GameSummary chosen={game.setup}/>
    <ul class="list seats" aria-label="Players">
      for seat, player in game.players {
        <li>
          <Avatar name={player.name}/>
          <span class="name">{player.name}</span>
          if seat == 0 { <span class="badge">"Host"</span> }
        </li>
      }
    </ul>
  </div>
}

pub view GameSummary(chosen: Setup) {
  <hgroup>
    <h1>{chosen.title}</h1>
    <p>"{chosen.rounds.with_noun("round", "rounds")} · {chosen.pace.label} for a turn"</p>
  </hgroup>
  <OpeningDigits digits={chosen.opening}/>
}
