// A game that hasn't begun, where the players gather.
import browser
import icons { Icon }
import router
import widgets/dialog
import widgets/toasts
import ../../share/setup { Setup }
import ../../src/games { GameView, Player }
import ../../src/lobby
import ../../src/moves
import ./change_settings { ChangeSettings }
import ./game_summary { GameSummary }
import ./player_name { PlayerAvatar }

pub view WaitingRoom(game_view: GameView) {
  // While the host is changing the settings, this is what they were when the form was opened.
  var setup_seen: Setup? = none

  fn open_form() {
    @setup_seen = game_view.setup
    Window.focus("settings-heading")
  }

  fn close_form() {
    @setup_seen = none
    Window.focus("change-settings")
  }

  fn leave() {
    await Server.lobby.leave(game_view.id)
    router.replace("/")
  }

  fn call_off() {
    question = "Call off {game_view.setup.title}?"
    if await dialog.confirm(question, accept: "Call it off", is_destructive: true) {
      await Server.lobby.call_off(game_view.id)
      router.replace("/")
    }
  }

  if @setup_seen is some(seen) {
    <ChangeSettings game_view={game_view} seen={seen} on.done={close_form()}/>
  } else {
    <div class="card stack room">
      <p class="eyebrow">"Waiting for players"</p>
      <GameSummary chosen={game_view.setup}/>
      if game_view.is_host {
        <div>
          <button id="change-settings" on.click={open_form()}>
            <Icon name={icons.pencil}/>
            "Change settings"
          </button>
        </div>
      }
      <InviteBox code={game_view.code}/>
      <ul class="list seats" aria-label="Players" tabindex="-1">
        for seat, player in game_view.players {
          <SeatRow game_view={game_view} seat={seat} player={player}/>
        }
      </ul>
      <div class="row">
        if game_view.is_host {
          <button
            class="primary"
            disabled={game_view.players.size < 2}
            on.click={
              await Server.moves.begin(game_view.id, game_view.players.map(player => player.id))
            }
          >
            "Begin the game"
          </button>
          if game_view.players.size < 2 { <p class="muted">"It takes at least two."</p> }
          <button class="ghost end" on.click={await call_off()}>"Call off"</button>
        } else {
          <p class="muted">"{game_view.players[0].name} will begin the game."</p>
          <button class="ghost end" on.click={await leave()}>"Leave"</button>
        }
      </div>
    </div>
  }
}

view InviteBox(code: Str) {
  fn copy_link() {
    if await Clipboard.write("{window.origin}/join/{code}") {
      toasts.show("Link copied. Send it to your friends.", kind: :success)
    } else {
      toasts.show("The link couldn't be copied. Give your friends the code.", kind: :error)
    }
  }

  <div class="row invite">
    <div>
      <small class="muted">"Invite friends with this game code"</small><strong>{code}</strong>
    </div>
    <button class="end" on.click={await copy_link()}><Icon name={icons.link}/>"Copy link"</button>
  </div>
}

view SeatRow(game_view: GameView, seat: Int, player: Player) {
  fn remove() {
    is_sure = await dialog.confirm(
      "Remove {player.name}?",
      detail: "They won't be able to come back to this game.",
      accept: "Remove them",
      is_destructive: true,
    )

    if is_sure { await Server.lobby.remove_player(game_view.id, player.id) }
  }

  <li>
    <PlayerAvatar name={player.name}/>
    <span class="name">{player.name}</span>
    if seat == 0 {
      <span class="badge">"Host"</span>
    } else if game_view.is_host {
      <button class="ghost small" aria-label="Remove {player.name}" on.click={await remove()}>
        "Remove"
      </button>
    }
  </li>
}
