// Where an invitation's link or code leads.
import router
import ../../share/duel { max_seats }
import ../../src/lobby
import ./game_summary { GameSummary }
import ./layout { LiveLayout }
import ./player_name { PlayerAvatar }

view InvitationScreen(code: Text) at "/join/{code}" in LiveLayout {
  live invitation = await Server.lobby.invitation(code)

  <title>"Join {@invitation.setup.title}"</title>
  <div class="card stack room">
    <p class="eyebrow">"{@invitation.names[0]} invites you to play"</p>
    <GameSummary chosen={@invitation.setup}/>
    <ul class="list seats" aria-label="Players">
      for seat, name in @invitation.names key seat {
        <li><PlayerAvatar name={name}/><span class="name">{name}</span></li>
      }
    </ul>
    if @invitation.game_id is some(id) {
      <a class="button primary" href="/games/{id}">"Go to your seat"</a>
    } else if @invitation.names.size >= max_seats {
      <p class="alert">"All {max_seats} seats are taken."</p>
    } else {
      <button
        class="primary"
        on.click={
          id = await Server.lobby.take_seat(code, @invitation.setup)
          router.replace("/games/{id}")
        }
      >
        "Take a seat"
      </button>
    }
  </div>
}
