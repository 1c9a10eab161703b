// The first screen, which lists a player's games.
import router
import ../../src/games
import ./layout { Shell }

view HomeScreen() at "/" in Shell {
  live my_games = await Server.games.mine()

  <header>
    <h1>"Your games"</h1>
    <JoinByCode/>
    <a class="button primary" href="/new">"New game"</a>
  </header>
  if @my_games.is_empty() { <p class="empty">"You have no games yet."</p> }
  <ul class="list">
    for game in @my_games { <li><a href="/games/{game.id}">{game.setup.title}</a></li> }
  </ul>
}

view JoinByCode() {
  var code = ""

  <form class="row" on.submit={router.push("/join/{@code.trim()}")}>
    <input aria-label="Game code" placeholder="Game code" autocomplete="off" value={edit @code}/>
    <button disabled={@code.is_blank()}>"Find game"</button>
  </form>
}
