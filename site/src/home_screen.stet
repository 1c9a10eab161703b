// The first screen, which lists a player's games.
import icons { Icon }
import router
import ../../share/invite_code
import ../../src/games
import ./game_card { GameCard }
import ./game_views
import ./layout { LiveLayout }
import ./past_games { PastGames }

view HomeScreen() at "/" in LiveLayout {
  live open_games = await Server.games.mine()
  live past = await Server.games.finished()
  live my_turns = @open_games.count(game_view => game_views.is_my_turn(game_view))

  if @my_turns > 0 { <title>"({@my_turns}) Your turn"</title> }
  <header>
    <h1>"Your games"</h1>
    <JoinByCode/>
    <a class="button primary" href="/new"><Icon name={icons.plus}/>"New game"</a>
  </header>
  if @open_games.is_empty() {
    <div class="empty">
      <b>
        if @past.is_empty() { "You have no games yet." } else { "You have no games going." }
      </b>
      <p>"Begin a line and send your friends its link, or enter a code that you've been given."</p>
      <p>
        "New to it? "
        <a href="/rules">"Read how to play"</a>
        ", or "
        <a href="/practice">"practice first"</a> "."
      </p>
    </div>
  } else {
    <ul class="cards">
      for game_view in @open_games.sorted_by(it => not game_views.is_my_turn(it)) {
        <GameCard game_view={game_view}/>
      }
    </ul>
  }
  if not @past.is_empty() { <PastGames past={@past}/> }
}

view JoinByCode() {
  var code = ""

  <form class="row" on.submit={router.push("/join/{invite_code.normalized(@code)}")}>
    <input aria-label="Game code" placeholder="Game code" autocomplete="off" value={edit @code}/>
    <button disabled={@code.is_blank()}>"Find game"</button>
  </form>
}
