// The first screen, which lists a player's games.
import ../../src/games
import ./layout { Shell }

view HomeScreen() at "/" in Shell {
  live my_games = await Server.games.mine()

  <header>
    <h1>"Your games"</h1>
    <a class="button primary" href="/new">"New game"</a>
  </header>
  if @my_games.is_empty() { <p class="empty">"You have no games yet."</p> }
  <ul class="list">
    for game in @my_games { <li><a href="/games/{game.id}">{game.setup.title}</a></li> }
  </ul>
}
