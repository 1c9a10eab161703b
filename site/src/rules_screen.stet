// How to play.
import ./example { Example }
import ./layout { Layout }

view RulesScreen() at "/rules" in Layout {
  <title>"How to play"</title>
  <article class="stack rules">
    <h1>"How to play"</h1>
    <p class="lede">
      "The host begins a line with a few digits, and you take turns adding a pair. The pair "
      <b>"3 2"</b>
      " claims that the whole line has exactly three twos."
    </p>
    <Example/>
    <h2>"Every digit counts"</h2>
    <p>
      "That includes the opening digits, everyone's pairs, and both digits of the claim itself. You may write a false claim, but never a pair that's already on the line."
    </p>
    <dl>
      <dt><span class="badge tone-exact">"true"</span></dt>
      <dd>"The count matches. It scores if it lasts until the round ends."</dd>
      <dt><span class="badge tone-short">"short"</span></dt>
      <dd>"The line has too few of that digit, so a later pair can make it true."</dd>
      <dt><span class="badge tone-over">"over"</span></dt>
      <dd>"The line has too many. Digits are never erased, so it's ruined for good."</dd>
    </dl>
    <h2>"Scoring"</h2>
    <p>
      "A round is one turn each. After every round, you collect a point for each of your claims that's true, however old it is. Whoever has the most points after the last round wins."
    </p>
    <h2>"The last word"</h2>
    <p>
      "Writing last in a round is a great advantage, so the lead moves on by one seat each round. With two players, whoever ends a round also begins the next."
    </p>
    <h2>"Matches"</h2>
    <p>
      "Seats don't have equal chances, so a host can choose a match, which has one game for each player. The host leads the first game, the second to sit down leads the second, and so on, until everyone has had each seat once. Each game begins as soon as the last one ends, on a fresh line from the same opening digits, so its pairs may be written again."
    </p>
    <p>
      "Your total is your points from all the games. After the last, the highest total wins the match, and a tie is a shared win. Games won don't matter."
    </p>
    <h2>"If someone stops playing"</h2>
    <p>
      "Once a player's time is up, the others may skip their turn. A player who resigns sits out the rest of the game, and can't win it. In a match, they resign from all of its games. If just one player is left, that player wins at once."
    </p>
    <p><a class="button primary" href="/practice">"Try a practice game"</a></p>
  </article>
}
