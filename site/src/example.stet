// A short game to step through, which shows how one pair changes the others.
import ../../share/duel { Duel }
import ../../share/line { Pair }
import ./claims
import ./digits { ClaimTile, OpeningDigits }

const writers = ["Ann", "Bo"]

data Step { pair: Pair, story: Text }

const steps: List<Step> = [
  Step {
    pair: Pair { count: 3, digit: 2 },
    story: "Ann claims three twos. The line had only two, but her claim brings the third, so it's true.",
  },
  Step {
    pair: Pair { count: 3, digit: 7 },
    story: "Bo claims three sevens, and is one short. The round ends, and Ann collects a point.",
  },
  Step {
    pair: Pair { count: 2, digit: 7 },
    story: "Bo leads the next round. His 7 makes his old claim true, and his 2 ruins Ann's.",
  },
  Step {
    pair: Pair { count: 5, digit: 2 },
    story: "Ann counts again, and claims five twos. The round ends with a point for each of them.",
  },
]

fn duel_at(step: Size) -> Duel {
  Duel {
    opening: [2, 7, 2],
    seats: 2,
    rounds: 2,
    turns: steps[..step + 1].map(it => :wrote(it.pair)),
  }
}

pub view Example() {
  var step: Size = 0
  live duel = duel_at(@step)
  live lit = steps[@step].pair.digit

  <section class="card stack example" aria-label="An example">
    <div class="tiles">
      <OpeningDigits digits={@duel.opening} lit={@lit}/>
      for shown in claims.claims_of(@duel) {
        <ClaimTile
          shown={shown}
          writer={writers[shown.seat]}
          lit={@lit}
          on.click={@step = shown.turn}
        />
      }
    </div>
    <div class="story">
      <p role="status">{steps[@step].story}</p>
      <button on.click={@step = (@step + 1) % steps.size}>
        if @step + 1 < steps.size { "Next move" } else { "Start over" }
      </button>
    </div>
  </section>
}
