// What a visitor sees before they sign in.
import router
import ../../share/sky { Cell, Picture }
import ./how_to_play { Basics }
import ./sign_in { SignInForm }
import ./sky_chart { SkyChart }

// A picture from a made-up game, given the x and y of each spot.
fn example(points: [(Int, Int)]) -> Picture {
  sky.picture_of(points.map(((x, y)) => Cell { x, y }))
}

pub view Welcome() {
  <main class="welcome">
    <div class="pitch">
      <hgroup>
        <h1>"Which spot " <em>"is mine?"</em></h1>
        <p>
          "A telescope puzzle for up to six friends. Everyone nudges a mirror at once, and nobody knows which light is theirs."
        </p>
      </hgroup>
      if router.segments().first() == "join" {
        <p class="alert primary">
          "You've been invited to a game. Sign in, or create an account, to take your seat."
        </p>
      }
      <SignInForm/>
    </div>
    <div class="example" inert>
      <SkyChart
        picture={example([(-2, 1), (0, 0), (0, 0), (1, 2), (2, -1), (-1, -2)])}
        previous={example([(-2, 2), (0, 0), (1, 0), (1, 2), (3, -1), (-1, -2)])}
        radius={3}
        on.pick={}
      ></SkyChart>
    </div>
    <div class="rules"><Basics/></div>
  </main>
}
