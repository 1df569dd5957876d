// Where an invitation's link leads.
import router
import ../../src/crew
import ./layout { Shell }
import ./names

view JoinScreen(code: Text) at "/join/{code}" in Shell {
  live invitation = await Server.crew.invitation(code)

  <title>"Join {names.isolated(@invitation.name)}"</title>
  <main class="flow narrow">
    <div class="card stack">
      <hgroup>
        <p>"{names.isolated(@invitation.host)} invites you to"</p>
        <h1>{@invitation.name}</h1>
      </hgroup>
      <p>"The crew so far: {names.list(@invitation.crew)}."</p>
      if @invitation.joined_id is some(id) {
        <a class="button primary" href="/games/{id}">"Go to the game"</a>
      } else if @invitation.refusal is some(reason) {
        <p class="alert warning">{reason}</p>
      } else {
        <button
          class="primary"
          on.click={
            id = await Server.crew.join(code)
            router.replace("/games/{id}")
          }
        >
          "Take a seat"
        </button>
      }
    </div>
  </main>
}
