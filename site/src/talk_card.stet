// The crew's conversation, under a heading for each round.
import icons { Icon }
import ../../src/talk { ShownMessage }

const batch_size = 100

pub view TalkCard(game_id: Text) {
  var count: Size = batch_size
  var sent_count = 0
  live messages = Server.talk.latest(game_id, @count)

  <div class="card talk">
    <h2>"Crew talk"</h2>
    <div class="log" role="log" aria-label="Crew talk" tabindex="0" follow={@sent_count}>
      if @messages is some(messages) {
        if messages.first() is some(first) and first.number > 0 {
          <button class="link" on.click={@count += batch_size}>"Show earlier messages"</button>
        }
        <Messages messages={messages}/>
      }
    </div>
    <form
      class="one-line"
      on.submit={
        await Server.talk.say(game_id, form)
        form.reset()
        @sent_count += 1
      }
    >
      <div>
        <input
          name="text"
          aria-label="Message"
          placeholder="Tell the crew…"
          autocomplete="off"
          required
        />
      </div>
      <button class="icon" aria-label="Send"><Icon name={icons.send_horizontal}/></button>
    </form>
  </div>
}

view Messages(messages: List<ShownMessage>) {
  if messages.is_empty() {
    <p class="muted">
      "Nobody has said anything yet. Comparing what you each tried is how you'll tell the spots apart."
    </p>
  }
  for i, message in messages {
    if i == 0 or messages[i - 1].stage != message.stage { <h3>{message.stage}</h3> }
    <p class="message">
      <b class={if message.seat is some(seat) { "seat-{seat}" } else { "muted" }}>
        {message.author}
      </b>
      " {message.text}"
    </p>
  }
}
