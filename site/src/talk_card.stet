// The crew's conversation, under a heading for each round.
import browser
import icons { Icon }
import ../../src/talk { ShownMessage }

const batch_size = 100

pub view TalkCard(game_id: Text) {
  var sent_count = 0

  // Once someone reads back, this stops new messages from pushing out the old ones.
  var back_to: Size? = none
  live fetched = Server.talk.latest(game_id, batch_size, @back_to)

  // These stay on the screen while a longer list is fetched.
  var messages: List<ShownMessage>? = none
  live first_number = @messages?.first()?.number

  task show_fetched {
    restart on @fetched

    latest = @fetched else return
    if @first_number is some(number) and latest.first() is some(first) and first.number < number {
      // A browser doesn't keep the reader's place when a box grows at the very top.
      top = top_of(number)
      @messages = latest
      await next_draw()
      document.element("div#talk").scroll_top += top_of(number) - top
    } else {
      @messages = latest
    }
  }

  <div class="card talk">
    <h2>"Crew talk"</h2>
    <div
      id="talk"
      class="log"
      role="log"
      aria-label="Crew talk"
      tabindex="0"
      follow={@sent_count}
      on.scroll={if not event.is_following and @back_to is none { @back_to = @first_number }}
    >
      if @first_number is some(number) and number > 0 {
        <button class="link" on.click={@back_to = max(number - batch_size, 0)}>
          "Show earlier messages"
        </button>
      }
      if @messages is some(messages) { <Messages messages={messages}/> }
    </div>
    <form
      class="one-line"
      on.submit={
        await Server.talk.say(game_id, form)
        form.reset()
        @sent_count += 1
      }
    >
      <div>
        <input
          name="text"
          aria-label="Message"
          placeholder="Tell the crew…"
          autocomplete="off"
          required
        />
      </div>
      <button class="icon" aria-label="Send"><Icon name={icons.send_horizontal}/></button>
    </form>
  </div>
}

fn top_of(number: Int) -> F64 {
  drawn = document.get_element_by_id("message-{number}") else panic("that message is shown")
  drawn.get_bounding_client_rect().top
}

view Messages(messages: List<ShownMessage>) {
  if messages.is_empty() {
    <p class="muted">
      "Nobody has said anything yet. Comparing what you each tried is how you'll tell the spots apart."
    </p>
  }
  for i, message in messages {
    if i == 0 or messages[i - 1].stage != message.stage { <h3>{message.stage}</h3> }
    <p id="message-{message.number}" class="message">
      <b class={if message.seat is some(seat) { "seat-{seat}" } else { "muted" }}>
        {message.author}
      </b>
      " {message.text}"
    </p>
  }
}
