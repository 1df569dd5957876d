// What a crew says to each other.
import server/backend { User }
import server/private_rows { Private }
import ../share/writing { Remark }
import ./access
import ./account
import ./game { Stage }
import ./state { Message, State }

pub data ShownMessage {
  key number: Int,
  author: Text,
  seat: Int?,  // none if the author has left
  stage: Text,
  text: Text,
}

// The last `count` messages, or as many more as reach the one numbered `back_to`, with the oldest
// first.
export query latest(
  user: User,
  db: State,
  id: Text,
  count: Size,
  back_to: Size?,
) -> List<ShownMessage> {
  player = access.player(db, user, id)
  needed = if back_to is some(first) {
    max(count, db.messages.count_under(id) - first)
  } else {
    count
  }

  access.messages(db, player, needed).map(((number, message)) => ShownMessage {
    number,
    author: account.name_of(db, message.author_id),
    seat: player.game.seat_of(message.author_id),
    stage: message.stage.title(),
    text: message.text,
  })
}

export mutation say(user: User, edit db: State, id: Text, text: Remark) {
  // This can see the caller's own nudges, and the whole crew reads what it saves. So that's only
  // what they wrote, under a stage of the game.
  claim identical(db, State { ..old db, messages: db.messages })
  claim every key: (Text, Int) {
    db.messages.row(key) == (old db).messages.row(key) or any stage: Stage {
      db.messages.row(key) == Private(id, Message { author_id: user.id, stage, text })
    }
  }

  player = access.player(db, user, id)
  message = Message { author_id: user.id, stage: access.stage_of(db, player), text }
  db.messages.insert((id, db.messages.count_under(id)), Private(id, message))
}
