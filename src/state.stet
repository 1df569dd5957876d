// What the server saves, and the rules that it follows. Rows are held in memory, and each change is
// synced to a log on disk before the reply is sent.
part rules

import server/members
import server/private_rows { Private }
import server/saved_state
import server/store
import ../share/guess { Guess }
import ../share/writing { Remark }
import ./game { Game, Stage }
import ./puzzle { Puzzle }
import ./roles { Role }

// A form shows the message that follows each `where`.
pub type UserName = Text
  where not it.is_blank() and it.char_count() <= 100, "Enter a name of up to 100 characters."

pub data Message { author_id: Text, stage: Stage, text: Remark }

pub data Note { number: Int, stage: Stage, text: Remark }
pub data Notebook { notes: List<Note> = [], notes_written: Int = 0, guesses: List<Guess> = [] }

pub fn Notebook.guess_about(self, mirror: Int) -> Guess {
  claim result.mirror == mirror and (result.tag is none or @guesses.has(result))

  @guesses.first_where(guessed => guessed.mirror == mirror) else Guess { mirror }
}

pub data GameIndexes {
  player: store.Index<Text>,
  code: store.Index<Text>,
  rematch_of: store.Index<Text>,
}

pub GameIndexes is store.Indexes<Text, Game> {
  fn add_keys(edit self, _id: Text, saved: Game) {
    @code.add_unique(saved.code)
    if saved.rematch is some(rematch) { @rematch_of.add_unique(rematch.earlier_id) }
    for player_id in saved.player_ids() { @player.add(player_id) }
  }
}

pub type State {
  // By user id. Show these to others, and not email addresses.
  pub names: store.Table<Text, UserName> = store.Table(),
  pub games: store.Table<Text, Game, store.InMemory, GameIndexes> = store.Table(),  // by id

  // By game id, which is also the row's owner.
  pub puzzles: store.Table<Text, Private<Puzzle>> = store.Table(),

  // By game id, which is the owner, and then in the order that they were sent, from 0.
  pub messages: store.Table<(Text, Int), Private<Message>> = store.Table(),

  // By game id and then user id, which is the owner.
  pub notebooks: store.Table<(Text, Text), Private<Notebook>> = store.Table(),
}

pub State is store.Tables

pub const database = saved_state.Database<State>.new()

// Users sign in with an email address that they've shown is theirs. Their session is in a cookie.
pub const store_options: saved_state.Options = saved_state.Options {
  members: members.Options {
    token_transport: :cookie,
    names: :confirmed_emails,
    // So that an admin who leaves can be removed by another. Any admin can then demote or disable
    // the rest, so say that in your README.
    top_role: Role.admin.rank(),
  },
}

pub State is saved_state.Stored {
  keeps_members = true
  keeps_jobs = true
  staff_role = Role.staff.rank()  // The lowest rank for an export that takes `Staff`.

  // This runs after every change, whichever mutation, job or sign-up made it. If a rule is broken,
  // nothing is saved. state.tests breaks each one on purpose.
  fn rules(before: State, after: State, edit tx: saved_state.Tx) {
    State { names, games: _, puzzles: _, messages: _, notebooks: _ } = after

    only_own_name = names.all_changes(before.names, (member_id, _, _) => member_id == tx.user_id)
    tx.guard_rule(
      "only staff can set someone else's name",
      only_own_name or tx.role >= Role.staff.rank(),
    )

    (user_id, now) = (copy tx.user_id, tx.now)
    kept_host = tx.keeps_rule(
      "nobody makes a game in someone else's name",
      hosts_only_as_self(before, after, user_id),
    )
    proved require kept_host

    kept_rest = tx.keeps_rule(
      "a change of host is timed, and changes nothing else",
      changes_host_alone(before, after, now),
    )
    proved require kept_rest

    kept_wait = tx.keeps_rule(
      "the role is handed over, or taken by a player who has locked in and waited",
      takes_over_only_after_wait(before, after, user_id, now),
    )
    proved require kept_wait

    kept_seats = tx.keeps_rule(
      "nobody is put in a game by someone else",
      seats_only_self(before, after, user_id),
    )
    proved require kept_seats

    kept_game = tx.keeps_rule(
      "only the host can change a game, apart from one's own seat",
      leaves_game_to_host(before, after, user_id),
    )
    proved require kept_game

    kept_start =
      tx.keeps_rule("a game starts with nothing played or chosen", starts_fresh(before, after))
    proved require kept_start

    kept_promise =
      tx.keeps_rule("a deal is what the lobby promised", deals_as_promised(before, after))
    proved require kept_promise

    kept_fairness =
      tx.keeps_rule("a deal can be won within its rounds", deals_fairly(before, after))
    proved require kept_fairness

    kept_deal = tx.keeps_rule("the mirrors stay as they were dealt", keeps_deals(before, after))
    proved require kept_deal

    kept_history =
      tx.keeps_rule("past rounds and finished games never change", keeps_history(before, after))
    proved require kept_history

    kept_choices = tx.keeps_rule(
      "a round is played from everyone's own choice",
      chooses_only_for_self(before, after, user_id),
    )
    proved require kept_choices

    kept_times =
      tx.keeps_rule("a picture's time is when it appeared", times_pictures(before, after, now))
    proved require kept_times

    kept_ending = tx.keeps_rule(
      "only the host ends a game early",
      leaves_ending_to_host(before, after, user_id),
    )
    proved require kept_ending

    kept_extra_rounds = tx.keeps_rule(
      "only the host adds rounds, and none is taken away",
      leaves_extra_rounds_to_host(before, after, user_id),
    )
    proved require kept_extra_rounds

    kept_settings =
      tx.keeps_rule("a game's settings are fixed once it starts", keeps_settings(before, after))
    proved require kept_settings

    kept_players =
      tx.keeps_rule("a seat remembers everyone who has had it", remembers_players(before, after))
    proved require kept_players

    kept_crew =
      tx.keeps_rule("a finished game's crew stays as it is", keeps_finished_games(before, after))
    proved require kept_crew

    kept_sharing = tx.keeps_rule(
      "only a seat's player shares its nudges, and none is taken back",
      shares_only_own_nudges(before, after, user_id),
    )
    proved require kept_sharing

    kept_switches = tx.keeps_rule(
      "a seat's switch goes off when its player goes",
      stops_sharing_for_leavers(before, after),
    )
    proved require kept_switches

    kept_pins = tx.keeps_rule(
      "only a seat's player changes its pins, by copying their own guess",
      pins_only_own_guesses(before, after, user_id),
    )
    proved require kept_pins

    kept_talk = tx.keeps_rule(
      "only the crew talks, each in their own name",
      talks_only_as_self(before, after, user_id),
    )
    proved require kept_talk

    kept_notebooks = tx.keeps_rule(
      "only its owner writes in a notebook",
      writes_only_own_notebook(before, after, user_id),
    )
    proved require kept_notebooks
  }

  // These run after every change too, and on all the rows when another build may have saved them.
  fn invariants(before: State, after: State, edit checks: saved_state.Checks) {
    kept_fit =
      checks.keeps_rule("a game's seats match its puzzle", games_fit_puzzles(before, after))
    proved require kept_fit

    kept_one_seat =
      checks.keeps_rule("nobody has had two seats in a game", gives_one_seat_each(before, after))
    proved require kept_one_seat

    kept_host = checks.keeps_rule("the host has a seat", keeps_hosts_seated(before, after))
    proved require kept_host
  }
}
