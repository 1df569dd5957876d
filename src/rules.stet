// The rules that every change to the store has to follow, whichever mutation made it. Each of these
// says whether a change from `before` to `after`, made for `user_id` at the time `now`, follows one
// of them. `was` and `edited` are one game or puzzle, before and after that change.
part of state

fn opened<T: Copy + Owned>(stored: Private<T>) -> T {
  copy stored.read(private_rows.read_as(stored.owner)) else panic("that's its owner")
}

// ## Games

fn hosts_only_as_self(before: State, after: State, user_id: Str) -> Bool {
  after.games.all_changes(before.games, (_, old_game, new_game) => {
    old_game is not none or (new_game is some(made) and made.host_id == user_id)
  })
}

// Whether `rule` holds for each game whose host, or the time of that change, has been edited.
fn all_host_changes(before: State, after: State, rule: fn(Text, Game, Game) -> Bool) -> Bool {
  after.games.all_changes(before.games, (id, old_game, new_game) => {
    was = old_game else return true
    edited = new_game else return true
    (edited.host_id == was.host_id and edited.host_changed == was.host_changed)
      or rule(id, was, edited)
  })
}

// The time can't be edited by itself, which would let a host put off being replaced.
fn changes_host_alone(before: State, after: State, now: Moment) -> Bool {
  all_host_changes(before, after, (_, was, edited) => {
    edited.host_id != was.host_id
      and edited == Game { ..was, host_id: edited.host_id, host_changed: now }
  })
}

fn takes_over_only_after_wait(before: State, after: State, user_id: Str, now: Moment) -> Bool {
  all_host_changes(before, after, (id, was, edited) => {
    if was.host_id == user_id { return true }
    seat = was.seat_of(user_id) else return false
    played = opened(before.puzzles.get(id) else return false)
    edited.host_id == user_id
      and played.outcome() is :under_way
      and played.has_choice_from(seat)
      and is_ten_minutes_past(played.latest_picture_time(), now)
      and is_ten_minutes_past(was.host_changed, now)
  })
}

// This doesn't use `Game.has_waited` or its constant, so that one slip can't be in both.
fn is_ten_minutes_past(event: Moment?, now: Moment) -> Bool {
  event is not some(then) or then <= now - 10m
}

fn seats_only_self(before: State, after: State, user_id: Str) -> Bool {
  after.games.all_changes(before.games, (_, old_game, new_game) => {
    edited = new_game else return true
    edited.seats.all(seat => {
      id = seat.player_id else return true
      id == user_id or (old_game is some(was) and was.seats.any(earlier => earlier.player_id == id))
    })
  })
}

fn leaves_game_to_host(before: State, after: State, user_id: Str) -> Bool {
  after.games.all_changes(before.games, (_, old_game, new_game) => {
    was = old_game else return true
    edited = new_game else return was.host_id == user_id

    // `changes_host_alone` and `takes_over_only_after_wait` govern a change of host.
    was.host_id == user_id or edited.host_id != was.host_id or edited.is_same_but_for(was, user_id)
  })
}

// Whether `rule` holds for each game that had started and has changed. None may be removed.
fn all_started(before: State, after: State, rule: fn(Text, Game, Game) -> Bool) -> Bool {
  after.games.all_changes(before.games, (id, old_game, new_game) => {
    was = old_game else return true
    not was.has_started or (new_game is some(edited) and rule(id, was, edited))
  })
}

fn keeps_settings(before: State, after: State) -> Bool {
  all_started(before, after, (_, was, edited) => edited.has_same_settings(was))
}

fn remembers_players(before: State, after: State) -> Bool {
  all_started(before, after, (_, was, edited) => edited.remembers_players_of(was))
}

fn keeps_finished_games(before: State, after: State) -> Bool {
  all_started(before, after, (id, was, edited) => {
    stored = before.puzzles.get(id) else return true
    opened(stored).outcome() is :under_way or edited == was
  })
}

// Whether no change makes `rule` false of a game. A proof starts from any rows at all, so a game
// that already broke the rule is let off. There's none, since the server tests them as it starts.
fn all_stay(before: State, after: State, rule: fn(Game) -> Bool) -> Bool {
  after.games.all_changes(before.games, (_, old_game, new_game) => {
    edited = new_game else return true
    rule(edited) or (old_game is some(was) and not rule(was))
  })
}

fn gives_one_seat_each(before: State, after: State) -> Bool {
  all_stay(before, after, saved => saved.has_one_seat_each())
}

fn keeps_hosts_seated(before: State, after: State) -> Bool {
  all_stay(before, after, saved => saved.seats.any(seat => seat.player_id == saved.host_id))
}

// ## Puzzles

// Whether `rule` holds for each puzzle that was there before and has changed. None may be removed.
fn all_moves(before: State, after: State, rule: fn(Text, Puzzle, Puzzle) -> Bool) -> Bool {
  after.puzzles.all_changes(before.puzzles, (id, old_row, new_row) => {
    was = old_row else return true
    new_row is some(edited) and rule(id, opened(was), opened(edited))
  })
}

fn keeps_deals(before: State, after: State) -> Bool {
  all_moves(before, after, (_, was, edited) => edited.has_same_deal(was))
}

fn keeps_history(before: State, after: State) -> Bool {
  all_moves(before, after, (_, was, edited) => {
    was.outcome() is :under_way and edited.keeps_rounds_of(was)
  })
}

fn chooses_only_for_self(before: State, after: State, user_id: Str) -> Bool {
  all_moves(before, after, (id, was, edited) => {
    before.games.get(id)?.seat_of(user_id) is some(seat) and edited.respects_others(was, seat)
  })
}

fn leaves_ending_to_host(before: State, after: State, user_id: Str) -> Bool {
  all_moves(before, after, (id, was, edited) => {
    not edited.was_called_off_since(was) or before.games.get(id)?.host_id == user_id
  })
}

fn leaves_extra_rounds_to_host(before: State, after: State, user_id: Str) -> Bool {
  all_moves(before, after, (id, was, edited) => {
    edited.keeps_extra_rounds_of(was, before.games.get(id)?.host_id == user_id)
  })
}

fn shares_only_own_nudges(before: State, after: State, user_id: Str) -> Bool {
  all_moves(before, after, (id, was, edited) => {
    before.games.get(id)?.seat_of(user_id) is some(seat)
      and after.games.get(id) is some(saved)
      and edited.shares_by_choice(was, seat, saved.seats.map(it => it.player_id is none))
  })
}

fn stops_sharing_for_leavers(before: State, after: State) -> Bool {
  all_started(before, after, (id, was, edited) => {
    played = opened(after.puzzles.get(id) else return true)
    every index, seat in was.seats {
      seat.player_id is none
        or edited.seats.get(index)?.player_id == seat.player_id
        or not played.is_sharing(index)
    }
  })
}

fn pins_only_own_guesses(before: State, after: State, user_id: Str) -> Bool {
  all_moves(before, after, (id, was, edited) => {
    notebook = if before.notebooks.get((id, user_id)) is some(row) {
      opened(row)
    } else {
      Notebook {}
    }

    before.games.get(id)?.seat_of(user_id) is some(seat)
      and edited.pins_by_choice(was, seat, notebook.guesses)
  })
}

// Whether `rule` holds for each puzzle that has just been dealt.
fn all_deals(before: State, after: State, rule: fn(Text, Puzzle) -> Bool) -> Bool {
  after.puzzles.all_changes(before.puzzles, (id, old_row, new_row) => {
    old_row is not none or (new_row is some(dealt) and rule(id, opened(dealt)))
  })
}

fn starts_fresh(before: State, after: State) -> Bool {
  all_deals(before, after, (_, dealt) => dealt.is_unplayed())
}

fn deals_as_promised(before: State, after: State) -> Bool {
  all_deals(before, after, (id, dealt) => {
    after.games.get(id) is some(saved)
      and dealt.is_as_promised(saved.mirror_counts(), saved.difficulty)
  })
}

// puzzle_winning.stet proves that any fair deal can be won.
fn deals_fairly(before: State, after: State) -> Bool {
  all_deals(before, after, (_, dealt) => dealt.is_fair())
}

fn times_pictures(before: State, after: State, now: Moment) -> Bool {
  all_deals(before, after, (_, dealt) => dealt.is_timed_truly(none, now))
    and all_moves(before, after, (_, was, edited) => edited.is_timed_truly(was, now))
}

// A game has a puzzle once it has started, and the two agree on who holds which mirrors.
fn fits_puzzle(db: State, id: Str) -> Bool {
  stored = db.puzzles.get(id) else return db.games.get(id)?.has_started != true
  db.games.get(id) is some(saved)
    and saved.has_started
    and stored.owner == id
    and opened(stored).has_seats_for(saved.mirror_counts())
}

// As in `all_stay`, a game that already didn't fit is let off.
fn still_fits(before: State, after: State, id: Str) -> Bool {
  fits_puzzle(after, id) or not fits_puzzle(before, id)
}

fn games_fit_puzzles(before: State, after: State) -> Bool {
  after.games.all_changes(before.games, (id, _, _) => still_fits(before, after, id))
    and after.puzzles.all_changes(before.puzzles, (id, _, _) => still_fits(before, after, id))
}

// ## What players write

// A message is never edited, and goes only when its game does.
fn talks_only_as_self(before: State, after: State, user_id: Str) -> Bool {
  after.messages.all_changes(before.messages, ((game_id, _), old_row, new_row) => {
    sent = new_row else return not after.games.has(game_id)
    old_row is none
      and sent.owner == game_id
      and opened(sent).author_id == user_id
      and before.games.get(game_id)?.has_player(user_id) == true
  })
}

fn writes_only_own_notebook(before: State, after: State, user_id: Str) -> Bool {
  after.notebooks.all_changes(before.notebooks, ((_, player_id), _, new_row) => {
    player_id == user_id and new_row?.owner == user_id
  })
}
