// Lays out a game that has started.
import ../../share/setup { max_extra_rounds }
import ../../share/sky { center }
import ../../src/games { ShownGame }
import ../../src/notes { ShownNotebook }
import ../../src/puzzle { Progress }
import ./crew_card { CrewCard }
import ./crew_log { CrewLog }
import ./ending { AnswerTable, EndingCard }
import ./eyepiece { Eyepiece }
import ./game_length { AddRoundsButton }
import ./guess_card { GuessCard }
import ./keys { game_keys }
import ./names
import ./notes_card { NotesCard }
import ./nudge_card { NudgeCard }
import ./pin_warnings { PinWarnings }
import ./pins { PinList }
import ./rounds { next_round, rounds_played }
import ./talk_card { TalkCard }
import ./turn { own_turn }
import ./viewing { picture_viewer }

pub view Board(game: ShownGame, progress: Progress, notebook: ShownNotebook) {
  live turn = own_turn(game, progress)
  live viewer = picture_viewer(rounds_played(progress))
  live keyboard = game_keys(game.crew[game.my_seat].mirrors, @turn, @viewer)
  live is_under_way = progress.outcome is :under_way

  // For the controls that can be a long way from the picture.
  fn go_to_picture(round: Int) {
    @viewer.show(round)
    Window.scroll_into_view("eyepiece")
  }

  // This doesn't go by `turn.choice`, since it's still my move until the server has my nudge.
  <title>
    if @is_under_way and progress.my_choice is none {
      "Your move · {names.isolated(game.name)}"
    } else {
      {game.name}
    }
  </title>
  <main id="game" tabindex="-1" class="board" on.keydown={@keyboard.press(event)}>
    <header>
      <h1>{game.name}</h1>
      if game.is_host and @is_under_way and progress.extra_rounds < max_extra_rounds {
        <AddRoundsButton game_id={game.id} round_limit={progress.round_limit}/>
      }
      <Score game={game} progress={progress}/>
    </header>
    <Eyepiece
      game={game}
      progress={progress}
      my_guesses={notebook.guesses}
      turn={@turn}
      viewer={@viewer}
    />
    <div class="controls">
      if progress.answer is some(answer) {
        <EndingCard game={game} progress={progress} answer={answer}/>
      } else {
        <NudgeCard game={game} progress={progress} turn={@turn}/>
        <GuessCard
          game={game}
          progress={progress}
          my_guesses={notebook.guesses}
          selected={@turn.mirror}
        />
      }
      <PinWarnings
        progress={progress}
        backward_count={game.backward_count}
        on.show={go_to_picture(value)}
      />
      <NotesCard game_id={game.id} notes={notebook.notes}/>
    </div>
    <div class="company">
      <CrewCard game={game} progress={progress}/>
      <TalkCard game_id={game.id}/>
    </div>
    if progress.answer is some(answer) {
      <div class="answer"><AnswerTable game={game} progress={progress} answer={answer}/></div>
    }
    <div class="pooled">
      <CrewLog
        game={game}
        progress={progress}
        shown={@viewer.shown}
        on.show={go_to_picture(value)}
      />
      <PinList pooled={progress.pool} on.show={go_to_picture(value)}/>
    </div>
  </main>
}

view Score(game: ShownGame, progress: Progress) {
  live played = rounds_played(progress)
  live round = if progress.outcome is :under_way { next_round(progress) } else { @played }
  live centered = progress.pictures[@played].count_at(center)

  <dl class="score">
    <div class.warning={progress.outcome is :under_way and progress.round_limit - @played <= 3}>
      <dt>"Round"</dt>
      <dd>
        "{@round} of {progress.round_limit}"
        if progress.extra_rounds > 0 { " " <small>"({progress.extra_rounds} extra)"</small> }
      </dd>
    </div>
    <div><dt>"Centered"</dt><dd>"{@centered} of {game.mirror_count}"</dd></div>
    <div><dt>"Backward"</dt><dd>"{game.backward_count} of {game.mirror_count}"</dd></div>
  </dl>
}
