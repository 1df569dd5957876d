// A game that has started.
import widgets/shortcuts
import ../../share/setup { max_extra_rounds }
import ../../share/sky { Cell, center }
import ../../src/games { ShownGame }
import ../../src/guesses
import ../../src/notes { ShownNotebook }
import ../../src/puzzle { Progress }
import ./crew_card { CrewCard }
import ./crew_log { CrewLog }
import ./ending { AnswerTable, EndingCard, Letters, Starburst, Trails }
import ./game_length { AddRoundsButton }
import ./guess_card { GuessCard }
import ./keys { Shortcut }
import ./labels
import ./names
import ./notes_card { NotesCard }
import ./nudge_card { NudgeCard }
import ./pictures { grid_radius }
import ./pin_warnings { PinWarnings }
import ./pins { HidePinsButton, PinList, Pins }
import ./rounds { next_round, rounds_played }
import ./sky_chart { SkyChart }
import ./tags { Tags }
import ./talk_card { TalkCard }
import ./timeline { Timeline }
import ./turn { own_turn }

pub view Board(game: ShownGame, progress: Progress, notebook: ShownNotebook) {
  var looking_back_at: Int? = none
  var are_pins_hidden = false
  var listener = shortcuts.Listener()
  live turn = own_turn(game, progress)
  live commands = keys.commands(game.crew[game.my_seat].mirrors)
  live latest = rounds_played(progress)
  live shown = @looking_back_at else @latest

  // The pins that are drawn in each picture.
  live drawn = List.filled_by(@latest + 1, round => {
    if @are_pins_hidden { [] } else { progress.pool.drawn(round) }
  })

  live pinned_cells = @drawn.flat_map(pins => pins.map(it => it.cell))
  live radius = grid_radius(progress.pictures, @pinned_cells, game.difficulty.reach)
  live is_under_way = progress.outcome is :under_way
  live is_my_move = @is_under_way and progress.my_choice is none

  task begin_round {
    restart on @latest

    @looking_back_at = none
  }

  fn tag(cell: Cell) {
    if @is_under_way {
      await Server.guesses.tag(game.id, @turn.mirror, @shown, cell.x, cell.y)
    }
  }

  // For the controls that can be a long way from the picture.
  fn go_to_picture(round: Int) {
    @looking_back_at = round
    Window.scroll_into_view("eyepiece")
  }

  fn run(shortcut: Shortcut) {
    match shortcut {
      :pick(own) => @turn.select(own)
      :look(rounds) => @looking_back_at = (@shown + rounds).clamp(0, @latest)
      :point(way) => @turn.point(way)
      :lock_in => @turn.lock_in()
    }
  }

  <title>
    if @is_my_move { "Your move · {names.isolated(game.name)}" } else { {game.name} }
  </title>
  <main
    id="game"
    tabindex="-1"
    class="board"
    on.keydown={if @listener.press(event, @commands) is some(shortcut) { run(shortcut) }}
  >
    <header>
      <h1>{game.name}</h1>
      if game.is_host and @is_under_way and progress.extra_rounds < max_extra_rounds {
        <AddRoundsButton game_id={game.id} round_limit={progress.round_limit}/>
      }
      <Score game={game} progress={progress}/>
    </header>
    <div id="eyepiece" class="eyepiece" class.looking-back={@shown < @latest}>
      <SkyChart
        picture={progress.pictures[@shown]}
        previous={progress.pictures[max(@shown - 1, 0)]}
        radius={@radius}
        on.pick={await tag(value)}
      >
        if progress.answer is some(answer) {
          if progress.outcome is :aligned and @shown == @latest { <Starburst/> }
          <Trails answer={answer} round={@shown}/>
          places = labels.spread(answer.mirrors.map(it => it.path[@shown]), @radius, [])
          <Pins drawn={@drawn[@shown]} radius={@radius} taken={places}/>
          <Letters answer={answer} round={@shown} places={places}/>
        } else {
          my_tags = tags.drawn(notebook.guesses, progress.my_nudges, @shown)
          <Pins drawn={@drawn[@shown]} radius={@radius} taken={my_tags.map(it => it.place())}/>
          <Tags
            my_tags={my_tags}
            seat={game.my_seat}
            planned={if @shown == @latest { @turn.choice.nudge() } else { none }}
          />
        }
      </SkyChart>
      if @shown < @latest {
        <button class="small to-latest" on.click={@looking_back_at = none}>
          "Back to the latest picture"
        </button>
      }
      <Timeline progress={progress} shown={@shown} on.show={@looking_back_at = value}>
        if not progress.pool.pins.is_empty() {
          <HidePinsButton are_hidden={edit @are_pins_hidden}/>
        }
      </Timeline>
    </div>
    <div class="controls">
      if progress.answer is some(answer) {
        <EndingCard game={game} progress={progress} answer={answer}/>
      } else {
        <NudgeCard game={game} progress={progress} turn={@turn}/>
        <GuessCard
          game={game}
          progress={progress}
          my_guesses={notebook.guesses}
          selected={@turn.mirror}
        />
      }
      <PinWarnings
        progress={progress}
        backward_count={game.backward_count}
        on.show={go_to_picture(value)}
      />
      <NotesCard game_id={game.id} notes={notebook.notes}/>
    </div>
    <div class="company">
      <CrewCard game={game} progress={progress}/>
      <TalkCard game_id={game.id}/>
    </div>
    if progress.answer is some(answer) {
      <div class="answer"><AnswerTable game={game} progress={progress} answer={answer}/></div>
    }
    <div class="pooled">
      <CrewLog game={game} progress={progress} shown={@shown} on.show={go_to_picture(value)}/>
      <PinList pooled={progress.pool} on.show={go_to_picture(value)}/>
    </div>
  </main>
}

view Score(game: ShownGame, progress: Progress) {
  live played = rounds_played(progress)
  live round = if progress.outcome is :under_way { next_round(progress) } else { @played }
  live centered = progress.pictures[@played].count_at(center)

  <dl class="score">
    <div class.warning={progress.outcome is :under_way and progress.round_limit - @played <= 3}>
      <dt>"Round"</dt>
      <dd>
        "{@round} of {progress.round_limit}"
        if progress.extra_rounds > 0 { " " <small>"({progress.extra_rounds} extra)"</small> }
      </dd>
    </div>
    <div><dt>"Centered"</dt><dd>"{@centered} of {game.mirror_count}"</dd></div>
    <div><dt>"Backward"</dt><dd>"{game.backward_count} of {game.mirror_count}"</dd></div>
  </dl>
}
