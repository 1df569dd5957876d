// The store's rules would also be kept by a server that refused everything. So this compares what
// the server accepts with a plain model of the rules, as people come, go and play in any order.
import calls
import server/scenarios { Reply, TestClient, wait }
import ../account { joined }
import ../crew
import ../extra_time
import ../games
import ../hosting
import ../lobby
import ../main { play }
import ../nudges
import ../pooling
import ../set_up { code_of, gather, id_in_seat, names_in, progress_of }

type Person = ann | bo | cy | di  // Ann is the first host.

type Step =
  | join(Person)
  | leave(Person)
  | remove(Person)
  | choose(Person)
  | take_back(Person)
  | share(Person, is_on: Bool)
  | start
  | add_rounds(Person, is_out_of_date: Bool)
  | call_off(Person)
  | hand_over(Person)
  | take_over(Person, minutes_later: Minutes)

// All of a scene's calls take under a minute, so the model can leave their time out.
type Minutes = Int where 0 <= it <= 10

type OpeningSize = Int where 1 <= it <= 3
type Steps = List<Step> where it.size <= 40

data ModelSeat {
  holder: Person?,
  has_chosen: Bool = false,
  is_sharing: Bool = false,
  rounds_shared: Int = 0,
}

data Model {
  seats: List<ModelSeat>,
  left_seats: Map<Person, Int> = Map(),
  has_started: Bool = false,
  is_over: Bool = false,
  round: Int = 1,
  last_round: Int = 14,
  host: Person = :ann,
  minutes_waited: Int = 0,
}

fn Model.seat_of(self, person: Person) -> Int? { @seats.find_where(seat => seat.holder == person) }

// Returns whether the step is accepted.
fn Model.take_step(edit self, step: Step) -> Bool {
  if @is_over {
    return step is :join(person) and @seat_of(person) is not none
  }

  match step {
    :join(person) => {
      if @seat_of(person) is not none { return true }
      if not @has_started {
        @seats.push(ModelSeat { holder: person })
        return true
      }

      first_open = @seats.find_where(seat => seat.holder is none)
      seat = @left_seats.get(person) else first_open else return false
      if @seats[seat].holder is not none { return false }
      @seats[seat].holder = person
    }
    :leave(person) | :remove(person) => {
      seat = @seat_of(person) else return false
      if person == @host { return false }
      if not @has_started {
        _ = @seats.remove(seat)
        return true
      }

      @seats[seat].holder = none
      @seats[seat].is_sharing = false
      @left_seats[person] = seat
    }
    :choose(person) | :take_back(person) => {
      seat = @seat_of(person) else return false
      if not @has_started { return false }
      @seats[seat].has_chosen = step is :choose(_)
      if @seats.all(it => it.has_chosen) {
        for edit it in @seats {
          it.has_chosen = false
          if it.is_sharing { it.rounds_shared += 1 }
        }

        @round += 1
        @minutes_waited = 0
        @is_over = @round > @last_round
      }
    }
    :share(person, is_on) => {
      seat = @seat_of(person) else return false
      if not @has_started { return false }
      @seats[seat].is_sharing = is_on
      if is_on { @seats[seat].rounds_shared = @round - 1 }
    }
    :start => {
      if @has_started { return false }
      @has_started = true
      @minutes_waited = 0
    }
    :add_rounds(person, is_out_of_date) => {
      if not @has_started or person != @host or is_out_of_date or @last_round == 22 { return false }
      @last_round += 4
    }
    :call_off(person) => {
      if not @has_started or person != @host { return false }
      @is_over = true
    }
    :hand_over(person) => {
      if person == @host or @seat_of(person) is none { return false }
      @host = person
      @minutes_waited = 0
    }
    :take_over(person, minutes_later) => {
      @minutes_waited += minutes_later
      seat = @seat_of(person) else return false
      if person == @host or not @seats[seat].has_chosen or @minutes_waited < 10 { return false }
      @host = person
      @minutes_waited = 0
    }
  }

  true
}

// Everyone nudges only their first mirror, so the game is never won.
fn send_step(people: [TestClient], ids: [Text], id: Str, model: Model, step: Step) -> Reply {
  host = people[Int(model.host)]
  match step {
    :join(person) => people[Int(person)].post_call(Server.crew.join(code_of(host, id)))
    :leave(person) => people[Int(person)].post_call(Server.crew.leave(id))
    :remove(person) => host.post_call(Server.crew.remove(id, ids[Int(person)]))
    :choose(person) => {
      mirror = (model.seat_of(person) else 0) * 2
      people[Int(person)].post_call(Server.nudges.choose(id, model.round, mirror, :up))
    }
    :take_back(person) => people[Int(person)].post_call(Server.nudges.take_back(id, model.round))
    :share(person, is_on) => people[Int(person)].post_call(Server.pooling.set_sharing(id, is_on))
    :start =>
      host.post_call(Server.lobby.start(calls.Seen.of(host.send(Server.games.show(id)).lineup)))
    :add_rounds(person, is_out_of_date) => {
      shown = model.last_round - if is_out_of_date { 4 } else { 0 }
      people[Int(person)].post_call(Server.extra_time.add_rounds(id, shown))
    }
    :call_off(person) => people[Int(person)].post_call(Server.nudges.call_off(id))
    :hand_over(person) => host.post_call(Server.hosting.hand_over(id, ids[Int(person)]))
    :take_over(person, minutes_later) => {
      wait(1m * minutes_later)
      people[Int(person)].post_call(Server.hosting.take_over(id))
    }
  }
}

test "seats, hosts, rounds and switches follow a plain model" (
  steps: Steps,
  opening_size: OpeningSize,
) with scenarios {
  set_time_limit(5m)
  play(() => {
    people = Person.all.map(person => joined(person.name))
    id = gather("Orion", people[0], people[1..])
    ids = List.filled_by(4, seat => id_in_seat(people[0], id, seat))
    var model = Model { seats: Person.all.map(holder => ModelSeat { holder }) }

    // Di leaves, so that there's someone to be a substitute, and Bo may be ready to take over.
    var opening: List<Step> = [:leave(:di), :start, :choose(:bo)]
    opening.truncate(opening_size)
    for step in opening + steps {
      status = send_step(people, ids, id, model, step).status()
      expect if model.take_step(step) { status == 200 } else { status is 400 | 403 | 404 }
      host = people[Int(model.host)]
      expect host.send(Server.games.show(id)).crew.map(mate => mate.is_host)
        == model.seats.map(seat => seat.holder == model.host)
      expect names_in(host, id) == model.seats.map(seat => Text(seat.holder?.name else "Open seat"))
      for person in Person.all {
        is_shown = people[Int(person)].post_call(Server.games.show(id)).status() == 200
        expect is_shown == (model.seat_of(person) is not none)
      }

      if model.has_started {
        now = progress_of(host, id)
        expect now.has_chosen == model.seats.map(seat => seat.has_chosen)
        expect now.pool.seats.map(seat => (seat.is_on, Int(seat.nudges.size)))
          == model.seats.map(seat => (seat.is_sharing, seat.rounds_shared))
        expect (now.round_limit, now.extra_rounds) == (model.last_round, model.last_round - 14)
        expect now.pictures.size == model.round and (now.answer is not none) == model.is_over
      }
    }
  })
}
