import ./deal { Deal }
import ./game { Outcome }
import ./orchard { Puzzle }
import ./samples { a, b, c, d, e, f, game_of, mine, played, theirs }

fn advice_for(game: Game, foresight: Foresight, seed: Int = 0) -> Advice {
  advise(game, foresight, seed) else panic("there's no throw to make")
}

test "no rival completes the other pair, even to free a shoe of its own" (rival: Rival, seed: u8) {
  // The skate brings down C from wherever it lands, except on B and D.
  game = game_of([mine(:skate), mine(:flip_flop, a), theirs(:sneaker), theirs(:sneaker, c)])
  expect [a, b, c, d, e].filter(fork => not backfires(game, Throw { shoe: 0, fork })) == [b, d]
  expect [b, d].has(advice_for(game, rival.foresight, seed).throw.fork)
}

test "every rival takes a win that's on offer" (rival: Rival, seed: u8) {
  game = game_of([mine(:flip_flop), mine(:welly, b), mine(:welly, b), theirs(:clog)])
  expect advice_for(game, rival.foresight, seed)
    == Advice { throw: Throw { shoe: 0, fork: b }, prospect: :wins_within(1) }
}

test "a rival that can only lose still throws" {
  stuck = [
    theirs(:sneaker),
    theirs(:sneaker, c),
    theirs(:welly),
    theirs(:welly, b),
    theirs(:clog, d),
  ]
  game = game_of([mine(:skate)] + stuck)
  expect game.throws().all(throw => backfires(game, throw))
  expect advice_for(game, Rival.wren.foresight).prospect == :bleak
}

test "Mo doesn't leave a limb one shoe short of dipping" (seed: u8) {
  // The flip-flop alone can't bring down their sneakers, unless the clog joins them on B.
  game = game_of([mine(:clog), theirs(:flip_flop), theirs(:sneaker, b), theirs(:sneaker, b)])
  expect advice_for(game, Rival.mo.foresight, seed).throw.fork != b
}

test "a hint sees a win that needs the ammunition from an earlier cascade" {
  game = game_of([mine(:flip_flop), mine(:sneaker, b), mine(:sneaker, b), mine(:skate, a)])
  advice = advice_for(game, hint_foresight)
  expect advice.prospect == :wins_within(2)
  expect game.after(advice.throw).shoes[3] == mine(:skate)
}

test "with nothing sure in sight, it frees a shoe of its own and not the other child's" (seed: u8) {
  stuck = [
    mine(:sneaker, b),
    mine(:sneaker, f),
    mine(:welly, b),
    theirs(:sneaker, c),
    theirs(:sneaker, d),
  ]
  game = game_of([mine(:clog), theirs(:flip_flop)] + stuck)
  expect advice_for(game, Foresight { ..Rival.pip.foresight, whim: 0 }, seed).throw.fork == b
}

test "in a lost game, a hint says so, and gives the one throw that doesn't lose to the reply" {
  // Red's clog on G is the key to this puzzle. Only Blue's skate on C lasts another round.
  expect advice_for(played(:windfall, [(1, 6)]), hint_foresight)
    == Advice { throw: Throw { shoe: 7, fork: c }, prospect: :bleak }
}

test "a hint finds the one throw that's safe, and says that it is" {
  expect advice_for(played(:golden, [(1, 0)]), hint_foresight)
    == Advice { throw: Throw { shoe: 9, fork: 9 }, prospect: :open }
}

test "a hint finds every puzzle's sure win" {
  set_time_limit(120s)
  puzzle = each(Puzzle.all)
  expect advice_for(puzzle.deal.game(), hint_foresight).prospect == :wins_within(puzzle.par)
}

fn rivals_who_see(game: Game, prospect: Prospect) -> List<Rival> {
  Rival.all.filter(rival => advice_for(game, rival.foresight).prospect == prospect)
}

test "Mo sees a win two throws ahead, Wren three, and neither further" {
  expect rivals_who_see(played(:windfall, []), :wins_within(2)) == [:mo, :wren]
  expect rivals_who_see(played(:leaning, []), :wins_within(3)) == [:wren]
  expect rivals_who_see(played(:thicket, []), :wins_within(4)) == []
}

test "Mo sees a loss to the next throw, and Wren and a hint see one that's three away" {
  // Blue is sure to lose these to Red's next throw, the second from now, and the third.
  lost_in_three = played(:acorns, [(0, 0)])
  expect rivals_who_see(played(:windfall, [(2, 5)]), :bleak) == [:mo, :wren]
  expect rivals_who_see(played(:windfall, [(1, 6)]), :bleak) == [:wren]
  expect rivals_who_see(lost_in_three, :bleak) == [:wren]
  expect advice_for(lost_in_three, hint_foresight).prospect == :bleak
}

test "there's no advice once a game is over" {
  expect advise(played(:windfall, [(1, 6), (7, 5)]), hint_foresight, 0) is none
}

fn play_out(start: Game, first: Rival, second: Rival) -> Outcome {
  var game = start
  loop {
    rival = if game.thrower() == :first { first } else { second }
    advice = advise(game, rival.foresight, game.turns_taken) else return game.outcome
    game = game.after(advice.throw)
  }
}

test "each rival wins more than the one before, when they take turns to start" {
  set_time_limit(120s)
  (weaker, stronger) = each((Rival.pip, Rival.mo), (Rival.mo, Rival.wren))
  var lead = 0
  for seed in 0..12 {
    game = Deal { species: :apple, pair_count: 1, seed: u32(seed) }.game()
    if play_out(game, stronger, weaker) is :won(child) {
      lead += if child == :first { 1 } else { -1 }
    }

    if play_out(game, weaker, stronger) is :won(child) {
      lead += if child == :second { 1 } else { -1 }
    }
  }

  expect lead > 0
}
