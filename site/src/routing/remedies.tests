// Follows the advice's words to the letter in random yards. Each remedy has to open a route.
import /site/src/model/yard { Yard }
import ./advice { advise }
import ./move { End }
import ./random_yards { all_wagons, passing_yard, stocked_yard, train, varied_yard }

// The words give the cut's name and its track, and any vehicle that they name is one of its own.
fn could_mean(yard: Yard, words: Str, cut: Cut) -> Bool {
  words.starts_with(cut.name)
    and words.ends_with(" off {yard.tracks[cut.track].name}")
    and (not words.contains("Van ") or cut.vehicles.any(it => words.contains("{it.title()})")))
}

// Each yard that a foreman could be left with, who does just what the words say.
fn followed(yard: Yard, remedy: Str) -> List<Yard> {
  words = remedy.words().list()
  if words[0] == "Clear" {
    choices = remedy["Clear ".size..remedy.size - 1].replace(" or ", ", ").split_text(", ").list()
    return yard.cuts.filter_map((id, cut) => {
      if id == train or not choices.any(choice => could_mean(yard, choice, cut)) { return none }
      var cleared = copy yard
      cleared.remove_cut(id)
      some(cleared)
    })
  }

  whole = yard.cuts[train]
  kept = whole.vehicles.size - (words[1].to_int() else panic("it should say how many"))
  var front = Cut { ..whole, vehicles: whole.vehicles[..kept] }
  var rear = Cut { ..whole, vehicles: whole.vehicles[kept..] }
  if whole.faces_forward { front.offset += rear.length() } else { rear.offset += front.length() }
  expect remedy.ends_with("the train {front.length()} m long.")

  var after = copy yard
  after.put_cut(train, front)
  if not remedy.contains(" off {yard.tracks[whole.track].name},") { after.put_cut(CutId(99), rear) }
  [after]
}

// The errand that a remedy asks for in place of this one, if it does.
fn asked_instead(yard: Yard, errand: Errand, remedy: Str) -> Errand? {
  all = all_wagons(yard)
  if not remedy.starts_with("Deliver all {all} wagons") { return none }
  match errand {
    :deliver(_) => :deliver(all)
    :couple_on(_) => :couple_on(all)
    else => panic("only a Deliver has wagons to deliver")
  }
}

// Asks for an errand to every track with each of these ends first, and follows each remedy. It
// counts them by their first word.
fn follow_remedies(
  seed: Int,
  yard: Yard,
  errand: Errand,
  leads: [End?],
  edit given: Map<Text, Int>,
) {
  scene = Scene(yard, train)
  for goal in yard.tracks.keys().flat_map(track => leads.map(lead => Goal { track, lead })) {
    :no_route(hitch) = dispatch.plan(scene, errand, goal) else continue
    for remedy in advise(scene, errand, goal, hitch).remedies {
      instead = asked_instead(yard, errand, remedy)
      results = if instead is none { followed(yard, remedy) } else { List.filled(1, yard) }
      works = results.size > 0
        and results.all(
          it => dispatch.plan(Scene(it, train), instead else errand, goal) is :found(_)
        )
      expect (seed, remedy, works) == (seed, remedy, true)
      given.get_or_insert(remedy.cut(' ').0, 0) += 1
    }
  }
}

fn are_given(given: Map<Text, Int>, verbs: [Text], at_least: Int) -> Bool {
  given.keys().sorted() == verbs and given.all((_, count) => count >= at_least)
}

test "every remedy for a Move opens a route" {
  set_time_limit(180s)
  var given = Map<Text, Int>()
  for seed in 0..1500 {
    var yard = varied_yard(seed)
    if seed % 2 == 0 {
      for id in yard.cuts.keys() { yard.put_cut(id, Cut { ..yard.cuts[id], name: "Empties" }) }
    }

    follow_remedies(seed, yard, :move, [none, some(End.front), some(End.rear)], edit given)
  }

  expect are_given(given, ["Clear", "Leave", "Uncouple"], 100)
}

test "every remedy for a Deliver or a Fetch opens a route" {
  set_time_limit(240s)
  var to_fetch = Map<Text, Int>(), to_deliver = Map<Text, Int>()
  leads = [none, some(End.front)]
  for seed in 0..800 {
    yard = if seed % 2 == 0 { varied_yard(seed) } else { passing_yard(seed) }
    for id in yard.cuts.keys() {
      follow_remedies(seed, yard, :fetch(id), leads, edit to_fetch)
    }

    for wagons in [1, all_wagons(yard)] {
      follow_remedies(seed, yard, :deliver(wagons), leads, edit to_deliver)
    }
  }

  expect are_given(to_fetch, ["Clear", "Leave", "Uncouple"], 40)
  expect are_given(to_deliver, ["Clear", "Deliver"], 40)
}

test "every remedy for coupling on opens a route that couples on" {
  set_time_limit(240s)
  var given = Map<Text, Int>()
  for seed in 0..3000 {
    yard = stocked_yard(seed)
    for wagons in [1, all_wagons(yard)] {
      follow_remedies(seed, yard, :couple_on(wagons), [none], edit given)
    }
  }

  expect are_given(given, ["Clear", "Deliver"], 20)
}
