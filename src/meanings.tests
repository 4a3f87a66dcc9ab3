test "the spec's two moves" {
  expect of(:placed(:ticket, :telephone))
    == Meaning { intent: :urge(:ring), words: "Ring, and say which boat." }
  expect of(:turned(:photograph, :open)).intent == :dwell_on(:photograph)
}

test "putting back says the same thing more firmly" {
  expect of(:put_back(:photograph, :telephone))
    == Meaning { intent: :urge(:ring), words: "No, I mean it. Ring him." }
}

test "each belonging but the pawn says something different in each place and each company" {
  var signs = List<Sign>()
  belongings = Thing.all.filter(thing => thing.kind == :belonging and thing != :pawn)
  for at, thing in belongings {
    for place in Place.all.filter(place => place.is_in_room()) { signs.push(:placed(thing, place)) }
    for other in belongings[at + 1..] { signs.push(:together(thing, other, :desk)) }
    signs.push(:together(thing, :flower, :desk))
  }

  expect signs.size == 55
  expect Set.of(signs.map(sign => of(sign).words)).size == signs.size
}

test "a gift is a kindness, unless it's taken back or thrown out" {
  expect of(:together(:watch, :flower, :desk)).intent == :kindness(:flower)
  expect of(:placed(:orange, :apron)).intent == :kindness(:orange)
  expect of(:placed(:orange, :wastebasket)).intent == :slight(:orange)
  expect of(:placed(:shell, :apron)).intent == :slight(:shell)
  expect of(:placed(:shell, :wastebasket)).intent == :slight(:shell)
  expect of(:tossed(:shell)).intent == :kindness(:shell)
}

test "a thing's place means what the rules say, and nothing else is a slight" {
  thing = each(Thing.all)
  place = each(Place.all.filter(place => place.is_in_room()))
  intent = of(each(Sign.placed(thing, place), Sign.put_back(thing, place))).intent
  is_precious = thing is :photograph | :watch | :key | :pawn or thing.kind != :belonging
  if place == :wastebasket and is_precious {
    expect intent == :slight(thing)
  } else if thing == :pawn {
    expect intent == :unsure
  } else if thing.kind != :belonging {
    expect intent == :kindness(thing)
  } else if place == :telephone {
    expect intent == :urge(:ring)
  } else if place.exposure == :put_away {
    expect intent == :let_be(thing)
  } else {
    expect intent is :urge(:sail | :write)
      or intent == :dwell_on(thing)
      or intent == :hold_on(thing)
  }
}
