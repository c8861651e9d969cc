// The publishers' files that several scenes play.

// The deck "plot" is in order, and "loot" is shuffled.
pub const storm: Text = """
  campaign The Storm
  deck plot in order
  card omen: Omen
    > Look up.
  card storm: Storm
    then open box
    then draw loot
    then destroy this
  envelope box: Keep shut.
    > Surprise!
  card ghost into loot: Ghost
  deck loot
  {List.filled_by(30, i => "card coin-{i}: Coin {i}").join("\n")}
  """

pub const ford = """
  campaign The Ford
  deck road in order
  card ferry: The Ferryman
    > He holds out a hand.
    then discard this
    option pay needs coin: Pay him.
      > He rows you over.
      then destroy coin
    option swim: Swim for it.
      > Something glints in the mud.
      then draw loot
  card gate: A Toll Gate
    option wait: Sit down.
    option knock: Knock.
      > A note slides under the door.
      then open note
      then destroy this
  card dog: A Dog
    option pat: Pat it.
      > It bites.
    option wait: Stand still.
  deck loot in order
  card coin: Old Coin
  locked envelope note: Wait until you are told.
    > Friend or foe?
    option friend: Say friend.
      > The gate swings open.
      then discard key
    option foe: Say foe.
      > Boiling oil.
  card key for loot: Gate Key
    option turn: Turn it.
      > It snaps.
  """

pub const ferry_waits = "Ann must choose for The Ferryman [ferry]: pay, swim.\n"

pub const shed = """
  campaign The Shed
  deck gear in order
  card rope: Tarred Rope
    > Forty feet.
  card horn: Foghorn
    > Something always answers.
    then draw road
    option blow: Blow it.
      > The fog lifts.
  card oil: Lamp Oil
  card axe: Axe
  card net: Net
  deck road in order
  card ferry: The Ferryman
    option pay needs net: Give him the net.
      > He rows you over.
    option swim: Swim for it.
  envelope note: Open at dusk.
  card key into gear: Gate Key
  """

pub const not_in_gear = "The gear deck has no card by that name.\n"
