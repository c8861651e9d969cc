# A short campaign that uses every feature of the format but "then shuffle".
# Players: stop reading here.
campaign The Drowned Light

deck story in order

card arrival: Landfall
  > The supply boat leaves you on Skerry Rock. The lamp is dark, the door is ajar,
  > and the keeper's tea is still warm. Each evening, draw a story card and then
  > face two nights. You may draw one piece of gear at each dawn. If the
  > nights run out, reshuffle them.
  then discard this

card stairs: Wet Footprints
  > They climb all two hundred steps, and they don't come down. On the top step
  > lies a brass key, which fits the keeper's desk.
  then discard this

card low-tide: The Lowest Tide
  > The sea draws back a mile, and shows a street of green slate roofs.
  then open chapel
  then discard this

card last-night: The Last Night
  > The whole drowned town stands on the shingle, waiting for a light to steer
  > home by.
  then destroy this
  option oil needs oil: Fill the great lamp, and light it.
    > The wick takes at the third match.
    then destroy oil
    then open dawn
  option flare needs flare: Set the flare behind the lens.
    > The glass drinks the green fire, and gives it back a hundredfold.
    then destroy flare
    then open dawn
  option dark: Leave the lamp dark, as the keeper did.
    > They wait until the stars go out, and then they climb the stairs. The rock
    > has new keepers, and you are them. You have lost.

deck nights

card gull: A Gull on the Rail
  > It watches you all night, and nothing else happens.
  then discard this

card fog: Fog
  > Somewhere in it, oars are creaking.
  then discard this
  option horn needs horn: Sound the horn.
    > The oars turn away, and leave something on the slipway.
    then draw gear
  option flare needs flare: Burn the flare.
    > The boat is empty. You watch it until the flare is spent.
    then destroy flare
  option wait: Keep still until it lifts.
    > By morning, someone has been through the stores.
    then discard oil

card squall: Squall
  > One trouble blows in on the heels of another.
  then draw nights
  then discard this

card wreck: Wreckage
  > A crate washes up, stamped with the name of a ship that sank in 1840.
  then draw gear
  then destroy this

card wave: The Great Wave
  > It takes the boathouse, and all that was in it.
  then destroy dinghy
  then destroy this

card knocking: Knocking
  > Three knocks, from under the floor.
  then discard this
  option tie needs rope: Tie the hatch down.
    > The knot holds, but you won't be untying it.
    then destroy rope
  option answer: Knock back.
    > It was only waiting to be asked in.
    then draw nights

deck gear

card rope: Tarred Rope
  > Forty feet, with one end bitten through.

card horn: Foghorn
  > Something out there always answers.

card oil: Can of Lamp Oil
  > Destroy this to ignore a night.

card dinghy: Dinghy
  > Discard this to row out and peek at the next two nights.

envelope desk: Open when you have found the brass key.
  > "I put out the lamp myself. They follow it, you see. Forgive me. E. Marsh"
  > Under the letter is a second drawer, nailed shut.
  option force: Force it open.
    > It's full of seawater, and something that he meant to keep from you.
    then draw gear
  option leave: Leave it shut.
    > All night it drips, and the weather turns.
    then reshuffle nights

card logbook for gear: The Keeper's Log
  > Once each evening, peek at the next night.

card keeper into nights: The Keeper Returns
  > He is soaked to the bone, and wants his log back. Destroy it, or else destroy
  > two other pieces of gear.
  then destroy this

locked envelope chapel: Do not open until you are told to.
  > The chapel door swings in. Every pew is full, and every head turns.
  then destroy gull

card flare for gear: Votive Flare
  > It burns green, even under water.

card bell into nights: The Sunken Bell
  > It tolls, and all that you've lived through comes around again.
  then discard this
  then reshuffle nights

locked envelope dawn: Do not open until the lamp is lit.
  > The beam swings out, and one by one they follow it, past the rock and over
  > the edge of the morning. You have won. Somebody should put the kettle on.
