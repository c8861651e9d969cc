# A short campaign that uses every feature of the format. Players: stop reading here.
campaign The Drowned Light

deck story in order

card arrival: Landfall
  > The supply boat leaves you on Skerry Rock. The lamp is dark, the door is ajar,
  > and the keeper's tea is still warm. Each evening, draw a story card and then
  > face two nights. You may draw one piece of gear at each dawn. If the
  > nights run out, reshuffle them.
  then discard this

card stairs: Wet Footprints
  > They climb all two hundred steps, and they don't come down. On the top step
  > lies a brass key, which fits the keeper's desk.
  then discard this

card low-tide: The Lowest Tide
  > The sea draws back a mile, and shows a street of green slate roofs.
  then open chapel
  then discard this

card last-night: The Last Night
  > The whole drowned town stands on the shingle, waiting for a light to steer
  > home by. If anyone holds the oil or the flare, you may open the dawn envelope.
  > If not, the rock has new keepers, and you are them.
  then reshuffle nights
  then draw nights
  then discard this

deck nights

card gull: A Gull on the Rail
  > It watches you all night, and nothing else happens.
  then discard this

card fog: Fog
  > Discard a piece of gear, unless someone holds the horn.
  then discard this

card squall: Squall
  > One trouble blows in on the heels of another.
  then draw nights
  then discard this

card wreck: Wreckage
  > A crate washes up, stamped with the name of a ship that sank in 1840.
  then draw gear
  then destroy this

card wave: The Great Wave
  > It takes the boathouse, and all that was in it.
  then destroy dinghy
  then destroy this

card knocking: Knocking
  > Three knocks, from under the floor. Discard the rope to tie the hatch down,
  > or else draw another night.
  then discard this

deck gear

card rope: Tarred Rope
  > Forty feet, with one end bitten through.

card horn: Foghorn
  > Something out there always answers.

card oil: Can of Lamp Oil
  > Destroy this to ignore a night.

card dinghy: Dinghy
  > Discard this to row out and peek at the next two nights.

envelope desk: Open when you have found the brass key.
  > "I put out the lamp myself. They follow it, you see. Forgive me. E. Marsh"

card logbook for gear: The Keeper's Log
  > Once each evening, peek at the next night.

card keeper into nights: The Keeper Returns
  > He is soaked to the bone, and wants his log back. Destroy it, or else destroy
  > two other pieces of gear.
  then destroy this

locked envelope chapel: Do not open until you are told to.
  > The chapel door swings in. Every pew is full, and every head turns.
  then destroy gull

card flare for gear: Votive Flare
  > It burns green, even under water.

card bell into nights: The Sunken Bell
  > It tolls, and all that you've lived through comes around again.
  then discard this
  then reshuffle nights

envelope dawn: Open when you light the lamp on the last night.
  > The beam swings out, and one by one they follow it, past the rock and over
  > the edge of the morning. You have won. Somebody should put the kettle on.
