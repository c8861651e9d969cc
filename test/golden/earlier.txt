The Drowned Light. Type help for the commands.
You may have missed this. Type ok once everyone has read it.
Bo draws Tarred Rope [rope].
  | Forty feet, with one end bitten through.
Bo draws Dinghy [dinghy].
  | Discard this to row out and peek at the next two nights.
Your last move was number 6: Votive Flare [flare] is destroyed.
Taken back: Votive Flare [flare] is destroyed.
Taken back: The gear deck is shuffled with its discards.
The nights deck is shuffled.
You peek at The Keeper Returns [keeper].
  | He is soaked to the bone, and wants his log back. Destroy it, or else destroy
  | two other pieces of gear.
  | When drawn: destroy keeper.
You peek at The Great Wave [wave].
  | It takes the boathouse, and all that was in it.
  | When drawn: destroy dinghy, destroy wave.
You peek at Wreckage [wreck].
  | A crate washes up, stamped with the name of a ship that sank in 1840.
  | When drawn: draw from gear, destroy wreck.
You peek at Knocking [knocking].
  | Three knocks, from under the floor. Discard the rope to tie the hatch down,
  | or else draw another night.
  | When drawn: discard knocking.
You peek at The Sunken Bell [bell].
  | It tolls, and all that you've lived through comes around again.
  | When drawn: discard bell, reshuffle nights.
You peek at Squall [squall].
  | One trouble blows in on the heels of another.
  | When drawn: draw from nights, discard squall.
You peek at Fog [fog].
  | Discard a piece of gear, unless someone holds the horn.
  | When drawn: discard fog.
You peek at Can of Lamp Oil [oil].
  | Destroy this to ignore a night.
You peek at Foghorn [horn].
  | Something out there always answers.
Deck story: 1 card face down
  Discards: The Lowest Tide [low-tide], Wet Footprints [stairs], Landfall [arrival]
Deck nights: The Keeper Returns [keeper], The Great Wave [wave], Wreckage [wreck], Knocking [knocking], The Sunken Bell [bell], Squall [squall], Fog [fog]
Deck gear: Can of Lamp Oil [oil], Foghorn [horn]
  Discards: The Keeper's Log [logbook]
Ann holds: Votive Flare [flare]
Bo holds: Dinghy [dinghy], Tarred Rope [rope]
Envelope desk: opened
Envelope chapel: opened
Envelope dawn: sealed. Open when you light the lamp on the last night.
Destroyed: A Gull on the Rail [gull]
   1* Ann draws Landfall [arrival].
      Landfall [arrival] is discarded.
      Ann draws Wet Footprints [stairs].
      Wet Footprints [stairs] is discarded.
      Ann draws The Lowest Tide [low-tide].
      Ann opens the chapel envelope.
      Ann finds Votive Flare [flare], which belongs to the gear deck.
      The nights deck gains 1 card, unseen, and is shuffled.
      A Gull on the Rail [gull] is searched out and destroyed.
      The Lowest Tide [low-tide] is discarded.
   2* Bo opens the desk envelope.
      Bo finds The Keeper's Log [logbook], which belongs to the gear deck.
      The nights deck gains 1 card, unseen, and is shuffled.
   3* Bo draws Tarred Rope [rope].
      Bo draws Dinghy [dinghy].
   4  The Keeper's Log [logbook] is discarded.
   5  The nights deck is shuffled.
   6* You peek at The Keeper Returns [keeper].
      You peek at The Great Wave [wave].
      You peek at Wreckage [wreck].
      You peek at Knocking [knocking].
      You peek at The Sunken Bell [bell].
      You peek at Squall [squall].
      You peek at Fog [fog].
   7* You peek at Can of Lamp Oil [oil].
      You peek at Foghorn [horn].
A * marks a revelation. You can take back 0 moves.
