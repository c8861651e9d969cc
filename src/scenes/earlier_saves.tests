// Campaigns that earlier builds saved.
import server/scenarios { write_file }
import ../main { on_machine, play, restart_banner }
import ./samples { not_in_gear }

// An earlier build made this save of the sample, and showed these cards for the lines below.
const earlier_save: [u8] = embed "../../test/golden/earlier.save"
const earlier_output: [u8] = embed "../../test/golden/earlier.txt"

test "a campaign from an earlier build carries on, with the same cards to come" with scenarios {
  on_machine(() => {
    write_file("game/campaign.save", earlier_save)
    lines = "undo\nundo\nshuffle nights\npeek nights 7\npeek gear 2\ntable\nhistory\n"
    expect play(lines).bytes == earlier_output
  })
}

// Earlier builds started this campaign, with names that a file can no longer have, and saved Ann's
// search for key, which found nothing.
const attic_save: [u8] = embed "../../test/golden/attic.save"

test "a campaign from an earlier build plays on with the names that it has" with scenarios {
  (name, title) = each(("lamp\u{ad}oil", "Lamp Oil"), ("big\u{a0}net", "Big Net"))
  on_machine(() => {
    write_file("game/campaign.save", attic_save)
    label = "{title} [{name}]"
    expect play("search ann gear {name}\ndiscard {name}")
      .ends_with("Ann searches the gear deck and finds {label}.\n{label} is discarded.\n")
  })
}

test "a miss from an earlier build keeps its words, and rules out no name" with scenarios {
  on_machine(() => {
    write_file("game/campaign.save", attic_save)
    expect play("search bo gear key\nhistory") == """
      The Attic. Type help for the commands.
      {restart_banner}The gear deck has no card by that name.
      Your last move was number 1: The gear deck has no card by that name.
      Bo searches the gear deck and finds no card named key.
         1* The gear deck has no card by that name.
         2* Bo searches the gear deck and finds no card named key.
      A * marks a revelation. You can take back 0 moves.

      """
  })
}

test "a colon or a control character is no name in an earlier campaign either" with scenarios {
  word = each("oil:", "oil\u{1b}[D")
  on_machine(() => {
    write_file("game/campaign.save", attic_save)
    expect play("shuffle gear\nsearch ann gear {word}\nundo")
      .ends_with("{not_in_gear}Taken back: The gear deck is shuffled.\n")
  })
}

// The build that saved this had other names in its code for the events that find or destroy a
// hidden card. It showed these words for the lines below.
const cellar_save: [u8] = embed "../../test/golden/cellar.save"

test "a campaign from an earlier build keeps its finds, its misses and its undo" with scenarios {
  on_machine(() => {
    write_file("game/campaign.save", cellar_save)
    expect play("undo\nsearch ann stairs gull\ndiscard [[odd]]\nreshuffle stairs\npeek stairs 3\n")
      == """
        The Cellar. Type help for the commands.
        {restart_banner}Ann draws Loose Step [step].
          | It tips.
          | When drawn: draw from stairs, discard step.
        Ann draws A Rat [rat].
          | When drawn: destroy cheese, draw from well.
        Cheese [cheese] is searched out and destroyed.
          | Ripe.
        The well deck is empty, so nothing is drawn.
        Loose Step [step] is discarded.
        Bo opens the larder envelope.
          | Mostly crumbs.
        Bo finds Jam [jam], which belongs to the stairs deck.
        Bo searches the stairs deck and finds no card named gull.
        Bo searches the stairs deck and finds Odd Key [[odd]].
        Your last move was number 5: Jam [jam] is discarded.
        Taken back: Jam [jam] is discarded.
        The stairs deck has no card by that name.
        Odd Key [[odd]] is discarded.
        The stairs deck is shuffled with its discards.
        You peek at Odd Key [[odd]].
        You peek at Lamp [lamp].
        You peek at Loose Step [step].
          | It tips.
          | When drawn: draw from stairs, discard step.

        """
  })
}
