// What everyone says on each night.
//
// A night's parts have the same number of words in each line, and much the same grammar. So when a
// word from one takes the place of a word from another, the line still reads as a sentence. Each
// part ends with a question and then a signature. Its reply has to suit any answer at all.
import ./night { Part, Script }
import ./speaker { Role }

// Behind the title, these stand in for a night's own lines, so as not to give those away.
pub table small_talk(role: Role) -> List<Text> {
  :admirer => ["Follow", "the", "gold", "and", "find", "me."]
  :flower  => ["Sniff", "our", "petals", "and", "save", "big."]
  :rival   => ["Forget", "her", "and", "look", "at", "Gerald."]
}

pub const hello = Script {
  message: Part {
    speaker: :luna,
    text: """
      Dearest stranger, I have dreamed about you.
      Your wings are softer than moonlight.
      My heart flutters whenever you pass.
      I would leave every lamp for you.
      Will you share this beautiful night with me?
      Yours hopefully, Luna.
      """,
    reply: """
      You answered!
      I have no idea what it means, and I shall treasure it all my life, which is until Thursday.
      """,
  },
  meddlers: [
    Part {
      speaker: :lavender,
      text: """
        Valued customer, we have news about pollen.
        Our prices are lower than compost.
        This offer expires whenever bees sneeze.
        We cannot exchange damp petals for cash.
        Could you collect your sticky parcel by Tuesday?
        Terms apply, Lavender.
        """,
      reply: """
        Thank you for your order.
        Your feelings are important to us, and will be dispatched within ten working bees.
        """,
    },
    Part {
      speaker: :gerald,
      text: """
        Listen pal, scientists have raved about Gerald.
        My thighs are hairier than carpet.
        My mother applauds whenever I land.
        I could eat your cardigan for breakfast.
        Shall we admire my enormous forehead with Mother?
        You’re welcome, Gerald.
        """,
      reply: """
        Say no more, pal. Everyone falls for the forehead.
        Mother is already measuring you for a cardigan.
        """,
    },
  ],
}

pub const poem = Script {
  message: Part {
    speaker: :luna,
    text: """
      O radiant creature of the velvet dusk!
      Your eyes shine like a thousand stars.
      I tremble softly among the lilies.
      Without you all sweetness becomes dust.
      May I read you my other nine poems?
      Yours breathlessly, Luna.
      """,
    reply: """
      O! It doesn’t even rhyme! How brave, how modern! I feel a tenth poem coming on.
      Do sit down.
      """,
  },
  meddlers: [
    Part {
      speaker: :foxglove,
      text: """
        Warning: possible swelling of the lower thorax.
        Some patients itch like a hundred nettles.
        Symptoms spread rapidly among the elderly.
        Without supervision mild dizziness becomes permanent.
        Can doctors prescribe you our extra strong laxatives?
        Shake well, Foxglove.
        """,
      reply: """
        Confused speech is a known side effect.
        If your feelings last for more than four hours, lie down and consult a beetle.
        """,
    },
    Part {
      speaker: :tiger,
      text: """
        Yo, absolute unit of the protein aisle!
        My abs ripple like a dozen sausages.
        I grunt loudly near the mirrors.
        Without squats all muscle becomes custard.
        Can I show you my six massive legs?
        Stay hydrated, Tiger.
        """,
      reply: """
        Bro. Nobody has ever said that to my legs before. I’m not crying. It’s eye day.
        """,
    },
    Part {
      speaker: :mortimer,
      text: """
        Alas, doomed morsel of the hungry bat!
        Our hopes rot like a forgotten turnip.
        I sulk professionally behind the gravestones.
        After lunch all existence becomes pointless.
        Shall I dig us some matching little graves?
        Yours briefly, Mortimer.
        """,
      reply: """
        How dreadful. I felt a flicker of joy, and shall have to cancel the funeral.
        I had booked a cellist.
        """,
    },
  ],
}

pub const apology = Script {
  message: Part {
    speaker: :luna,
    text: """
      I am so sorry about last night.
      That porch light meant nothing to me.
      I only circled it forty times.
      You are my one true moon.
      Can you ever forgive this poor dazzled fool?
      Yours sheepishly, Luna.
      """,
    reply: """
      Then I’m forgiven! I swear that I shall never look at another bulb. Is that one new?
      No. Sorry. Go on.
      """,
  },
  meddlers: [
    Part {
      speaker: :rose,
      text: """
        I look simply ravishing in fresh manure.
        That vulgar tulip owes everything to surgery.
        I barely stabbed those two gardeners.
        Aphids are my least favorite audience.
        Must you always upstage this rare prizewinning shrub?
        No autographs, Rose.
        """,
      reply: """
        Fan mail, how sweet.
        Leave it by the manure with the rest, darling, and my people will stab you shortly.
        """,
    },
    Part {
      speaker: :barnaby,
      text: """
        I remain legally blameless regarding your sweater.
        Said woolen evidence proves nothing in court.
        We allegedly nibbled some cashmere socks.
        Holes are a perfectly lawful accident.
        Will you kindly sign this brief prenuptial agreement?
        Without prejudice, Barnaby.
        """,
      reply: """
        Your remarks constitute a binding offer of marriage, which I accept without admitting to
        the sweater. My invoice follows.
        """,
    },
    Part {
      speaker: :honeysuckle,
      text: """
        I feel deliciously nosy about Brenda’s divorce.
        That married slug whispered filth to Brenda.
        She secretly dated all six earwigs.
        Snails are her latest little scandal.
        Did you really kiss that damp elderly woodlouse?
        Tell everyone, Honeysuckle.
        """,
      reply: """
        No! You never!
        Your secret is safe with me, and with Brenda, and with at most six earwigs.
        """,
    },
    Part {
      speaker: :primrose,
      text: """
        Skies stay mostly miserable until next April.
        This cold front brings drizzle to everyone.
        Hail briefly flattened about thirty gnomes.
        Puddles are our main weekend outlook.
        Could you possibly bring a very large umbrella?
        Yours damply, Primrose.
        """,
      reply: """
        A sudden warm front is moving in across my petals, with scattered blushing by dawn.
        It won’t last. Bring boots.
        """,
    },
  ],
}

pub const plan = Script {
  message: Part {
    speaker: :luna,
    text: """
      Meet me behind the shed at midnight.
      Bring nothing but your brave heart.
      We will fly beyond the silver orchard.
      My father must never find us.
      Are you ready to run away with me?
      Yours secretly, Luna.
      """,
    reply: """
      I shall take that as the password.
      I have packed one crumb, and left Father a decoy made of lint. Run!
      """,
  },
  meddlers: [
    Part {
      speaker: :chive,
      text: """
        Roast gently inside the chicken until golden.
        Add nothing but two chopped onions.
        It should simmer beneath the rich gravy.
        The soufflé must never touch vinegar.
        Are you hoping to serve six with noodles?
        Season generously, Chive.
        """,
      reply: """
        Tender, a little cheesy and only half baked.
        Rest for ten minutes, then meet me in the gravy.
        """,
    },
    Part {
      speaker: :hawk,
      text: """
        Stow luggage beneath the seat before takeoff.
        Expect nothing but our complimentary peanuts.
        We will crash into the nearest window.
        Your captain can barely see anything.
        Are you able to help out with landing?
        Good luck, Hawk.
        """,
      reply: """
        Roger that, sweetheart. You’ve been upgraded to copilot.
        Quick question: which of these is the brake?
        """,
    },
    Part {
      speaker: :jasmine,
      text: """
        Breathe deeply through the knees until enlightened.
        Release everything except your inner caterpillar.
        You may dissolve into the cosmic puddle.
        Your aura should always resemble soup.
        Are you willing to lie down with crystals?
        Exhale eventually, Jasmine.
        """,
      reply: """
        I receive your words, and I release them. Our auras are now one soup.
        That will be forty dollars.
        """,
    },
    Part {
      speaker: :gerald,
      text: """
        Worship Gerald beside the bins at lunchtime.
        Discuss nothing but my glorious eyebrows.
        Ladies will faint across the entire patio.
        My mother will obviously join us.
        Are you qualified to go bowling with Gerald?
        Dress nicely, Gerald.
        """,
      reply: """
        Eloping? With Gerald? Naturally.
        Mother has the window seat, so you’ll be carrying the bowling balls.
        """,
    },
  ],
}

pub const question = Script {
  message: Part {
    speaker: :luna,
    text: """
      My darling, we have four days to live.
      I want to spend them beside you.
      I have no mouth but endless love.
      Imagine our three hundred caterpillars.
      Will you marry me under the moon?
      Yours forever, Luna.
      """,
    reply: """
      That’s a yes! I’m almost sure that’s a yes!
      Four whole days, my darling, and three hundred names to choose.
      """,
  },
  meddlers: [
    Part {
      speaker: :wisteria,
      text: """
        Dear buyer, we have two sheds to let.
        You need to view them before Friday.
        They have no roof but charming mold.
        Note the four original drainpipes.
        Will you rent something under the sink?
        No pets, Wisteria.
        """,
      reply: """
        Offer accepted! It’s a cozy, south-facing commitment with original damp.
        The deposit is both of your wings.
        """,
    },
    Part {
      speaker: :gerald,
      text: """
        Gerald again, I have nine trophies to polish.
        I like to flex shirtless beside ponds.
        I have no flaws and magnificent shoulders.
        Picture my twelve identical Geralds.
        Will you carry Mother up the stairs?
        Still single, Gerald.
        """,
      reply: """
        At last, a tenth trophy.
        I had prepared a speech about you, but it ran long, so I kept the part about me.
        """,
    },
    Part {
      speaker: :nightshade,
      text: """
        Foolish insect, you have ten seconds to surrender.
        I intend to poison everyone before brunch.
        I show no mercy, only suspicious berries.
        Release the five venomous henchmen!
        Will you bury someone behind the greenhouse?
        Yours fatally, Nightshade.
        """,
      reply: """
        Curses! Affection, my one weakness! Henchmen, stand down.
        Come to brunch, my pet, and don’t touch the jam.
        """,
    },
    Part {
      speaker: :hawk,
      text: """
        Attention passengers, we have zero engines to spare.
        I plan to land somewhere near Belgium.
        I hold no license but tremendous confidence.
        Locate your two nearest exits.
        Can anyone point me toward the ground?
        Brace yourselves, Hawk.
        """,
      reply: """
        Cabin crew, prepare for romance. I have never felt so light, so free, so… ah.
        That’s because we’re falling.
        """,
    },
    Part {
      speaker: :lavender,
      text: """
        Final notice, you have eleven invoices to pay.
        We hate to send wasps after customers.
        We accept no excuses but most cards.
        Consider our six easy installments.
        Would you rate us in a survey?
        Pay promptly, Lavender.
        """,
      reply: """
        We are pleased to accept your hand in part payment.
        Your vows may be recorded for training purposes.
        """,
    },
  ],
}
