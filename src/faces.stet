// The picture and the verse that each card adds to a fortune.
import ./cards { Card }

pub const picture_width = 18
pub const picture_height = 5

pub table verse(card: Card) -> [Str; 2] {
  :tinker     => ["You'll be a Tinker, mending pots,", "and kettles, clocks and baby cots."]
  :tailor     => ["You'll be a Tailor, all in pins,", "and stitch one coat to fit two twins."]
  :astronaut  => ["You'll be an Astronaut quite soon,", "and eat your breakfast on the moon."]
  :pirate     => ["You'll be a Pirate, loud and bold,", "and lose the map to all your gold."]
  :baker      => ["You'll be a Baker, up at four,", "with buns piled up from roof to floor."]
  :wizard     => ["You'll be a Wizard, weaving spells", "that mostly end in funny smells."]
  :spy        => ["You'll be a Spy in deep disguise,", "whom even Mum won't recognise."]
  :castle     => ["You'll have a Castle with a moat,", "so cold you'll bathe in hat and coat."]
  :lighthouse => ["You'll keep a Lighthouse by the sea,", "and climb two hundred stairs for tea."]
  :treehouse  => ["You'll have a Treehouse, way up high,", "and wave at pigeons passing by."]
  :igloo      => ["You'll build an Igloo, round and neat,", "and never dare turn up the heat."]
  :caravan    => ["Your Caravan will creak and sway,", "with somewhere new outside each day."]
  :submarine  => ["You'll live aboard a Submarine,", "where fishes lick the windows clean."]
  :boot       => ["An Old Boot is your dwelling place:", "to lock the door, just tie the lace."]
  :dragon     => ["Your Dragon, who will love you most,", "will only sometimes burn the toast."]
  :cat        => ["Your Cat will take the comfy chair,", "and kindly let you still live there."]
  :snail      => ["Your Snail will learn to fetch a stick,", "and take till June to do the trick."]
  :owl        => ["Your Owl will sit up nights with you,", "and when you gossip, ask you, “Who?”"]
  :whale      => ["Your Whale will sing you off to sleep,", "and need a bath that's rather deep."]
  :goose      => ["Your Goose will guard you, day and night,", "and give the postman quite a fright."]
  :frog       => ["Your Frog will swear that he's a prince,", "but kiss him, and he'll only wince."]
}

pub table picture(card: Card) -> [Str; picture_height] {
  :tinker     => [`   _===_          `, `   (o.o)  ==#     `, `   /|:|\_/   ~    `, `    |:|   _n_ ,   `, `   _/ \_ c(__)/   `]
  :tailor     => [`      ,,,    /    `, `     (o-o)  0~.   `, `   8<-|V|\_/  :   `, `      |:|    .'   `, `     _/ \_ [##]   `]
  :astronaut  => [
    `    .---.  * |>   `,
    `   ((o.o))   |    `,
    `  * /[::]\___|    `,
    `   (|====|   |    `,
    `    [_][_]  .|.   `,
  ]
  :pirate     => [`   _/ X \_   /    `, `    (o.#)   /     `, `   ?-|=|\_+/      `, `     |=|  ____    `, `    _/ ! [_$$_]   `]
  :baker      => [`   (~~~~~)        `, `    |___|  ) )    `, `    (^.^)  ( (    `, `    /|:|\_(///)   `, `    _/ \_         `]
  :wizard     => [`     /\    . *    `, `   _/*_\_   * .   `, `   (o..o)  /      `, `   /\\//\_/       `, `  /_*\/*_\        `]
  :spy        => [`       ___        `, `     _|___|_      `, `      (#-#)       `, `    o|TIMES|o     `, `     |=_=_=|      `]
  :castle     => [
    `   |>        |>   `,
    `  [nnn]    [nnn]  `,
    `  | o |nnnn| o |  `,
    `  |   | __ |   |  `,
    `  |___||##||___|  `,
  ]
  :lighthouse => [
    `  - - _/^\_ - -   `,
    `  - -  |O|  - -   `,
    `      /===\       `,
    `     /=====\      `,
    ` ~~~/___n___\~~~  `,
  ]
  :treehouse  => [`    .oO8Oo8Oo.    `, `   (8 /____\ 8)   `, `   (o8|_[]_|8o)   `, `       || H       `, `      /__\H       `]
  :igloo      => [
    `  *    ____   *   `,
    `    .-'_|__'-.    `,
    `   /_|___|___|\   `,
    `  /___|__.--._|\  `,
    `  |_|___|_##_|_|  `,
  ]
  :caravan    => [
    `  ___||______     `,
    ` /           \    `,
    `| [_] .-. [_] |   `,
    `|_____|_|_____|-o `,
    `   (o)   (o)      `,
  ]
  :submarine  => [
    `   o     ,-o      `,
    `    o  __|_       `,
    `    .-'----'--.   `,
    `  8=| O  O  O  )  `,
    `    '---------'   `,
  ]
  :boot       => [`  /^^^^\          `, `  | [] x~         `, `  |    x___       `, `  | .-.  []'-.    `, `  |=|_|=======)   `]
  :dragon     => [
    `    /|/|   ^^     `,
    `   /_|_|  (o '>~~ `,
    `  __\__\_/ /"'    `,
    ` <_  ^^^   )      `,
    `   'LL--LL'       `,
  ]
  :cat        => [`    /\_/\         `, `   (=o.o=)  _     `, `    ) " (  ( '    `, `   ( | | )_))     `, `    "-'-"--'      `]
  :snail      => [`                  `, `     .---.  o o   `, `    / ,-. \ \ /   `, `    \ '@' / ( )   `, `  .__'---'__/ /   `]
  :owl        => [`     ^-----^      `, `    ( O , O )     `, `    /) vvv (\     `, `    \) vvv (/     `, `   ===m===m===    `]
  :whale      => [
    `    '.:.'         `,
    `   .--:---.  \v/  `,
    `  / o      \_/ /  `,
    `  \__,        /   `,
    ` ~~'~~~~~~~~'~~   `,
  ]
  :goose      => [`     __   HONK!   `, `   <(o )          `, `     \ \____/|    `, `     ( '---' /    `, `      '_|-_|'     `]
  :frog       => [`       vVv        `, `     (o)_(o)      `, `    ( \___/ )     `, `   /\(     )/\    `, `   \_m'---'m_/    `]
}
