// English as a grammar book gives it, for the tests of matching.

// The commonest irregular verbs, apart from "be", "have", "do" and "say", which are common words,
// and "lie", which shares a form with "lay".
const conjugations = """
  arise arises arising arose arisen, awake awakes awaking awoke awoken,
  bear bears bearing bore borne, beat beats beating beat beaten,
  become becomes becoming became become, begin begins beginning began begun,
  bend bends bending bent bent, bet bets betting bet bet, bind binds binding bound bound,
  bite bites biting bit bitten, bleed bleeds bleeding bled bled, blow blows blowing blew blown,
  break breaks breaking broke broken, breed breeds breeding bred bred,
  bring brings bringing brought brought, build builds building built built,
  burn burns burning burnt burnt, burst bursts bursting burst burst, buy buys buying bought bought,
  cast casts casting cast cast, catch catches catching caught caught,
  choose chooses choosing chose chosen, cling clings clinging clung clung,
  come comes coming came come, cost costs costing cost cost, creep creeps creeping crept crept,
  cut cuts cutting cut cut, deal deals dealing dealt dealt, dig digs digging dug dug,
  draw draws drawing drew drawn, dream dreams dreaming dreamt dreamt,
  drink drinks drinking drank drunk, drive drives driving drove driven, eat eats eating ate eaten,
  fall falls falling fell fallen, feed feeds feeding fed fed, feel feels feeling felt felt,
  fight fights fighting fought fought, find finds finding found found,
  flee flees fleeing fled fled, fling flings flinging flung flung, fly flies flying flew flown,
  forbid forbids forbidding forbade forbidden, forget forgets forgetting forgot forgotten,
  forgive forgives forgiving forgave forgiven, freeze freezes freezing froze frozen,
  get gets getting got gotten, give gives giving gave given, go goes going went gone,
  grind grinds grinding ground ground, grow grows growing grew grown, hang hangs hanging hung hung,
  hear hears hearing heard heard, hide hides hiding hid hidden, hit hits hitting hit hit,
  hold holds holding held held, hurt hurts hurting hurt hurt, keep keeps keeping kept kept,
  kneel kneels kneeling knelt knelt, know knows knowing knew known, lay lays laying laid laid,
  lead leads leading led led, lean leans leaning leant leant, leap leaps leaping leapt leapt,
  learn learns learning learnt learnt, leave leaves leaving left left,
  lend lends lending lent lent, let lets letting let let, light lights lighting lit lit,
  lose loses losing lost lost, make makes making made made, mean means meaning meant meant,
  meet meets meeting met met, pay pays paying paid paid, put puts putting put put,
  quit quits quitting quit quit, read reads reading read read, ride rides riding rode ridden,
  ring rings ringing rang rung, rise rises rising rose risen, run runs running ran run,
  see sees seeing saw seen, seek seeks seeking sought sought, sell sells selling sold sold,
  send sends sending sent sent, set sets setting set set, sew sews sewing sewed sewn,
  shake shakes shaking shook shaken, shine shines shining shone shone,
  shoot shoots shooting shot shot, show shows showing showed shown,
  shrink shrinks shrinking shrank shrunk, shut shuts shutting shut shut,
  sing sings singing sang sung, sink sinks sinking sank sunk, sit sits sitting sat sat,
  sleep sleeps sleeping slept slept, slide slides sliding slid slid,
  smell smells smelling smelt smelt, speak speaks speaking spoke spoken,
  speed speeds speeding sped sped, spell spells spelling spelt spelt,
  spend spends spending spent spent, spin spins spinning spun spun, spit spits spitting spat spat,
  split splits splitting split split, spread spreads spreading spread spread,
  spring springs springing sprang sprung, stand stands standing stood stood,
  steal steals stealing stole stolen, stick sticks sticking stuck stuck,
  sting stings stinging stung stung, strike strikes striking struck struck,
  swear swears swearing swore sworn, sweep sweeps sweeping swept swept,
  swim swims swimming swam swum, swing swings swinging swung swung, take takes taking took taken,
  teach teaches teaching taught taught, tear tears tearing tore torn, tell tells telling told told,
  think thinks thinking thought thought, throw throws throwing threw thrown,
  understand understands understanding understood understood, wake wakes waking woke woken,
  wear wears wearing wore worn, weep weeps weeping wept wept, win wins winning won won,
  wind winds winding wound wound, withdraw withdraws withdrawing withdrew withdrawn,
  write writes writing wrote written
  """

// Returns each verb's plain, -s and -ing forms, its past tense and its past participle.
pub fn irregular_verbs() -> List<List<Text>> {
  conjugations.split(',').map(verb => verb.words().map(form => "{form}"))
}
