// The English that the editor knows.
//
// Units, verbs, prepositions and hollows each have a `sure_` list, whose words are trusted with
// little or no look at those around them. Each also has a `possible_` list, which has those and
// more, for the rules that look closer or that can afford a mistake. Add a word to just one list:
// the sure one, unless it has another meaning in field notes. Some that have none, such as
// "centimetres" and "post-hole", are only in a possible list, and moving one changes what's read.
import ./words { Word }

// What a phrase says of the deposit before it, compared with the one after it.
pub type Sense = later | earlier | same

// A phrase of time can be followed by a year as well as by a deposit.
pub data Phrase { words: List<Text>, sense: Sense, is_of_time: Bool }

// As "the fill of" and "upper fill of" are.
pub fn Phrase.is_fill_of(self) -> Bool { @words is [.., "fill" | "fills", "of"] }

pub fn Phrase.is_place(self) -> Bool { places.has(@words[0]) or @words[0] == "on" }

// "Under" and "sealed by" need a verb such as "is" before them, and "rests on" doesn't.
pub fn Phrase.needs_verb(self) -> Bool {
  @is_place() or @words is ["cut", _] | [.., "by" | "with" | "than" | "as" | "of" | "to"]
}

// Other words can come before its last, as in "lies directly on".
pub fn Phrase.can_split(self) -> Bool { @words is [_, .., last] and sure_prepositions.has(last) }

fn phrases_for(sense: Sense, listed: Str, is_of_time: Bool = false) -> List<Phrase> {
  listed.split(',')
    .map(phrase => Phrase { words: phrase.words().map(word => copy word), sense, is_of_time })
}

const later_phrases = """
  over, above, on top of, lies on, lie on, lay on, rests on, rest on, sits on, sit on, overlies,
  overlie, overlay, overlays, cuts, cut, cuts into, cut into, cuts through, cut through, truncates,
  truncate, seals, seal, covers, cover, caps, cap, fills, fill, the fill of, a fill of, fills of,
  the fills of, fill of, primary fill of, the primary fill of, a primary fill of, secondary fill of,
  the secondary fill of, a secondary fill of, upper fill of, the upper fill of, an upper fill of,
  lower fill of, the lower fill of, a lower fill of, basal fill of, the basal fill of,
  a basal fill of, lies on top of, lie on top of, lay on top of, rests on top of, rest on top of,
  sits on top of, sit on top of
  """

const earlier_phrases = """
  under, below, beneath, underneath, underlies, underlie, underlay, overlain by, overlaid by,
  cut by, truncated by, sealed by, covered by, capped by, filled by, filled with
  """

const later_in_time = "later than, younger than, postdates, postdate, post-dates, post-date"
const earlier_in_time = "earlier than, older than, predates, predate, pre-dates, pre-date"

const same_phrases = "the same as, same as, =, equals, equal to, equivalent to"

const phrases = phrases_for(:later, later_phrases)
  + phrases_for(:earlier, earlier_phrases)
  + phrases_for(:later, later_in_time, is_of_time: true)
  + phrases_for(:earlier, earlier_in_time, is_of_time: true)
  + phrases_for(:same, same_phrases)

const by_first_word = phrases.group_by(phrase => phrase.words[0])

// The longest phrase that these words start with.
pub fn phrase_starting(rest: [Word]) -> Phrase? {
  longest_of(try by_first_word.get((try rest.first()).text), rest)
}

fn longest_of(choices: [Phrase], rest: [Word]) -> Phrase? {
  var longest: Phrase? = none
  for phrase in choices {
    if words.starts_with(rest, phrase.words) and phrase.words.size > (longest?.words.size else 0) {
      longest = phrase
    }
  }

  longest
}

// The other forms that the phrases take, which are known so that they can be put in italics.
const later_forms = """
  overlaid, sealed, covered, capped, filled, truncated, rested on, sat on, lain on, overlying,
  cutting, sealing, filling, covering, capping, truncating, lying on, resting on, sitting on,
  on top, on the top, on the very top
  """

const forms = phrases
  + phrases_for(:later, later_forms)
  + phrases_for(:earlier, "overlain, underlaid, underlain, underlain by, underlying")
  + phrases_for(:later, "postdated, post-dated", is_of_time: true)
  + phrases_for(:earlier, "predated, pre-dated", is_of_time: true)
  + phrases_for(:same, "equalled, equaled, the same, the very same")

const forms_by_first_word = forms.group_by(form => form.words[0])

// The phrases, in any form, that start with this word.
pub fn forms_of(word: Str) -> [Phrase] {
  if forms_by_first_word.get(word) is some(found) { found[..] } else { [] }
}

// The longest phrase, in any form, that these words start with.
pub fn form_starting(rest: [Word]) -> Phrase? {
  longest_of(forms_of((try rest.first()).text), rest)
}

// These only count in a description, as in "11 is a posthole cutting 10".
pub table participle_sense(word: Str) -> Sense? {
  "cutting" or "overlying" or "sealing" or "filling" => :later
  "underlying" => :earlier
  else         => none
}

fn set_of(listed: Str) -> Set<Text> { Set.of(listed.words().map(word => copy word)) }

// These can say where the next clause happens, as in "under 5 there are stones".
pub const places = set_of("over above under below beneath underneath")

// These can come between a deposit and its phrase, as in "14 lies directly under 9".
pub const fillers = set_of("""
  is are was were lies lie lay sits sit rests rest directly immediately partly partially completely
  entirely clearly definitely certainly stratigraphically just also both all itself in turn
  """)

pub const plural_deposit_nouns = set_of("""
  deposits layers contexts units strata lenses features cuts fills pits hearths postholes stakeholes
  floors surfaces dumps burials
  """)

pub const deposit_nouns = set_of("""
  deposit layer context unit stratum lens feature cut fill pit hearth posthole stakehole floor
  surface dump midden burial ditch wall topsoil subsoil natural
  """)
  .union(plural_deposit_nouns)

pub const nouns_in_ing = set_of("""
  lining packing bedding paving flooring footing cobbling metalling surfacing levelling leveling
  silting burning staining dumping backfilling walling building ring
  """)

// Any mention of one of these makes a noun of a later ", fills" or ": fills".
pub const sure_hollows = set_of("cut pit ditch posthole stakehole")

// A deposit that's itself called one of these is never the subject of "fills".
pub const possible_hollows = set_of("""
  cuts pits ditches postholes stakeholes post-hole post-holes stake-hole stake-holes hole test-pit
  trial-pit
  """)
  .union(sure_hollows)

// "Sample (3)" isn't a deposit, though "ash (3)" is.
pub const other_numbered_things = set_of("""
  sample find bag photo plan drawing section square trench samples finds bags photos plans drawings
  sections squares trenches spit spits test-pit test-pits trial-pit trial-pits
  """)

// A bare number after one of these is no deposit, as in "area 3", but "the burnt area (3)" is one.
pub const labels = set_of("""
  area areas site sites phase phases quadrant quadrants grid transect transects sondage
  sondages core cores bucket buckets box boxes photograph photographs sheet sheets page pages p pp
  fig figs figure figures table tables sf tp ph day week season monday tuesday wednesday thursday
  friday saturday sunday
  """)
  .union(other_numbered_things)

// "The top of 1005" is about a deposit, though "a pipe of 1850" is about a year.
pub const deposit_parts = set_of("""
  part parts top base bottom edge edges side sides end middle rest half some most much all that
  those
  """)
  .union(deposit_nouns)

// Places that are like a trench, so that "8 = 9 in the baulk" says where they're the same.
pub const site_places = set_of("""
  trench trenches test-pit test-pits trial-pit trial-pits tp spit spits sondage sondages square
  squares quadrant quadrants areas section sections baulk baulks transect transects grid site sites
  sector sectors zone zones slot slots extension room rooms unit units core cores pit ditch corner
  corners end ends side sides edge edges half centre center middle tr quad quads
  """)

const compass_points = set_of("""
  north south east west northeast northwest southeast southwest n s e w ne nw se sw nne nnw sse ssw
  ene ese wnw wsw
  """)

// As "north", "NE", "south-west" and "eastern" do.
pub fn names_compass_point(word: Str) -> Bool {
  compass_points.has(word.cut('-').0.trim_suffix("most").trim_suffix("ern"))
}

pub const months = set_of("""
  january february march april may june july august september october november december jan feb mar
  apr jun jul aug sep sept oct nov dec
  """)

// A year can come straight after one of these.
pub const dating_words =
  set_of("since until till during circa dated year spring summer autumn winter")

// A year can come after one of these and "in", "of" or "to", as in "dug in 1998".
pub const dated_events =
  set_of("dug excavated surveyed backfilled dates dating").union(dating_words)

pub const persons = set_of("i we he she they")

// What a person does to a deposit, besides the verbs that end in -ed or -ing.
pub const recording_verbs = set_of("dig dug draw drew drawn see saw found took left")

pub const articles = set_of("the a an")
pub const determiners = set_of("its their").union(articles)

// A sentence that starts with a number and one of these describes a deposit.
pub const description_verbs = set_of(": is was has contains consists comprises")

// These need more than one deposit for a subject.
pub const plural_verbs = set_of("""
  are were have contain consist comprise abut do don't don’t lie overlie underlie seal truncate
  predate postdate
  """)

// One of these makes a subject of the number before it, which then joins no list of objects, as in
// "9 overlies 14 and 15 in the north contains bone".
pub const sure_verbs = set_of("abuts contained consisted abutted does did doesn't doesn’t")
  .union(description_verbs)
  .union(plural_verbs)

// These come between the sure verbs and the possible ones, and some can be nouns. One keeps a
// number out of a list only where a remark or a "with" has put that in doubt, as in "9 overlies 14
// (ash) and 15 in the north slopes down".
pub const likely_verbs = set_of("""
  = cut lies lay sits rests overlay underlay slopes dips thins thickens runs extends continues
  produced
  """)

const auxiliaries =
  set_of("do does did can cannot may might must will could would should seems appears")

// These show what a sentence is about, so that "13 yielded bone" can head an entry or end one.
// Being here doesn't make a verb end a list of objects.
const possible_verbs = set_of("""
  adjoins becomes belongs butts dates dipped disappears ends extended fades forms gave goes grades
  had held holds includes joins lacks looked looks meets merges needs occupies peters ran remains
  represents resembles rises seemed shows sloped slumps spreads stops surrounds survives tapers
  touches yielded yields
  """)
  .union(sure_verbs)
  .union(likely_verbs)
  .union(auxiliaries)

// Any verb that's known, apart from most of the phrases of order. A colon only stands in for one.
pub fn is_possible_verb(word: Str) -> Bool {
  (possible_verbs.has(word) and word != ":") or is_denied_verb(word)
}

// A statement can only start a sentence or follow one of these.
pub const clause_openers =
  set_of(`, ; : ( - – — * • " “ and but while whereas so then here because`)

pub fn ends_clause(word: Str) -> Bool {
  clause_openers.has(word) or word is "that" | "which" | "where"
}

// "That" opens a clause only after one of these, so "It may be that" doesn't.
pub const affirmations = set_of("show shows showed confirm confirms confirmed proves found clear")

// One of these takes back an affirmation that comes next, as in "far from clear that".
pub const hedges = set_of("to from hardly barely may will must please")

// After a number, any other word might be what it counts or measures, as in "9 covers 2 hearths".
pub const followers = set_of(
  `, ; : . ! ? ( ) - – — & and or but which while whereas where because so`
).union(set_of("in at on to along across near towards throughout here there too directly"))

// These finish a measurement, as in "20 cm thick" and "2 m in length". They can make one of a
// number that has no unit, as in "2 across".
pub const sizes_after_amount =
  set_of("thick deep wide long high tall across thickness depth width length height diameter")

// The names of things that are measured. One anywhere in the label before a colon shows that
// measurements follow, as in "Depth of each: 3 = 20".
pub const measurement_labels = set_of("""
  size sizes dimensions thickness thicknesses depth depths width widths length lengths height
  heights diameter diameters weight weights volume volumes ph
  """)

// The qualities that aren't measured. A new one goes here, and so is in both of the next two lists.
const unmeasured_qualities =
  set_of("shape colour color texture composition appearance character age date")

// After a number and "in", one of these keeps the number from being the object of any phrase, as in
// "9 is over 14 in weight".
pub const qualities_after_in =
  set_of("size weight volume").union(unmeasured_qualities).union(sizes_after_amount)

// Two deposits can share one of these and still be two, as in "8 and 9 are the same kind". This
// list bears only on sameness, so "9 overlies 14 in level 2" counts.
pub const shared_qualities = set_of("content consistency compaction kind sort type level")
  .union(unmeasured_qualities)
  .union(measurement_labels)

// "20 to", "20 in" and so on start a range or a comparison, if a number or a quality comes next.
pub const range_marks = set_of("to in - – —")

// One of these shows by itself that the number before it is no deposit. The caret goes by this
// list, and so does an object with brackets after it, as in "9 is over 2 (cm down)".
pub const sure_units = set_of("""
  % ° mm cm m g kg l ml ft inch inches feet metres meters litres liters percent years bp
  """)
  .union(Set.of(words.fractions))

// These count only where a whole measurement or its label is being read, since some have a second
// meaning, as in "14 (foot of the slope)".
pub const possible_units = set_of("""
  millimetre millimetres millimeter millimeters centimetre centimetres centimeter centimeters cms
  metre meter km foot yard yards \u{2033} ′ m2 m3 cm2 cm3 litre liter gram grams kilo kilos
  kilograms lb lbs oz degree degrees minutes hours days weeks months am pm
  """)
  .union(sure_units)

pub const written_fractions = set_of("1/2 1/3 2/3 1/4 3/4 ½ ⅓ ⅔ ¼ ¾")

pub const spelled_amounts =
  set_of("a an half few several one two three four five six seven eight nine ten twenty thirty")

// These join amounts that share a unit, as in "2 by 3 m".
pub const amount_joints = set_of("to - – — x × by ±")

pub const approximations =
  set_of("about around roughly approximately approx c ca . ~ nearly only up to over under")

// These end a deposit's name, so "the bone from layer 3" isn't layer 3.
pub const sure_prepositions = set_of("""
  of from in into inside within outside on onto at by to with without for near beside between among
  around against along across behind through towards like unlike except than as that which where
  """)

// These only show that a description has moved on to something else, as in "6 is sand opposite a
// slab overlying 7". A deposit's name can have one, as "the opposite wall 3" does.
const possible_prepositions = set_of("""
  about after alongside amid amidst amongst atop before besides beyond despite during following
  including opposite since throughout till toward until upon via
  """)
  .union(places)
  .union(sure_prepositions)

// "Round" is one in "round the stone", but not in "a round pit".
pub fn starts_with_possible_preposition(rest: [Word]) -> Bool {
  word = words.text_at(rest, 0)
  possible_prepositions.has(word)
    or (word is "round" | "up" | "down" | "off" | "past"
      and determiners.has(words.text_at(rest, 1)))
}

// One of these anywhere makes the whole sentence a guess.
const doubts = set_of("""
  ? if whether unless or either perhaps maybe possibly probably poss prob presumably apparently
  likely unlikely might could would should seems seem appears appear think thought suspect suppose
  assume assuming guess doubt doubtful unsure uncertain unclear unconfirmed check wrong false
  tbc believe reckon hypothesis tentatively provisionally
  """)

// One of these makes a guess unless a word comes next. "A possible hearth" doubts what it is, not
// where it lies.
const doubting_adjectives = set_of("possible probable tentative provisional")

// One of these makes a guess after a denial, as in "14 lies under 9 (not yet confirmed)".
const certainties = set_of("sure certain clear confirmed proved proven true")

pub fn is_guess(sentence: [Word]) -> Bool {
  claim if sentence.any(word => word.text == "?") { result }

  for at in 0..sentence.size {
    if starts_with_doubt(sentence[at..]) { return true }
  }

  denial = sentence.find_where(word => is_denial(word.text)) else return false
  sentence[denial..].any(word => certainties.has(word.text))
}

fn starts_with_doubt(rest: [Word]) -> Bool {
  if doubting_adjectives.has(rest[0].text) { return rest.get(1)?.kind != :word }
  doubts.has(rest[0].text) or words.starts_with(rest, ["to", "be", "confirmed"])
}

// One of these denies what follows it, as far as a semicolon or a "but".
const denials = set_of("not no never neither nor none nothing nowhere cannot")

pub fn is_denial(word: Str) -> Bool { denials.has(word) or is_denied_verb(word) }

fn is_denied_verb(word: Str) -> Bool { word.ends_with("n't") or word.ends_with("n’t") }

pub const hedging_adverbs = set_of("""
  not never perhaps maybe possibly probably presumably apparently likely tentatively provisionally
  """)

// Whether this word can come between a subject and its verb, as in "14 may not directly cut 9".
pub fn leads_to_verb(word: Str) -> Bool {
  fillers.has(word)
    or auxiliaries.has(word)
    or hedging_adverbs.has(word)
    or word is "to" | "be"
    or is_denied_verb(word)
}
