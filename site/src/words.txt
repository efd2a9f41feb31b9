aback abase abate abbey abbot abets abhor abide abled abode abort about above abuse abuts abuzz
abyss ached aches acids acmes acorn acres acrid acted actor acute adage adapt added adder addle
adept adieu admin admit adobe adopt adore adorn adult aegis aeons affix afire afoot afoul after
again agape agate agave agent agile aging aglow agony agree ahead aided aides ailed aimed aioli
aired aisle alarm album alder alert algae algal alias alibi alien align alike alive allay alley
allot allow alloy aloes aloft aloha alone along aloof aloud alpha altar alter altos amass amaze
amber amble amend amens amigo amino amiss amity among amour ample amply amuse angel anger angle
angry angst anime anion anise ankhs ankle annex annoy annul anode antic antis antsy anvil aorta
apace apart aphid aping apnea apple apply apron apses aptly aquas arbor arced ardor areas arena
argon argot argue arias arise armed armor aroma arose array arrow arson artsy ascot ashen ashes
aside asked askew aspen aspic assay asset aster astir atlas atoll atoms atone atria attic audio
audit auger aught augur aunts aunty aural auras autos avail avast avers avert avian avoid avows
await awake award aware awash awful awoke axial axing axiom axles axons azure
babel babes backs bacon badge badly bagel baggy bails baits baked baker bakes baled bales balks
balky balls balms balmy balsa banal bands bandy banes bangs banjo banks barbs bards bared barer
bares barge barks barmy barns baron basal based baser bases basic basil basin basis basks baste
batch bated bathe baths batik baton batty bawdy bawls bayed bayou beach beads beady beaks beams
beans beard bears beast beats beaut bebop becks beech beefs beefy beeps beers beery beets befit
befog began begat beget begin begot begun beige being belay belch belie belle bells belly below
belts bench bends bendy beret bergs berms berry berth beryl beset besot bests betas betel bevel
bezel bible bicep biddy bided bides bidet biers bight bigot biked biker bikes bilge bilks bills
billy binds binge bingo biome biota biped birch birds birth bison biter bites bitty blabs black
blade blahs blame bland blank blare blase blast blaze bleak bleat bleed bleep blend bless blest
blimp blind bling blink blips bliss blitz bloat blobs block blocs blogs bloke blond blood bloom
blots blown blows blued bluer blues bluff blunt blurb blurs blurt blush board boars boast boats
bobby boded bodes bogey boggy bogie bogus boils boles bolls bolts bombs bonds boned bones boney
bongo bongs bonks bonny bonus booed books booms boons boors boost booth boots booty booze boozy
borax bored borer bores borne boron bosom boson bossy bosun botch bough bound bouts bowed bowel
bower bowls boxed boxer boxes brace bract brags braid brain brake brand brans brash brass brats
brave bravo brawl brawn brays braze bread break bream breed brews briar bribe brick bride brief
brier brigs brims brine bring brink briny brisk broad broil broke bronc brood brook broom broth
brown brows bruin brunt brush brute bucks buddy budge buffs buggy bugle build built bulbs bulge
bulgy bulks bulky bulls bully bumps bumpy bunch bungs bunks bunny bunts buoys burgs burka burls
burly burns burnt burps burro burrs burst bused buses bushy busks busts butch butte butts buyer
bylaw byres bytes byway
cabal cabby caber cabin cable cacao cache cacti caddy cadet cadge cadre cafes caged cages cagey
cairn caked cakes calla calls calms calve calyx camel cameo camps campy canal candy caned canes
canny canoe canon canto cants caped caper capes capon carat cards cared carer cares caret cargo
carob carol carps carry carts carve cased cases casks caste casts catch cater catty caulk cause
caved caver caves cavil cease cedar ceded cedes cello cells cents chafe chaff chain chair chalk
champ chant chaos chaps chard charm chars chart chary chase chasm chats cheap cheat check cheek
cheep cheer chefs chess chest chews chewy chick chide chief child chile chili chill chime chimp
china chins chips chirp chits chive chock choir choke chomp chops chord chore chose chows chuck
chuff chugs chump chums chunk churl churn chute cider cigar cilia cinch circa cited cites civet
civic civil clack clads claim clamp clams clang clank clans claps clash clasp class claws clays
clean clear cleat clefs cleft clerk click cliff climb clime cling clink clips cloak clock clods
clogs clomp clone clops close cloth clots cloud clout clove clown cloys clubs cluck clued clues
clump clung clunk coach coals coast coati coats cobra cocky cocoa codas coded coder codes codex
coifs coils coins cokes colas colds colic colon color colts comas combo combs comer comes comet
comfy comic comma comps conch condo coned cones conga conic conks cooed cooks cools coops coots
coped copes copse coral cords cored corer cores corgi corks corky corns corny corps costs couch
cough could count coupe coups court coven cover coves covet covey cowed cower cowls coyly crabs
crack craft crags cramp crams crane crank crash crass crate crave crawl craws craze crazy creak
cream credo creed creek creel creep creme crepe crept cress crest crews cribs crick cried crier
cries crime crimp crisp croak crock crocs croft crone crony crook croon crops cross croup crowd
crown crows crude cruel cruet crumb crush crust crypt cubby cubed cubes cubic cubit cuffs culls
cults cumin cupid curbs curds cured curer cures curio curls curly curry curse curve curvy cushy
cusps cuter cutie cyber cycle cynic cysts czars
dacha daddy daffy daily dairy daisy dales dally dames damns damps dance dandy dared dares darns
darts dated dates datum daubs daunt dawns dazed dazes deals dealt deans dears death debar debit
debts debug debut decaf decal decay decks decor decoy decry deeds deems deeps defer defog deice
deify deign deism deity delay delis dells delta delve demon demos demur denim dense dents depot
depth derby desks deter detox deuce devil dials diary diced dices dicey diets digit dikes dills
dimes dimly dinar dined diner dines dingo dings dingy dinky diode dippy direr dirge dirty disco
discs dishy disks ditch ditto ditty ditzy divan divas dived diver dives divot divvy dizzy docks
dodge dodgy dodos doers doffs doggy dogma doily doing dojos doled doles dolls dolly dolts domed
domes donor donut dooms doors doozy doped dopes dopey dorks dorky dorms dosed doses doted dotes
dotty doubt dough douse doves dowdy dowel downs downy dowry dowse doyen dozed dozen dozer dozes
drabs draft drags drain drake drama drams drank drape drawl drawn draws drays dread dream drear
dregs dress dried drier dries drift drill drily drink drips drive droid droll drone drool droop
drops dross drove drown drubs drugs druid drums drunk dryad dryer dryly ducal ducat duchy ducks
ducky ducts dudes duels duets dukes dulls dully dummy dumps dumpy dunce dunes dunks duped dupes
dusks dusky dusts dusty duvet dwarf dweeb dwell dwelt dyads dyers dying
eager eagle eared earls early earns earth eased easel eases easts eaten eater eaves ebbed ebony
eclat edema edged edger edges edict edify edits eerie egged egret eider eight eject eking eland
elate elbow elder elect elegy elfin elide elite elope elude elven elves email embed ember emcee
emend emery emirs emits emoji emote empty enact ended endow enema enemy enjoy ennui enrol ensue
enter entry envoy epees epics epoch epoxy equal equip erase erect erode erred error erupt essay
ester ether ethic ethos ethyl etude euros evade evens event every evict evils evoke ewers exact
exalt exams excel execs exert exile exist exits expat expel expos extol extra exude exult eying
eyrie
fable faced faces facet facts faded fader fades fails faint fairs fairy faith faked faker fakes
fakir falls false famed fancy fangs farad farce fared fares farms fasts fatal fated fates fatty
fault fauna fauns favor fawns faxed faxes fazed fazes fears feast feats fecal feeds feels feign
feint fella fells felon felts femur fence fends feral ferns ferny ferry fests fetal fetch feted
fetes fetid fetus feuds fever fewer fiats fiber fibre ficus fiefs field fiend fiery fifes fifth
fifty fight filch filed filer files filet fills filly films filmy filth final finch finds fined
finer fines finks finny fiord fired fires firms first firth fishy fists fives fixed fixer fixes
fizzy fjord flack flags flail flair flake flaky flame flank flans flaps flare flash flask flats
flaws flays fleas fleck flees fleet flesh flick flier flies fling flint flips flirt flits float
flock floes flogs flood floor flops flora floss flour flout flown flows flubs flues fluff fluid
fluke fluky flume flung flunk flush flute flyby flyer foals foams foamy focal focus fogey foggy
foils foist folds folic folio folks folly fonts foods fools foots foray force fords forge forgo
forks forms forte forth forts forty forum fouls found fount fours fowls foxed foxes foyer frail
frame franc frank frats fraud frays freak freed freer frees fresh frets friar fried frier fries
frill frisk frizz frock frogs frond front frost froth frown froze fruit frump fryer fudge fudgy
fuels fugue fully fumed fumes funds fungi funks funky funny furls furor furry furze fused fuses
fussy fusty futon fuzzy
gabby gable gaffe gaffs gaily gains gaits galas gales galls gamed gamer games gamey gamma gamut
gangs gaols gaped gapes garbs gasps gassy gated gates gator gaudy gauge gaunt gauze gauzy gavel
gawks gawky gawps gayer gazed gazer gazes gears gecko geeks geeky geese gelds genes genie genre
gents genus geode germs getup ghost ghoul giant gibes giddy gifts gilds gills gimme girds girls
girly girth gists given giver gives gizmo glace glade gland glare glass glaze gleam glean glebe
glens glide glint glitz gloat globe globs gloom glops glory gloss glove glows glued glues gluey
glugs gluon gluts glyph gnarl gnash gnats gnaws gnome goads goals goats godly gofer going golds
golem golfs golly goner gongs goods goody gooey goofs goofy goons goopy goose gored gores gorge
gorse goths gouge gourd gouty gowns grabs grace grade grads graft grail grain grams grand grans
grant grape graph grasp grass grate grave gravy grays graze great grebe greed green greet greys
grids grief grift grill grime grimy grind grins gripe grips grist grits groan groat groin groom
grope gross group grout grove growl grown grows grubs gruel gruff grump grunt guano guard guava
guess guest guide guild guile guilt guise gulch gulfs gulls gully gulps gumbo gummy gunky guppy
gurus gushy gussy gusto gusts gusty gutsy gyres gyros
habit hacks hacky hafts haiku hails hairs hairy hajji hakes halal hales halls halos halts halve
hammy hands handy hangs hanks happy hardy hared harem hares harks harms harps harpy harry harsh
harts hasps haste hasty hatch hated hater hates hauls haunt haven haves havoc hawks hazed hazel
hazes heads heady heals heaps heard hears heart heath heats heave heavy hedge heeds heels hefts
hefty heirs heist helix hello hells helms helps hemps hence henna herbs herds heron hertz hewed
hewer hexed hexes hicks hider hides highs hijab hiked hiker hikes hills hilly hilts hinds hinge
hints hippo hippy hired hirer hires hissy hitch hived hives hoard hoary hobby hobos hocks hoist
hokey hokum holds holed holes holey holly homed homer homes homey honed hones honey honks honor
hooch hoods hooey hoofs hooks hooky hoops hoots hoped hopes horde horns horse horsy hosed hoses
hosta hosts hotel hotly hound hours house hovel hover howdy howls hubby huffs huffy huger hulas
hulks hulls human humid humor humph humps humus hunch hunks hunky hunts hurls hurry hurts husks
husky hutch hydra hydro hyena hymns hyped hyper hypes
iambs icier icily icing icons ideal ideas idiom idiot idled idler idles idols idyll igloo image
imams imbed imbue impel imply inane inapt inbox incur index indie inept inert infer ingot inked
inlay inlet inner input inset inter intro inure ionic iotas irate irked irons irony isles islet
issue itchy items ivied ivies ivory
jacks jaded jades jails jambs jammy japed japes jaunt jawed jazzy jeans jeeps jeers jells jelly
jenny jerks jerky jests jetty jewel jibed jibes jiffy jilts jimmy jinks jived jives jocks joins
joint joist joked joker jokes jokey jolly jolts joule joust jowls jowly judge juice juicy jukes
julep jumbo jumps jumpy junco junks junky junta juror
kabob kales kanji kapok kappa kaput karat karma karst karts kayak kazoo kebab kedge keels keens
keeps kefir kelps kerbs kerns ketch keyed khaki khans kicks kiddo kills kilns kilos kilts kinds
kings kinks kinky kiosk kited kites kitty kiwis klutz knack knave knead kneed kneel knees knell
knelt knife knits knobs knock knoll knots known knows koala koans kooks kooky krill krona krone
kudos kudzu
label labor laced laces lacks laden lades ladle lager laird lairs laity lakes lamas lambs lamed
lamer lames lamps lance lands lanes lanky lapel lapse larch lards large largo larks larva laser
lasso lasts latch later latex lathe laths latke latte lauds laugh lavas lawns laxer laxly layer
layup lazed lazes leach leads leafs leafy leaks leaky leans leant leaps leapt learn lease leash
least leave ledge leech leeks leers leery lefts lefty legal leggy legit lemma lemon lemur lends
leper letup levee level lever lexis libel licks lidos liege liens lifer lifts light liked liken
likes lilac lilts limbo limbs limed limes limit limns limos limps lined linen liner lines lingo
links lions lipid lisps lists liter lithe litre lived liven liver lives livid llama loads loafs
loams loamy loans loath lobby lobed lobes local locks locum locus lodes lodge loess lofts lofty
logic login logon logos loins lolls lolly loner longs looks looms loons loony loops loopy loose
loots loped lopes lords lores lorry loser loses lotto lotus loupe louse lousy louts loved lover
loves lowed lower lowly loyal luaus lubes lucid lucks lucky lucre luffs luges lulls lumen lumps
lumpy lunar lunch lunge lungs lupin lupus lurch lured lures lurid lurks lusty lutes lying lymph
lyres lyric
macaw maces macho macro madam madly mafia mages magic magma maids mails maims mains maize major
maker makes males malls malts malty mamas mamba mambo mamma maned manes manga mange mango mangy
mania manic manly manna manor manse manta maple march mares marks marry marsh marts maser masks
mason masts match mated mates matey maths matte mauls mauve maven maxed maxes maxim maybe mayor
mazes meads meals mealy means meant meats meaty mecca medal media medic meets melds melee melon
melts memes memos mends menus meows mercy meres merge merit merry mesas meson messy metal meted
meter metes metre metro mewed mewls mezzo micro midge midst miens miffs might miked mikes miles
milks milky mills mimed mimes mimic mince minds mined miner mines minim minis minks minor mints
minty minus mired mires mirth miser missy mists misty miter mites mitre mitts mixed mixer mixes
mixup moans moats mocha mocks modal model modem modes mogul moist molar molds moldy moles molls
molts mommy money monks month mooch moods moody mooed moons moors moose moots moped mopes mopey
moral moray morel mores morph mossy motel motes motet moths motif motor motto mould moult mound
mount mourn mouse mousy mouth moved mover moves movie mowed mower moxie mucks mucky mucus muddy
muffs mufti muggy mulch mules mulls mummy mumps munch muons mural murky mused muses mushy music
musks musky mussy musts musty muted mutes mutts myrrh myths
nabob nacho nacre nadir naiad nails naive naked named names nanny napes nappy nasal nasty natal
natty naval navel naves navvy nears neath necks needs needy neigh neons nerds nerdy nerve nervy
nests never newel newer newly newsy newts nexus nicer niche nicks niece nifty night nines ninja
ninny ninth nippy nitro nixed nixes noble nobly nodal nodes noise noisy nomad nonce nooks noons
noose norms north nosed noses nosey notch noted notes nouns novas novel nudes nudge nuked nukes
nulls numbs nurse nutty nylon nymph
oaken oakum oared oases oasis oaten oaths obese obeys oboes occur ocean ocher ochre octal octet
odder oddly odium odors odour offal offer often ogled ogles ogres oiled oiler oinks okapi okays
olden older oldie olive ombre omega omens omits onion onset oomph oozed oozes opals opens opera
opine opium opted optic orals orate orbit orcas order organ oriel osier other otter ought ounce
ousts outdo outed outer outgo ovals ovary ovate ovens overs overt ovine ovoid ovule owing owlet
owned owner oxbow oxide ozone
paced pacer paces packs pacts paddy padre paean pagan paged pager pages pails pains paint pairs
paled paler pales palls palms palmy palsy panda panel panes pangs panic pansy pants papal papas
papaw paper pared parer pares parka parks parry parse parts party pasha passe pasta paste pasty
patch pates paths patio patsy patty pause paved paver paves pawed pawls pawns payee payer peace
peach peaks peaky peals pearl pears peats peaty pecan pecks pedal peeks peels peeps peers peeve
pelts penal pence pends penne penny peons peony peppy perch peril perks perky perms pesky pesos
pesto pests petal peter petty phase phial phlox phone phony photo piano picks picky piece piers
piety piggy pigmy piker pikes pilaf piled piles pills pilot pinch pined pines piney pings pinks
pinky pinto pints pinup pious piped piper pipes pipit pique piste pitas pitch piths pithy piton
pitta pivot pixel pixie pizza place plaid plain plait plane plank plans plant plash plate plats
playa plays plaza plead pleas pleat plebs plied plier plies plink plods plonk plops plots plows
ploys pluck plugs plumb plume plump plums plunk plush poach pocks podgy poems poesy poets point
poise poked poker pokes pokey polar poled poles polio polka polls polos polyp ponds pongs pooch
pools popes poppy porch pored pores porky ports posed poser poses posit posse posts potty pouch
pound pours pouts pouty power poxes prams prank prate prawn prays preen preps press preys price
prick pricy pride pried pries prigs prima prime primo primp print prior prise prism privy prize
probe prods profs promo proms prone prong proof props prose prosy proud prove prowl prows proxy
prude prune psalm psych pucks pudgy puffs puffy pulls pulps pulpy pulse pumas pumps punch punks
punts pupae pupal pupil puppy puree purer purge purls purrs purse pushy putts putty pygmy pylon
pyres
quack quads quaff quail quake qualm quant quark quart quash quasi quays queen queer quell query
quest queue quick quids quiet quiff quill quilt quint quips quire quirk quite quits quoin quoit
quota quote quoth
rabbi rabid raced racer races racks radar radii radio radix radon rafts ragas raged rages raids
rails rains rainy raise rajah raked rakes rally ramen ramps ranch range rangy ranks rants rapid
rarer rasps raspy rated rater rates ratio ratty raved ravel raven raver raves rawer rayon razed
razes razor reach react reads ready realm reals reams reaps rearm rears rebar rebel rebid rebus
rebut recap recon recto recur recut redid redux reeds reedy reefs reeks reels refer refit regal
rehab reify reign reins relax relay relic relit remap remit remix renal rends renew rents repay
repel reply reran rerun reset resin rests retch retie retro retry reuse revel revue rheas rheum
rhino rhyme riced ricer rices ricks rider rides ridge riffs rifle rifts right rigid rigor riled
riles rills rimes rinds rings rinks rinse riots ripen riper risen riser rises risks risky rites
ritzy rival riven river rivet roach roads roams roans roars roast robed robes robin robot rocks
rocky rodeo roger rogue roils roles rolls roman romps rondo roofs rooks rooms roomy roost roots
roped ropes ropey roses rosin rotas rotor rouge rough round rouse roust route routs roved rover
roves rowan rowdy rowed rower royal rubes ruble rucks ruddy ruder ruffs rugby ruing ruins ruled
ruler rules rumba rummy rumor rumps runes rungs runic runny runts runty rupee rural ruses rusks
rusts rusty rutty
saber sable sabre sacks sadly safer safes sagas sages saggy sails saint sakes salad sales sally
salon salsa salts salty salve salvo samba sands sandy saner sappy saris sassy satay sated sates
satin satyr sauce saucy sauna saute saved saver saves savor savoy savvy sawed saxes scabs scads
scald scale scalp scaly scamp scams scans scant scape scare scarf scarp scars scary scene scent
schwa scion scoff scold scone scoop scoot scope score scorn scour scout scowl scows scram scrap
scree screw scrim scrip scrub scrum scuba scuds scuff scull scums seals seams seamy sears seats
sebum sects sedan sedge sedum seeds seedy seeks seems seeps seers segue seine seize sells semis
sends sense sepal sepia serfs serge serif serum serve servo setts setup seven sever sewed sewer
sexes shack shade shady shaft shahs shake shaky shale shall shalt shame shams shank shape shard
share shark sharp shave shawl sheaf shear sheds sheen sheep sheer sheet sheik shelf shell shied
shier shies shift shill shims shine shins shiny ships shire shirk shirt shivs shoal shock shoes
shone shook shoos shoot shops shore shorn short shots shout shove shown shows showy shred shrew
shrub shrug shuck shuns shunt shush shuts shyer shyly sibyl sided sides sidle siege sieve sifts
sighs sight sigil sigma signs silks silky sills silly silos silts silty since sines sinew singe
sings sinks sinus sired siren sires sisal sitar sited sites sixes sixth sixty sized sizes skate
skeet skein skews skids skied skier skies skiff skill skimp skims skink skins skips skirl skirt
skits skive skuas skulk skull skunk slabs slack slags slain slake slams slang slant slaps slash
slate slats slave slaws slays sleds sleek sleep sleet slept slews slice slick slide slime slims
slimy sling slink slips slits slobs sloes slogs sloop slope slops slosh sloth slots slows slugs
slump slums slung slunk slurp slurs slush slyer slyly smack small smarm smart smash smear smell
smelt smile smirk smite smith smock smogs smoke smoky smote snack snafu snags snail snake snaky
snaps snare snarf snark snarl sneak sneer snick snide sniff snipe snips snits snobs snood snook
snoop snoot snore snort snots snout snows snowy snubs snuck snuff snugs soaks soaps soapy soars
sober socks sodas sofas softy soggy soils solar soled soles solid solos solve sonar songs sonic
sooth sooty soppy sorer sores sorry sorts sough souks souls sound soups soupy sours souse south
sowed sower space spacy spade spake spams spank spans spare spark spars spasm spate spats spawn
spays speak spear speck specs speed spell spelt spend spent spews spice spicy spied spiel spies
spiff spike spiky spill spilt spine spins spiny spire spite spits splat splay split spoil spoke
spoof spook spool spoon spoor spore sport spots spout sprat spray spree sprig spuds spume spunk
spurn spurs spurt squab squad squat squib squid stabs stack staff stage stags stagy staid stain
stair stake stale stalk stall stamp stand stank staph stare stark stars start stash state stats
stave stays stead steak steal steam steed steel steep steer stein stele stems stent steps stern
stews stick sties stiff stile still stilt sting stink stint stirs stoat stock stoic stoke stole
stoma stomp stone stony stood stool stoop stops store stork storm story stoup stout stove stows
strap straw stray strep strew strip strop strum strut stubs stuck studs study stuff stump stung
stunk stuns stunt stupa styes style styli suave sucks sudsy suede sugar suing suite suits sulks
sulky sully sumac sumos sumps sunny sunup super surer surfs surge surly sushi sutra swabs swags
swain swale swami swamp swank swans swaps sward swarm swash swath swats sways swear sweat swede
sweep sweet swell swept swift swigs swill swims swine swing swipe swirl swish swoon swoop sword
swore sworn swots swung sylph synch syncs synod synth syrup
tabby table taboo tabor tacit tacks tacky tacos taffy taiga tails taint taken taker takes tales
talks talky tally talon talus tamed tamer tames tamps tango tangs tangy tanks tansy tapas taped
taper tapes tapir tardy tared tares tarns tarot tarps tarry tarts tasks taste tasty tater tatty
taunt taupe tawny taxed taxes taxis taxon teach teaks teals teams tears teary tease teats techs
techy teddy teems teens teeny teeth telex tells telly tempo temps tempt tench tends tenet tenon
tenor tense tenth tents tepee tepid terms terns terra terry terse tests testy tetra texts thane
thank thaws theft their theme there therm these theta thick thief thigh thine thing think thins
third thong thorn those three threw throb throe throw thrum thuds thugs thumb thump thyme tiara
tibia ticks tidal tided tides tiers tiffs tiger tight tilde tiled tiler tiles tills tilth tilts
timed timer times timid tined tines tinge tings tinny tints tipsy tired tires titan tithe title
tizzy toads toady toast today toddy toffs togas toils token tolls tombs tomes tonal toned toner
tones tongs tonic tonne tools tooth toots topaz topic toque torch torso torte torts torus total
toted totem totes touch tough tours touts towed towel tower towns toxic toxin toyed trace track
tract trade trail train trait tramp trams traps trash trawl trays tread treat treed trees treks
trend tress triad trial tribe trice trick tried trier tries trike trill trims trios tripe trips
trite troll tromp troop trope troth trots trout trove truce truck trued truer trues trugs truly
trump trunk truss trust truth tryst tsars tubal tubas tubby tubed tuber tubes tucks tufts tufty
tulip tulle tummy tumor tunas tuned tuner tunes tunic tuple turbo turfs turfy turns tusks tutor
tutti tutus tuxes twain twang tweak tweed tween tweet twerp twice twigs twill twine twins twirl
twist twits twixt tying tykes typed types typos tyres tyros tzars
udder ulcer ulnar ulnas ultra umami umber umbra unarm unary unbar unbox uncap uncle uncut under
undid undue unfed unfit unify union unite units unity unlit unman unmet unpin unsay unset untie
until unwed unzip upend upped upper upset urban urged urges urine usage users usher using usual
usurp usury uteri utile utter uvula
vague vales valet valid valor value valve vamps vaned vanes vaped vapes vapid vapor vases vasts
vault vaunt veers vegan veils veins veiny veldt venal vends venom vents venue verbs verge verse
verso verve vests vetch vexed vexes vials vibes vicar vices video views vigil vigor viler villa
vines vinyl viola viols viper viral vireo virus visas vises visit visor vista vital vivid vixen
vizor vocab vocal vodka vogue voice voids voila voile voles volts vomit voted voter votes vouch
vowed vowel vroom vying
wacko wacky waded wader wades wadis wafer wafts waged wager wages wagon waifs wails waist waits
waive waked waken wakes wales walks walls waltz wands waned wanes wanly wants wards wares warms
warns warps warts warty washy wasps waste watch water watts waved waver waves waxed waxen waxes
weals weans wears weary weave wedge weeds weedy weeks weeny weeps weepy wefts weigh weird weirs
welch welds wells welly welts wends whack whale whams wharf wheal wheat wheel whelk whelp where
whets which whiff while whims whine whiny whips whirl whirr whirs whisk whist white whits whizz
whole whoop whorl whose wicks widen wider widow width wield wight wilds wiles wills wilts wimps
wimpy wince winch winds windy wined wines wings winks wiped wiper wipes wired wires wised wiser
wises wisps wispy witch witty wives wizen woken wolds wolfs woman wombs women wonks wonky woods
woody wooed wooer woofs wools wooly woozy words wordy works world worms wormy worry worse worst
worth would wound woven wowed wrack wraps wrath wreak wreck wrens wrest wring wrist write writs
wrong wrote wroth wrung wryer wryly wurst
xenon xerox xylem
yacht yahoo yanks yappy yards yarns yawed yawls yawns yearn years yeast yells yelps yetis yield
yikes yodel yogic yogis yoked yokel yokes yolks young yours youth yowls yucca yucky yummy yurts
zappy zeals zebra zebus zeros zests zesty zetas zilch zincs zings zingy zippy zonal zoned zones
zooms
