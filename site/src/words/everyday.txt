ACE ACT ADD AGE AGO AID AIM AIR ALE ALL AND ANT ANY APE APT ARC ARE ARK ARM ART ASH ASK ATE AWE AXE
BAD BAG BAN BAR BAT BAY BED BEE BEG BET BIB BID BIG BIN BIT BOA BOG BOW BOX BOY BUD BUG BUN BUS BUT
BUY CAB CAN CAP CAR CAT COB COD COG COT COW COY CRY CUB CUE CUP CUT DAB DAD DAM DAY DEN DEW DID DIE
DIG DIM DIP DOE DOG DOT DRY DUE DUG DUO DYE EAR EAT EEL EGG EGO ELF ELK ELM EMU END ERA EVE EYE FAN
FAR FAT FED FEE FEW FIB FIG FIN FIR FIT FIX FLU FLY FOE FOG FOR FOX FRY FUN FUR GAG GAP GAS GEL GEM
GET GIG GOD GOT GUM GUT GUY GYM HAD HAM HAS HAT HAY HEM HEN HER HID HIM HIP HIS HIT HOE HOG HOP HOT
HOW HUB HUE HUG HUM HUT ICE ICY ILL IMP INK INN IVY JAB JAM JAR JAW JET JIG JOB JOG JOT JOY JUG KEG
KEY KID KIT LAB LAD LAG LAP LAW LAY LED LEG LET LID LIE LIP LIT LOG LOT LOW MAD MAN MAP MAT MAY MEN
MET MIX MOB MOP MUD MUG NAG NAP NET NEW NIB NIP NOD NOR NOT NOW NUN NUT OAK OAR OAT ODD OFF OIL OLD
ONE OPT ORB ORE OUR OUT OWE OWL OWN PAD PAL PAN PAT PAW PAY PEA PEG PEN PET PEW PIE PIG PIN PIT PLY
POD POP POT PRY PUB PUN PUP PUT RAG RAM RAN RAP RAT RAW RAY RED RIB RID RIG RIM RIP ROB ROD ROT ROW
RUB RUG RUM RUN RUT RYE SAD SAG SAP SAT SAW SAY SEA SEE SET SEW SHE SHY SIN SIP SIR SIT SIX SKI SKY
SLY SOB SON SOW SOY SPA SPY STY SUE SUM SUN TAB TAG TAN TAP TAR TAX TEA TEE TEN THE TIE TIN TIP TOE
TON TOO TOP TOW TOY TRY TUB TUG TWO URN USE VAN VAT VET VOW WAG WAR WAS WAX WAY WEB WED WET WHO WHY
WIG WIN WIT WOK WON WRY YAK YAM YES YET YOU ZAP ZIP ZOO

ABLE ACHE ACID ACRE AFAR AJAR ALSO AMID ARCH AREA ARMY ATOM AUNT AURA AVID AWAY AXIS AXLE BABE BABY
BACK BAIL BAIT BAKE BALD BALE BALL BAND BANG BANK BARD BARE BARK BARN BASE BASH BATH BEAD BEAK BEAM
BEAN BEAR BEAT BEEF BEEN BEEP BEER BEET BELL BELT BEND BENT BEST BIAS BIKE BILL BIND BIRD BITE BLEW
BLOB BLOT BLOW BLUE BLUR BOAR BOAT BODY BOIL BOLD BOLT BOND BONE BOOK BOOM BOOT BORE BORN BOSS BOTH
BOUT BOWL BRAG BRAT BRED BREW BRIM BROW BUCK BULB BULK BULL BUMP BUNK BURN BURY BUSH BUSY CAFE CAGE
CAKE CALF CALL CALM CAME CAMP CANE CAPE CARD CARE CARP CART CASE CASH CASK CAST CAVE CELL CENT CHAP
CHAT CHEF CHEW CHIN CHIP CHOP CHUM CITE CITY CLAD CLAM CLAN CLAP CLAW CLAY CLIP CLOG CLOT CLUB CLUE
COAL COAT COAX CODE COIL COIN COLA COLD COLT COMB COME CONE COOK COOL COOP COPE COPY CORD CORE CORK
CORN COST COVE COZY CRAB CRAM CREW CRIB CROP CROW CUBE CUFF CULT CURB CURD CURE CURL DAME DAMP DARE
DARK DART DASH DATA DATE DAWN DAZE DEAF DEAL DEAN DEAR DEBT DECK DEED DEEM DEEP DEER DEFT DEFY DENT
DENY DESK DIAL DICE DIET DIME DINE DIRE DIRT DISC DISH DISK DIVE DOCK DOLL DOME DONE DOOM DOOR DOSE
DOTE DOVE DOWN DOZE DRAB DRAG DRAW DREW DRIP DROP DRUM DUAL DUCK DUCT DUEL DUET DUKE DULL DUMP DUNE
DUNK DUSK DUST DUTY EACH EARL EARN EASE EAST EASY ECHO EDGE EDIT ELSE EMIT ENVY EPIC EVEN EVER EVIL
EXAM EXIT FACE FACT FADE FAIL FAIR FAKE FALL FAME FANG FARE FARM FAST FATE FAWN FEAR FEAT FEED FEEL
FEET FELT FERN FEUD FILE FILL FILM FIND FINE FIRE FIRM FISH FIST FIVE FIZZ FLAG FLAP FLAT FLAW FLEA
FLED FLEE FLEW FLEX FLIP FLIT FLOP FLOW FOAL FOAM FOIL FOLD FOLK FOND FONT FOOD FOOL FOOT FORD FORK
FORM FORT FOUL FOUR FOWL FREE FRET FROG FROM FUEL FULL FUME FUND FURY FUSE FUSS GAIN GAIT GALA GALE
GAME GANG GAPE GASP GATE GAVE GAZE GEAR GERM GIFT GILL GIRL GIVE GLAD GLEE GLEN GLOW GLUE GLUM GNAT
GNAW GOAL GOAT GOLD GOLF GONE GONG GOOD GOWN GRAB GRAM GRAY GREW GREY GRID GRIM GRIN GRIP GRIT GROW
GRUB GULF GULL GULP GUSH GUST HACK HAIL HAIR HALF HALL HALO HALT HAND HANG HARD HARE HARM HARP HATE
HAUL HAVE HAWK HAZE HAZY HEAD HEAL HEAP HEAR HEAT HEED HEEL HEIR HELD HELM HELP HERB HERD HERE HERO
HIDE HIGH HIKE HILL HILT HINT HIRE HISS HIVE HOAX HOLD HOLE HOLY HOME HONE HONK HOOD HOOF HOOK HOOP
HOOT HOPE HORN HOSE HOST HOUR HOWL HUGE HULL HUNG HUNT HURL HURT HUSH HUSK HYMN ICON IDEA IDLE IDOL
INCH INTO IRIS IRON ISLE ITCH ITEM JACK JADE JAIL JAZZ JEEP JEER JEST JOIN JOKE JOLT JUMP JUNK JURY
JUST KEEL KEEN KEEP KELP KEPT KICK KILN KILT KIND KING KISS KITE KIWI KNEE KNEW KNIT KNOB KNOT KNOW
LACE LACK LADY LAID LAIR LAKE LAMB LAMP LAND LANE LARD LARK LASH LAST LATE LAVA LAWN LAZY LEAD LEAF
LEAK LEAN LEAP LEEK LEFT LEND LENS LENT LESS LIAR LICK LIFE LIFT LIKE LILY LIMB LIME LIMP LINE LINK
LION LIST LIVE LOAD LOAF LOAN LOBE LOCK LOFT LOGO LONE LONG LOOK LOOM LOOP LOOT LORD LOSE LOSS LOST
LOUD LOVE LUCK LULL LUMP LUNG LURE LURK LUSH LUTE MADE MAID MAIL MAIN MAKE MALE MALL MALT MANE MANY
MARE MARK MART MASH MASK MASS MAST MATE MAZE MEAL MEAN MEAT MEEK MEET MELT MEMO MEND MENU MERE MESH
MESS MICE MILD MILE MILK MILL MIME MIND MINE MINK MINT MISS MIST MITE MITT MOAN MOAT MOCK MODE MOLE
MONK MOOD MOON MOOR MOPE MORE MOSS MOST MOTH MOVE MUCH MULE MUSE MUST MUTE MYTH NAIL NAME NAVY NEAR
NEAT NECK NEED NEON NEST NEWS NEWT NEXT NICE NINE NODE NONE NOOK NOON NORM NOSE NOSY NOTE NOUN NUMB
OATH OBEY OBOE OGRE OILY OMEN OMIT ONCE ONLY ONTO OOZE OPAL OPEN ORAL OVAL OVEN OVER PACE PACK PACT
PAGE PAID PAIL PAIN PAIR PALE PALM PANE PANG PANT PARK PART PASS PAST PATH PAVE PAWN PEAK PEAL PEAR
PEAT PECK PEEK PEEL PEEP PEER PELT PERK PEST PICK PIER PIKE PILE PILL PINE PINK PINT PIPE PITY PLAN
PLAY PLEA PLOD PLOT PLOY PLUG PLUM PLUS POEM POET POKE POLE POLL POND PONY POOL POOR POPE PORE PORK
PORT POSE POSH POST POUR POUT PRAM PRAY PREY PRIM PROD PROP PUCK PUFF PULL PULP PUMA PUMP PUNT PURE
PURR PUSH QUIT QUIZ RACE RACK RAFT RAGE RAID RAIL RAIN RAKE RAMP RANG RANK RANT RARE RASH RATE RAVE
READ REAL REAP REAR REED REEF REEL REIN RELY RENT REST RICE RICH RIDE RIFT RIND RING RINK RIOT RIPE
RISE RISK RITE ROAD ROAM ROAR ROBE ROCK RODE ROLE ROLL ROMP ROOF ROOK ROOM ROOT ROPE ROSE ROSY RUBY
RUDE RUIN RULE RUNG RUNT RUSH RUST SACK SAFE SAGA SAGE SAID SAIL SAKE SALE SALT SAME SAND SANE SANG
SANK SASH SAVE SCAN SCAR SEAL SEAM SEAR SEAT SEED SEEK SEEM SEEN SEEP SELF SELL SEND SENT SEWN SHAM
SHED SHIN SHIP SHOE SHOP SHOT SHOW SHUN SHUT SICK SIDE SIFT SIGH SIGN SILK SILL SILO SILT SING SINK
SITE SIZE SKID SKIM SKIN SKIP SLAB SLAM SLAP SLAT SLED SLID SLIM SLIP SLIT SLOT SLOW SLUG SLUM SMOG
SMUG SNAG SNAP SNIP SNOW SNUB SNUG SOAK SOAP SOAR SOCK SODA SOFA SOFT SOIL SOLD SOLE SOLO SOME SONG
SOON SOOT SORE SORT SOUL SOUP SOUR SOWN SPAN SPAR SPED SPIN SPIT SPOT SPUN SPUR STAB STAG STAR STAY
STEM STEP STEW STIR STOP STUB STUD STUN SUCH SUIT SULK SUNG SUNK SURE SURF SWAM SWAN SWAP SWAT SWAY
SWIM TACK TACO TACT TAIL TAKE TALE TALK TALL TAME TANK TAPE TART TASK TAUT TAXI TEAL TEAM TEAR TEEN
TELL TEND TENT TERM TEST TEXT THAN THAT THAW THEM THEN THEY THIN THIS THUD TICK TIDE TIDY TIER TILE
TILL TILT TIME TINT TINY TIRE TOAD TOGA TOIL TOLD TOLL TOMB TONE TOOK TOOL TOOT TORE TORN TOSS TOTE
TOUR TOWN TRAM TRAP TRAY TREE TREK TRIM TRIO TRIP TROT TRUE TUBA TUBE TUCK TUFT TUNA TUNE TURF TURN
TUSK TWIG TWIN TYPE UGLY UNDO UNIT UPON URGE USER VAIN VALE VANE VARY VASE VAST VEER VEIL VEIN VENT
VERB VERY VEST VETO VIAL VICE VIEW VILE VINE VISA VOID VOLE VOLT VOTE WADE WAFT WAGE WAIL WAIT WAKE
WALK WALL WAND WANE WANT WARD WARM WARN WARP WART WARY WASH WASP WATT WAVE WAVY WAXY WEAK WEAR WEED
WEEK WEEP WELD WELL WENT WEPT WERE WEST WHAT WHEN WHIM WHIP WICK WIDE WIFE WILD WILL WILT WILY WIND
WINE WING WINK WIPE WIRE WIRY WISE WISH WISP WITH WOKE WOLF WOOD WOOL WORD WORE WORK WORM WORN WOVE
WRAP WREN YANK YARD YARN YAWN YEAR YELL YELP YETI YOGA YOKE YOLK YOUR ZEAL ZERO ZEST ZINC ZONE ZOOM

ABIDE ABODE ABOUT ABOVE ACORN ACTOR ACUTE ADAPT ADEPT ADMIT ADOPT ADORE ADORN ADULT AFTER AGAIN
AGENT AGILE AGLOW AGONY AGREE AHEAD AISLE ALARM ALBUM ALERT ALGAE ALIEN ALIGN ALIKE ALIVE ALLEY
ALLOW ALLOY ALOFT ALONE ALONG ALOUD ALTAR ALTER AMAZE AMBER AMBLE AMEND AMONG AMPLE AMUSE ANGEL
ANGER ANGLE ANGRY ANKLE ANNOY ANVIL APART APPLE APPLY APRON ARENA ARGUE ARISE AROMA AROSE ARRAY
ARROW ASIDE ASSET ATLAS ATONE ATTIC AUDIO AUDIT AVERT AVOID AWAIT AWAKE AWARD AWARE AWFUL AWOKE
BACON BADGE BADLY BAGEL BAGGY BAKER BANJO BARGE BARON BASIC BASIL BASIN BASIS BASTE BATCH BATHE
BATON BEACH BEARD BEAST BEECH BEGAN BEGIN BEGUN BEING BELLY BELOW BENCH BERRY BERTH BINGO BIRCH
BIRTH BISON BLACK BLADE BLAME BLAND BLANK BLARE BLAST BLAZE BLEAK BLEAT BLEED BLEND BLESS BLIND
BLINK BLISS BLOCK BLOND BLOOD BLOOM BLOWN BLUFF BLUNT BLURT BLUSH BOARD BOAST BONUS BOOST BOOTH
BOSSY BOUND BOXER BRACE BRAID BRAIN BRAKE BRAND BRASH BRASS BRAVE BRAWL BREAD BREAK BREED BRIBE
BRICK BRIDE BRIEF BRINE BRING BRINK BRISK BROAD BROIL BROKE BROOD BROOK BROOM BROTH BROWN BRUNT
BRUSH BRUTE BUDDY BUDGE BUGGY BUGLE BUILD BUILT BULGE BULKY BULLY BUMPY BUNCH BUNNY BURNT BURST
BUSHY BUYER CABIN CABLE CADET CAMEL CANAL CANDY CANOE CAPER CARGO CAROL CARRY CARVE CATCH CATER
CAUSE CEASE CEDAR CELLO CHAIN CHAIR CHALK CHAMP CHANT CHAOS CHARM CHART CHASE CHASM CHEAP CHEAT
CHECK CHEEK CHEER CHESS CHEST CHEWY CHICK CHIDE CHIEF CHILD CHILI CHILL CHIME CHIMP CHINA CHIRP
CHOIR CHOKE CHOMP CHORD CHORE CHOSE CHUNK CHURN CHUTE CIDER CIVIC CIVIL CLAIM CLAMP CLANG CLANK
CLASH CLASP CLASS CLEAN CLEAR CLEAT CLERK CLICK CLIFF CLIMB CLING CLINK CLOAK CLOCK CLONE CLOSE
CLOTH CLOUD CLOUT CLOVE CLOWN CLUCK CLUMP CLUNG COACH COAST COBRA COCOA COMET COMIC COMMA CORAL
COUCH COUGH COULD COUNT COURT COVER COVET COWER CRACK CRAFT CRAMP CRANE CRANK CRASH CRATE CRAVE
CRAWL CRAZE CRAZY CREAK CREAM CREED CREEK CREEP CREPE CREPT CRESS CREST CRIED CRIME CRISP CROAK
CROOK CROSS CROWD CROWN CRUDE CRUEL CRUMB CRUSH CRUST CURLY CURRY CURSE CURVE CYCLE DAILY DAIRY
DAISY DANCE DANDY DEALT DEBIT DEBUT DECAY DECOY DELAY DELTA DELVE DENIM DENSE DEPOT DEPTH DIARY
DIGIT DINER DINGO DIRTY DISCO DITCH DIVER DIZZY DODGE DOING DOLLY DONOR DOUBT DOUGH DOZEN DRAFT
DRAIN DRAKE DRAMA DRANK DRAPE DRAWL DRAWN DREAD DREAM DRESS DRIED DRIFT DRILL DRINK DRIVE DRONE
DROOL DROOP DROVE DROWN DRYER DUMMY DUNCE DUSTY DUVET DWARF DWELL EAGER EAGLE EARLY EARTH EASEL
EATEN EATER EBONY EERIE EIGHT EJECT ELBOW ELDER ELECT ELITE ELOPE ELUDE EMAIL EMBER EMPTY ENACT
ENEMY ENJOY ENTER ENTRY ENVOY EQUAL EQUIP ERASE ERODE ERROR ERUPT ESSAY EVADE EVENT EVERY EVICT
EVOKE EXACT EXCEL EXERT EXILE EXIST EXPEL EXTRA FABLE FACET FAINT FAIRY FAITH FALSE FANCY FARCE
FATAL FAULT FEAST FENCE FERRY FETCH FEVER FEWER FIELD FIEND FIERY FIFTH FIFTY FIGHT FILLY FINAL
FINCH FIRST FISHY FIZZY FLAIL FLAIR FLAKE FLAKY FLAME FLANK FLARE FLASH FLASK FLECK FLEET FLESH
FLICK FLING FLINT FLIRT FLOAT FLOCK FLOOD FLOOR FLORA FLOSS FLOUR FLOWN FLUFF FLUID FLUKE FLUNG
FLUSH FLUTE FOAMY FOCAL FOCUS FOGGY FOLLY FORCE FORGE FORTH FORTY FORUM FOUND FOYER FRAIL FRAME
FRANK FRAUD FREAK FRESH FRIAR FRIED FRILL FRISK FROCK FROND FRONT FROST FROTH FROWN FROZE FRUIT
FUDGE FULLY FUNGI FUNKY FUNNY FURRY FUSSY FUZZY GAUGE GAUNT GAUZE GAVEL GECKO GEESE GENIE GENRE
GHOST GIANT GIDDY GIRTH GIVEN GIVER GLADE GLAND GLARE GLASS GLAZE GLEAM GLEAN GLIDE GLINT GLOAT
GLOBE GLOOM GLORY GLOSS GLOVE GNOME GOING GOOSE GORGE GOURD GRACE GRADE GRAFT GRAIN GRAND GRANT
GRAPE GRAPH GRASP GRASS GRATE GRAVE GRAVY GRAZE GREAT GREED GREEN GREET GRIEF GRILL GRIME GRIMY
GRIND GRIPE GROAN GROOM GROSS GROUP GROVE GROWL GROWN GRUEL GRUFF GRUNT GUARD GUESS GUEST GUIDE
GUILD GUILT GULLY GUSTO GUSTY HABIT HAIRY HALVE HANDY HAPPY HARDY HARSH HASTE HASTY HATCH HAUNT
HAVEN HAZEL HEARD HEART HEATH HEAVE HEAVY HEDGE HEFTY HELLO HENCE HERON HIKER HILLY HINGE HIPPO
HITCH HOARD HOBBY HOIST HOLLY HONEY HORDE HORSE HOTEL HOUND HOUSE HOVEL HOVER HUMAN HUMID HUNCH
HURRY HUSKY HUTCH HYENA ICING IDEAL IDIOM IGLOO IMAGE IMPLY INDEX INEPT INFER INLET INNER INPUT
IRATE IRONY ISSUE ITCHY IVORY JAUNT JEANS JELLY JETTY JEWEL JOINT JOKER JOLLY JOUST JUDGE JUICE
JUICY JUMBO JUMPY KAYAK KITTY KNACK KNAVE KNEAD KNEEL KNELT KNIFE KNOCK KNOLL KNOWN KOALA LABEL
LADEN LADLE LANCE LANKY LAPEL LAPSE LARGE LARVA LASER LASSO LATCH LATER LATHE LAUGH LAYER LEAFY
LEAKY LEAPT LEARN LEASE LEASH LEAST LEAVE LEDGE LEECH LEGAL LEMON LEMUR LEVEL LEVER LIGHT LILAC
LIMIT LINEN LINER LIVER LLAMA LOBBY LOCAL LODGE LOFTY LOGIC LOOSE LORRY LOSER LOTUS LOUSY LOVER
LOWER LOWLY LOYAL LUCID LUCKY LUMPY LUNAR LUNCH LUNGE LURCH LYRIC MADAM MAGIC MAIZE MAJOR MAKER
MANGO MANOR MAPLE MARCH MARRY MARSH MASON MATCH MAYBE MAYOR MEANT MEATY MEDAL MEDIA MEDIC MELON
MERCY MERGE MERIT MERRY MESSY METAL METER MIDST MIGHT MILKY MIMIC MINCE MINER MINOR MINTY MINUS
MIRTH MISER MISTY MIXER MODEL MOIST MOLAR MONEY MONTH MOODY MOOSE MORAL MOSSY MOTEL MOTOR MOTTO
MOUND MOUNT MOURN MOUSE MOUTH MOVER MOVIE MOWER MUDDY MUGGY MULCH MUMMY MUNCH MURAL MURKY MUSHY
MUSIC MUSTY NAIVE NANNY NASAL NASTY NAVAL NAVEL NEEDY NERVE NEVER NEWER NEWLY NICER NICHE NIECE
NIGHT NINTH NOBLE NOISE NOISY NOMAD NORTH NOTCH NOVEL NUDGE NURSE NUTTY NYLON OASIS OCCUR OCEAN
OFFER OFTEN OLDER OLIVE ONION ONSET OPERA OPTIC ORBIT ORDER ORGAN OTHER OTTER OUGHT OUNCE OUTER
OWNER OZONE PAINT PANEL PANIC PANSY PAPER PARKA PARTY PASTA PASTE PATCH PATIO PAUSE PEACE PEACH
PEARL PECAN PEDAL PENNY PERCH PERIL PERKY PETAL PETTY PHASE PHONE PHOTO PIANO PICKY PIECE PIETY
PILOT PINCH PIPER PITCH PIVOT PIXEL PIXIE PIZZA PLACE PLAID PLAIN PLAIT PLANE PLANK PLANT PLATE
PLAZA PLEAD PLEAT PLUCK PLUMB PLUME PLUMP PLUSH POACH POINT POISE POKER POLAR POLKA POPPY PORCH
POUCH POUND POWER PRANK PRAWN PREEN PRESS PRICE PRIDE PRIME PRINT PRIOR PRISM PRIZE PROBE PRONE
PRONG PROOF PROSE PROUD PROVE PROWL PRUNE PUFFY PULSE PUNCH PUPIL PUPPY PURGE PURSE PUSHY PUTTY
QUACK QUAIL QUAKE QUART QUEEN QUELL QUERY QUEST QUEUE QUICK QUIET QUILL QUILT QUIRK QUITE QUOTA
QUOTE RACER RADAR RADIO RAINY RAISE RALLY RANCH RANGE RAPID RATIO RAVEN RAZOR REACH REACT READY
REALM REBEL RECAP REFER REGAL REIGN RELAX RELAY RELIC RENEW REPAY REPEL REPLY RESET RESIN REVEL
RHINO RHYME RIDER RIDGE RIGHT RIGID RINSE RIPEN RISEN RISKY RIVAL RIVER RIVET ROAST ROBIN ROBOT
ROCKY RODEO ROGUE ROOMY ROOST ROTOR ROUGE ROUGH ROUND ROUSE ROUTE ROVER ROWDY ROYAL RUDDY RUGBY
RULER RUNNY RURAL RUSTY SADLY SAFER SAINT SALAD SALON SALSA SALTY SALVE SANDY SATIN SAUCE SAUNA
SAVER SCALD SCALE SCALP SCALY SCAMP SCANT SCARE SCARF SCARY SCENE SCENT SCOFF SCOLD SCONE SCOOP
SCOOT SCOPE SCORE SCORN SCOUR SCOUT SCOWL SCRAP SCREW SCRUB SEDAN SEIZE SENSE SERUM SERVE SEVEN
SEVER SEWER SHACK SHADE SHADY SHAFT SHAKE SHAKY SHALE SHALL SHAME SHAPE SHARD SHARE SHARK SHARP
SHAVE SHAWL SHEAF SHEAR SHEEN SHEEP SHEER SHEET SHELF SHELL SHIFT SHINE SHINY SHIRE SHIRK SHIRT
SHOAL SHOCK SHONE SHOOK SHOOT SHORE SHORN SHORT SHOUT SHOVE SHOWN SHOWY SHRED SHREW SHRUB SHRUG
SHUNT SIEGE SIEVE SIGHT SILKY SILLY SINCE SINGE SIREN SIXTH SIXTY SKATE SKIER SKILL SKIRT SKULK
SKULL SKUNK SLACK SLAIN SLANG SLANT SLASH SLATE SLEEK SLEEP SLEET SLEPT SLICE SLICK SLIDE SLIME
SLIMY SLING SLINK SLOPE SLOSH SLOTH SLUMP SLUNG SLURP SLUSH SMACK SMALL SMART SMASH SMEAR SMELL
SMELT SMILE SMIRK SMITH SMOCK SMOKE SMOKY SNACK SNAIL SNAKE SNARE SNARL SNEAK SNEER SNIFF SNIPE
SNOOP SNORE SNORT SNOUT SNOWY SOAPY SOBER SOGGY SOLAR SOLID SOLVE SONAR SONIC SORRY SOUND SOUTH
SPACE SPADE SPARE SPARK SPAWN SPEAK SPEAR SPECK SPEED SPELL SPEND SPENT SPICE SPICY SPIKE SPIKY
SPILL SPINE SPINY SPIRE SPITE SPLAT SPLIT SPOIL SPOKE SPOOF SPOOK SPOOL SPOON SPORE SPORT SPOUT
SPRAY SPREE SPRIG SPURN SPURT SQUAD SQUAT SQUID STACK STAFF STAGE STAIN STAIR STAKE STALE STALK
STALL STAMP STAND STANK STARE STARK START STASH STATE STAVE STEAK STEAL STEAM STEED STEEL STEEP
STEER STERN STICK STIFF STILL STILT STING STINK STINT STOCK STOKE STOLE STOMP STONE STONY STOOD
STOOL STOOP STORE STORK STORM STORY STOUT STOVE STRAP STRAW STRAY STRIP STRUM STRUT STUCK STUDY
STUFF STUMP STUNG STUNT STYLE SUEDE SUGAR SUITE SULKY SUNNY SUPER SURGE SURLY SWAMP SWARM SWEAR
SWEAT SWEEP SWEET SWELL SWEPT SWIFT SWINE SWING SWIPE SWIRL SWISH SWOON SWOOP SWORD SWORE SWORN
SWUNG SYRUP TABBY TABLE TACKY TAINT TAKEN TALLY TALON TANGO TANGY TAPER TARDY TASTE TASTY TAUNT
TAWNY TEACH TEASE TEDDY TEETH TEMPO TEMPT TENOR TENSE TENTH TEPID TERSE THANK THEFT THEIR THEME
THERE THESE THICK THIEF THIGH THING THINK THIRD THORN THOSE THREE THREW THROB THROW THUMB THUMP
THYME TIARA TIDAL TIGER TIGHT TIMER TIMID TINGE TITLE TOAST TODAY TOKEN TONIC TOOTH TOPAZ TOPIC
TORCH TORSO TOTAL TOTEM TOUCH TOUGH TOWEL TOWER TOXIC TRACE TRACK TRACT TRADE TRAIL TRAIN TRAIT
TRAMP TRASH TRAWL TREAD TREAT TREND TRIAL TRIBE TRICK TRIED TRILL TRIPE TRITE TROLL TROOP TROUT
TROVE TRUCE TRUCK TRULY TRUNK TRUST TRUTH TULIP TUMMY TUNER TUNIC TUTOR TWANG TWEAK TWEED TWEET
TWICE TWINE TWIRL TWIST UDDER UNCLE UNDER UNFIT UNION UNITE UNITY UNTIE UNTIL UPPER UPSET URBAN
USAGE USHER USUAL UTTER VAGUE VALET VALID VALUE VALVE VAULT VENOM VENUE VERGE VERSE VIDEO VIGIL
VILLA VINYL VIOLA VIPER VIRAL VIRUS VISIT VISOR VISTA VITAL VIVID VOCAL VOGUE VOICE VOTER VOUCH
VOWEL WACKY WAFER WAGER WAGON WAIST WAIVE WAKEN WALTZ WASTE WATCH WATER WAVER WEARY WEAVE WEDGE
WEEDY WEIGH WEIRD WHACK WHALE WHARF WHEAT WHEEL WHERE WHICH WHIFF WHILE WHINE WHIRL WHISK WHITE
WHOLE WHOSE WIDEN WIDER WIDOW WIDTH WIELD WINCE WINCH WINDY WIPER WISER WISPY WITCH WITTY WOKEN
WOMAN WOMEN WOODY WORDY WORLD WORRY WORSE WORST WORTH WOULD WOUND WOVEN WRATH WRECK WRING WRIST
WRITE WRONG WROTE WRUNG YACHT YEARN YEAST YIELD YODEL YOUNG YOUTH YUMMY ZEBRA ZESTY
