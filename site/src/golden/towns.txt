hamlet-1 Vowel End: LAD>SAD PAL>ALL SIN>PIN
hamlet-2 Serif Green: MIX>FIX RUB>RUM FAT>BAT
hamlet-3 Comma Nook: SPA>PAW PUN>SUN WET>PET
hamlet-4 Rhyme End: BED>BAD ARE>ORE JOT>JET
hamlet-5 Quill Green: ALE>APE GEM>ELM PEG>EGG
hamlet-6 Ink Nook: COT>ROT FAR>FAT TAN>CAN
hamlet-7 Riddle End: HOW>HOP SPY>SOY FOE>FEW
hamlet-8 Sonnet Green: BOG>DOG SUN>BUN DUE>SUE
hamlet-9 Fable Nook: OAT>COT GOT>AGO CRY>TRY
hamlet-10 Ledger End: COB>COW INK>BIN WIT>KIT
hamlet-11 Margin Green: MAP>MOP TEE>TEA JOT>JET
hamlet-12 Ditto Nook: TAP>GAP BOG>BOY JOY>JOT
hamlet-13 Verse End: TIE>TIN NOR>OUR GUT>GET
hamlet-14 Scribble Green: BOG>BEG EAT>PAT SPY>SOY
hamlet-15 Jotter Nook: RAM>RAP APE>ALE LET>MET
hamlet-16 Hyphen End: GEM>GUM CUT>COT POT>PET
hamlet-17 Stanza Green: JOG>JUG OUT>POT APT>OAT
hamlet-18 Blot Nook: TIN>BIN BIG>PIG CAP>CAT
hamlet-19 Cipher End: PUB>RUB LAW>PAW PRY>PLY
hamlet-20 Ballad Green: RAN>MAN DOT>ROT MEN>END
hamlet-21 Vowel Nook: ARM>RIM RUG>RAG RIB>RUB
hamlet-22 Serif End: LAY>LAW NEW>ONE WHO>WHY
hamlet-23 Comma Green: FAT>OAT AIR>FAR WON>WIN
hamlet-24 Rhyme Nook: TOY>SOY COY>COT BUS>BUY
hamlet-25 Quill End: NET>NUT LOW>OWE EMU>ELM
hamlet-26 Ink Green: BEE>BET CAP>APE TOW>COW
hamlet-27 Riddle Nook: OAT>GOT DOG>DOE MEN>MAN
hamlet-28 Sonnet End: BED>BEE ERA>RAG MUG>MUD
hamlet-29 Fable Green: LOT>POT BOW>LOW PEG>BEG
hamlet-30 Ledger Nook: HAT>VAT BUT>HUT EVE>BEE
hamlet-31 Margin End: SIP>SKI STY>SPY INK>TIN
hamlet-32 Ditto Green: PRY>RAY ANT>NOT OAT>PAT
hamlet-33 Verse Nook: RUT>HUT BUG>RUG HID>BID
hamlet-34 Scribble End: STY>TRY ROW>BOW BOY>SOY
hamlet-35 Jotter Green: HAS>GAS PEG>PEW WAS>ASH
hamlet-36 Hyphen Nook: BAR>WAR PAY>BAY TWO>TOP
hamlet-37 Stanza End: TAN>TAB CAT>ANT BAN>CAN
hamlet-38 Blot Green: BAR>TAR HUG>HUB BIT>BIG
hamlet-39 Cipher Nook: VAT>OAT OWE>AWE EAT>VET
hamlet-40 Ballad End: CUB>CAB BIT>BUT WAG>WIG
hamlet-41 Vowel Green: DUE>SUE SIT>PIT LIP>LID
hamlet-42 Serif Nook: LOG>JOG JUG>BUG BED>LED
hamlet-43 Comma End: MAP>MAN NUT>HUT HAT>PAT
hamlet-44 Rhyme Green: RIM>RIB BAT>SAT SAY>MAY
hamlet-45 Quill Nook: PAN>PAL ACT>ANT OWL>COW
hamlet-46 Ink End: PAD>MAD ANT>PAT SUM>SUN
hamlet-47 Riddle Green: EMU>HEM GYM>GUM HAM>YAM
hamlet-48 Sonnet Nook: SLY>SKY WET>LET INK>WIN
hamlet-49 Fable End: NET>NEW SPY>STY WIN>PIN
hamlet-50 Ledger Green: SAG>BAG DAB>DAD DYE>YES
hamlet-51 Margin Nook: COY>COG SEE>EYE GUM>SUM
hamlet-52 Ditto End: MOP>HOP HAY>DAY DEN>MEN
hamlet-53 Verse Green: TEE>THE FEW>FEE ASH>WAS
hamlet-54 Scribble Nook: SIX>MIX DIM>DIG GAG>GAS
hamlet-55 Jotter End: AIM>HIM NOT>ANT SHY>SOY
hamlet-56 Hyphen Green: GOD>ROD ELM>GEL ORB>MOB
hamlet-57 Stanza Nook: SHE>SEW FEW>FEE ATE>HAT
hamlet-58 Blot End: LED>END PEN>PEG GAG>LAG
hamlet-59 Cipher Green: TIP>HIP PEN>TEN HOT>POT
hamlet-60 Ballad Nook: GOT>LOT LAY>ANY RAN>RAG
village-1 Riddlewick: PORE>POOR SPOT>SPIT SHED>SEED LIAR>LARD DAD>HAD
village-2 Sonnetcombe: EARL>BEAR ROPE>PROP PUMP>PLUM COB>COW SWAT>SEAT
village-3 Fablethorpe: TILT>TOIL LOAN>PLAN PAD>SAD CLUE>LUTE SOLD>COLD
village-4 Ledgerwick: GEAR>REAR NEWS>NEST RAT>RAG PORT>SPOT SEEP>WEEP
village-5 Margincombe: GOAL>GOLF LOOK>LOCK COD>POD PROD>ROAD RIFT>RIOT
village-6 Dittothorpe: LOOK>LOCK CUP>PUP PILL>POLL SPAR>SEAR VANE>VAIN
village-7 Versewick: SKI>KIT MITT>MINT FEAT>FAST RUNT>RENT GLEN>GLUE
village-8 Scribblecombe: DAMP>CAMP SILT>SILO COLA>CLAP CHIN>HINT SAP>SAD
village-9 Jotterthorpe: LOOT>BLOT BROW>CROW CURE>URGE PLAN>LOAN HOG>HOP
village-10 Hyphenwick: REEL>TREE RUB>RUN ROOT>ROOK NOSE>LOSE LURK>BLUR
village-11 Stanzacombe: CLAN>LAND PORK>CORK TERM>TIER DID>DIM HAIR>HARP
village-12 Blotthorpe: OMIT>MITT WORN>WORE PLEA>PLAY YAK>OAK STAG>SANG
village-13 Cipherwick: SINK>SIGN GATE>FATE WICK>KICK TOP>TOW LOFT>PLOT
village-14 Balladcombe: PAWN>PANG SLED>LEAD CARE>CREW GRAM>ROAM OAT>SAT
village-15 Vowelthorpe: LEAD>FLED FLIP>LIMP MEAT>FEAT RUT>RAT HALF>HAUL
village-16 Serifwick: DYE>DUE EARL>YEAR TINT>TILT KEEP>KNEE SUIT>SPIT
village-17 Commacombe: AREA>REAP RACK>RANK PAT>CAT MISS>MASS DENT>DIET
village-18 Rhymethorpe: WIT>SIT SWAY>WARY ITEM>KITE YANK>YAWN RAID>AMID
village-19 Quillwick: LAST>MAST MALE>AXLE FANG>FLAG WINE>NINE BOX>BOW
village-20 Inkcombe: SLIM>LIMP TOIL>TOLD GLAD>LAID IDLE>ISLE POT>GOT
village-21 Riddlethorpe: CURE>CREW MUST>DUST WRAP>RAMP DEAR>EARL ELM>EMU
village-22 Sonnetwick: PAVE>RAVE WARY>SWAY SKY>KEY ABLE>PALE EARN>BARN
village-23 Fablecombe: HOME>SOME OPT>HOT COAL>OPAL SEEN>EVEN VENT>CENT
village-24 Ledgerthorpe: BAD>LAD LOOP>COOP SPIN>SHIN COAL>OPAL OATH>BOAT
village-25 Marginwick: NOON>NOUN RED>ROD POUR>PORK SPOT>POET PARK>SPAR
village-26 Dittocombe: ZEST>VEST EVER>JEER CLUE>CUBE OBOE>OOZE JAB>LAB
village-27 Versethorpe: MAIN>MANY HAUL>HAIL RAY>RAG FORM>FOUR CAGE>CAME
village-28 Scribblewick: DISK>DUSK FOUR>FORM REAR>EARN DEEM>DEER PEN>PIE
village-29 Jottercombe: SET>MET NEXT>TEXT MARE>HARE SHOW>SOWN HUNT>SHUN
village-30 Hyphenthorpe: VAN>CAN WEEP>WEPT BOOT>BOOM MAID>AVID LICK>LIKE
village-31 Stanzawick: ARE>ARM SANG>SAGE DUKE>DUCK SCAN>SANE MAIL>NAIL
village-32 Blotcombe: DAD>DID PUMP>JUMP PAIR>SPAR LOST>PLOT JEST>EAST
village-33 Cipherthorpe: BOAR>BORE DEAL>DUAL DUET>DEBT JAB>JAR HERD>HEAD
village-34 Balladwick: DEW>DUE IDEA>WIDE TUCK>TICK LAIR>LARK SKID>SAID
village-35 Vowelcombe: EARN>HEAR HEM>GEM GULL>LULL SLOT>SOFT FAME>NAME
village-36 Serifthorpe: PEAR>EARN ONE>DOE DUCK>PUCK DENT>DUET TOUR>TORN
village-37 Commawick: AWE>ACE WEEP>WEPT RENT>WREN RELY>REEL COIL>OILY
village-38 Rhymecombe: FOAL>OPAL CAP>CAT NEAR>FEAR PITY>PINT EAST>EASY
village-39 Quillthorpe: SEED>DEED TART>STAR POUR>PORT WARD>WEAR BEG>BUG
village-40 Inkwick: SIGN>SKIN WORK>WORN DUNK>DUKE RUIN>RUNG BET>BIT
village-41 Riddlecombe: WANE>MANE COLA>CLAW HELM>HEAL MIST>MOST HAT>HIT
village-42 Sonnetthorpe: CONE>CORN FLAW>FLEA AUNT>TAUT PAT>PAW ROSE>NOSE
village-43 Fablewick: TOP>TIP KEEP>KELP TALL>TALK GAIT>GATE FOLK>FOOL
village-44 Ledgercombe: PITY>SPIT MALL>MAIL NOW>OWL MAIN>MANY SOME>OMEN
village-45 Marginthorpe: VEST>EAST GALE>GLEN NOW>OWL FOAL>OVAL REEL>FREE
village-46 Dittowick: LARD>LARK HARP>HAIR SIR>SIP BOIL>BOLD BANK>BARN
village-47 Versecombe: BAIL>BILL EARL>WEAR WEST>VEST EVER>JEER JOT>OAT
village-48 Scribblethorpe: POPE>POET TEAL>TAIL DEAL>PEAL SOIL>SOLD CUT>CUE
village-49 Jotterwick: DUST>DUCT CANE>SCAN ONCE>NONE PROD>RODE NET>PET
village-50 Hyphencombe: PIER>PINE SWAM>WARM KILN>KING GUM>SUM NONE>LONE
village-51 Stanzathorpe: INCH>ZINC ZAP>GAP RAIL>HAIL COVE>OVER PAGE>PACE
village-52 Blotwick: REAR>HEAR WEED>WERE LOAN>LAND HARM>ARMY YAK>OAK
village-53 Ciphercombe: CHAT>CAST SASH>DASH PAW>PEW GLAD>GALA BEAT>BATH
village-54 Balladthorpe: EVER>JEER CAST>VAST JUG>DUG LAKE>LACK CORD>CORE
village-55 Vowelwick: TEAM>STEM SEEN>SEEK SPA>PAN PORK>POUR FULL>FALL
village-56 Serifcombe: BRAT>RAFT TUNE>TUBE SAFE>SALE CAB>CAN BULL>BULB
village-57 Commathorpe: ONCE>DONE WASH>CASH TIN>WIN HERD>HEIR EXIT>TEXT
village-58 Rhymewick: HURL>HOUR SITE>STEW FORM>FIRM DEW>DUE HAUL>HALL
village-59 Quillcombe: TON>TAN SORT>SPOT TREE>TORE TEAM>TERM PROD>RODE
village-60 Inkthorpe: CHAT>CART PAT>SPA CORK>COOK SWAT>WHAT TOIL>TILT
borough-1 Versebridge: THOSE>THESE LENS>LEND FEED>FREE DEER>DEEM WIPE>WISP TOUCH>COUCH CRACK>CROAK DIME>DIET
borough-2 Scribbleford: GATE>GAIT DOME>OMEN EXIT>TEXT LAST>LATE BRAIN>DRAIN NAME>SAME MATCH>MARCH RACER>BRACE
borough-3 Jotter Market: PLATE>PLAIT BOOM>BOOK WEAR>WARM POKE>POET GUSTY>GUEST AGILE>EAGLE DUCT>DUTY TASK>CASK
borough-4 Hyphenbridge: MILE>MIME MOVER>MOVIE TAIL>SAIL SPAN>PLAN WHILE>WHIRL RAIN>RANT THIRD>THEIR ROMP>DROP
borough-5 Stanzaford: OGRE>CORE PRICE>PRIDE TAPE>GAPE PUMP>PULP SNUB>NUMB HILL>HILT PARKA>SPARK SHRED>SHARE
borough-6 Blot Market: PAIL>PAIR SPARK>PARKA DRAW>DAWN SPIT>SILT TRIAL>TRILL MINER>MISER EARL>BEAR BEST>PEST
borough-7 Cipherbridge: SPAN>PAIN FAIL>FOAL MEDAL>MEDIA GRIND>GRAND FARE>FRET HINT>SHIN ROMP>RAMP FRAIL>FRILL
borough-8 Balladford: INFER>LINER WICK>WINK UNITE>UNFIT ROAM>PRAM FLAT>FACT PLAN>PLEA ELSE>LOSE SCALP>SCALE
borough-9 Vowel Market: CRIME>GRIME FOUR>FORD WORD>WORE PEAT>PACT LARGE>FLARE TICK>TUCK FULLY>GULLY RUNG>RUIN
borough-10 Serifbridge: PRIDE>RIDER RIDE>RISE PRINT>POINT RIPE>DRIP NEWS>KNEW SCAN>SANE ROOK>ROCK DRAKE>DRAPE
borough-11 Commaford: CHASE>CAUSE HARD>HAIR TOIL>TILL HAIL>HALO CURB>CRIB SCANT>CHANT LENT>DENT ALIVE>SALVE
borough-12 Rhyme Market: GRIT>RIFT SLAT>SILT HITCH>HUTCH ROOM>ROAM ARGUE>LARGE LOOSE>GOOSE MEND>OMEN FISH>DISH
borough-13 Quillbridge: SING>SKIN LOOT>SLOT LANKY>CLANK PORK>POOR REACT>GREAT PLUCK>LUCKY LANE>PLAN SPIN>PINE
borough-14 Inkford: ONCE>NONE HOOP>SHOP SASH>MASH MILE>IDLE DAME>CAME DRIVE>DROVE DREAD>DRIED LINEN>ALIEN
borough-15 Riddle Market: SIGN>SHIN BENT>BEEN HUSK>TUSK ROVER>LOVER PLUM>PUMP WHEAT>HEART SHALE>SHAWL SPUN>SUNG
borough-16 Sonnetbridge: PRONG>APRON HIDE>IDLE WHIP>CHIP SIGN>SHIN SALT>SWAT STAIN>STING SCAN>SANK CLINK>CLING
borough-17 Fableford: FOOD>WOOD IDLE>FILE FULL>FILL CREW>CURE CREAM>DREAM ROWDY>CROWD CLANK>LANKY LAID>CLAD
borough-18 Ledger Market: BOND>FOND FLEA>LEAP SURLY>SULKY VISA>VIAL STOKE>STOLE PANG>SANG ABLE>BABE AISLE>ARISE
borough-19 Marginbridge: SOIL>SILK MOVE>OVEN CHASE>CHAOS BOOTH>BROTH DEAR>IDEA KITE>MITE BLANK>BLEAK CHIP>CHOP
borough-20 Dittoford: TILT>SILT LEASH>CLASH TIGHT>EIGHT RIOT>TROT MASS>MAST MARE>AREA AUNT>UNIT CATCH>MATCH
borough-21 Verse Market: GRASS>GRASP HIDE>IDEA ROUND>SOUND EVEN>VENT AREA>REAR STEP>SEEP SCALP>SCALE SEED>SHED
borough-22 Scribblebridge: DARE>ACRE SPIRE>SPICE CLUB>CURB TRUE>TUNE FILLY>FRILL CLUCK>LUCKY NONE>NODE ICON>LION
borough-23 Jotterford: FARM>FROM SEEP>STEP SWEPT>SWEAT ANGEL>PANEL SPINE>SINGE ORAL>REAL SWAT>SWAN SEND>SPED
borough-24 Hyphen Market: BOOTH>BROTH DEAF>DEFT BONE>ONCE CHASE>CHAOS REIN>RAIN TAKE>BAKE BATCH>BATHE TRIM>TIME
borough-25 Stanzabridge: MAID>ACID SCORN>SWORN CAVE>SAVE LOST>CLOT RICE>MICE PACE>ACRE DRAKE>DRAPE PRAWN>PRANK
borough-26 Blotford: HARD>HAND SANK>SPAN RIDER>RIDGE STING>STINK PEAR>HEAR SHOT>SORT LEAN>PLEA PLATE>LATER
borough-27 Cipher Market: FILL>MILL EAST>VEST MILE>IDLE VISIT>VISTA LAST>FLAT PEDAL>PEARL VILE>ISLE FERRY>FIERY
borough-28 Balladbridge: BELT>BOLT MUDDY>RUDDY TORN>TONE SELL>SEAL CRAWL>CORAL POOL>POLL CHAOS>CHASM ACHE>CHEW
borough-29 Vowelford: BEET>BENT BLOND>BLOOD TANGY>ANGRY FREE>FEET HEAT>HEAP OUTER>UTTER PLOT>LOOT BROW>BREW
borough-30 Serif Market: EARL>EARN FANG>FLAG TINT>TWIN SWEET>SHEET MONTH>MOUNT FLUSH>FLASH COAT>CLOT POLE>POET
borough-31 Commabridge: HAIL>HEAL SLAT>SLIT SOOT>SORT THERE>OTHER PORT>POUT TOAST>TASTE ADEPT>ADOPT MENU>MEAN
borough-32 Rhymeford: SALON>ALONE PEAL>EARL TILE>IDLE RACE>ACHE SLID>SLIP SNAKE>STAKE DRAKE>DRANK PATH>PAST
borough-33 Quill Market: PILE>TILE STAG>SAGE ALIVE>VALVE EVER>BEER BULL>FULL SOFA>SOAP DREAD>DRIED BEECH>BEACH
borough-34 Inkbridge: BITE>ITEM MUNCH>HUNCH OBEY>ROBE ROAR>BOAR LOVER>LOSER LENS>GLEN SHEEN>SEVEN GRUB>RUBY
borough-35 Riddleford: WHIP>WIPE WALL>WAIL ROOST>FROST LATE>SLAT FILLY>SILLY EAST>HEAT BIRTH>BROTH SAND>LAND
borough-36 Sonnet Market: CALM>CAMP PANT>PLAN SPARK>STARK PANG>GANG AREA>REAP GLEN>LENT CHIMP>CHAMP THEFT>THIEF
borough-37 Fablebridge: BARN>BANG SHOP>HOOP GALE>VALE NIECE>NICER LEASE>ERASE MOOD>MODE EVEN>SEEN COVER>CLOVE
borough-38 Ledgerford: MEAN>OMEN PAIR>SPAR FROST>FROTH SHEER>SEWER PILE>PIER SHAWL>SHALL TOWN>TWIN REST>EAST
borough-39 Margin Market: TIME>TAME GLAD>LAID AREA>ACRE STOCK>STOKE HELP>HEEL RATIO>PATIO RITE>GRIT STEAK>STARK
borough-40 Dittobridge: CEDAR>CLEAR ONCE>ZONE TOOT>TROT RUSH>GUSH GLAZE>GLADE GLEN>LENS VILLA>VIOLA SLIP>CLIP
borough-41 Verseford: THAT>TACT CROAK>CRACK GRAVE>GROVE CRIED>FRIED LEFT>LEAF READ>HEAD SOFA>SOAR MICE>MITE
borough-42 Scribble Market: WHIRL>WHILE FOLLY>FILLY PRAY>PRAM GRIM>GERM EVEN>VEIN MOVIE>MOVER CALM>COAL MEAN>MANY
borough-43 Jotterbridge: HINT>INTO FROWN>FRONT SINCE>SWINE ROOT>RIOT LACE>ACHE MILE>MILL SAINT>SCANT TRIP>RIPE
borough-44 Hyphenford: PLAIT>PAINT EARN>PEAR SPUN>SUNG SOUR>SORT GROSS>GLOSS GLUE>LURE MONTH>MOUTH GRIT>GRIN
borough-45 Stanza Market: BLEW>BLOW RANK>BANK FLAIR>FLIRT TIGHT>NIGHT LOAD>LARD BARE>ACRE PANG>PAGE SCALD>SALAD
borough-46 Blotbridge: POKER>POWER CREW>CURE BITE>RITE ROUTE>ROUSE READ>BRED PORE>POET TUCK>TACK SPICY>PICKY
borough-47 Cipherford: SCRUB>CRUMB TRIM>TERM CHAMP>CHEAP HEAR>HAIR BOAT>OATH WHEAT>SWEAT HOOT>BOOT WIPE>WHIP
borough-48 Ballad Market: THEIR>THIRD REST>FRET CHIDE>CHIEF TOUR>TORE FLING>SLING FILL>FAIL FACE>LACE SNAG>SNUG
borough-49 Vowelbridge: SODA>SOAR PAUSE>PULSE KING>SKIN SOCK>MOCK RANG>GANG STOOL>STOOD FORM>FOUR STUCK>STACK
borough-50 Serifford: OTHER>VOTER MOUNT>MOUTH EVER>PEER WIPE>WIRE REED>BRED BRIBE>BRINE MELT>MEET SORT>SLOT
borough-51 Comma Market: WAIL>WALK PIKE>PIER SIREN>SPIRE SPUR>SURE SHRED>SHORE FREE>FEED CLOAK>CLANK CONE>ICON
borough-52 Rhymebridge: WAIT>WHAT THAT>TAUT EVERY>LEVER ROAD>PROD SNUG>SONG SPILL>SILLY CHILL>CHILI POET>PEAT
borough-53 Quillford: SUIT>SILT GLAD>LEAD FEEL>FEED PECK>PUCK LADY>PLAY STATE>STAGE SALVE>STAVE SHAPE>SHALE
borough-54 Ink Market: SEVEN>EVENT OILY>COIL CLAP>LAMP ROGUE>ROUSE TALON>ALONE VEER>VERY LURE>GLUE MINK>RINK
borough-55 Riddlebridge: COAT>OATH BEAN>BARN SWAT>SEAT ADEPT>DEPOT WINCH>WINCE HORDE>HOARD SOON>SOWN RASH>CASH
borough-56 Sonnetford: SLING>SINGE IDOL>DOLL LUCK>BUCK BITE>ITEM DOME>DOSE SHEER>USHER SEAR>EARL TRUCK>TRICK
borough-57 Fable Market: LOOM>LOOP EARL>HEAR HOARD>HEARD PROD>RODE SCREW>SCORE BALE>BALL HEEL>HELM SHEET>SWEET
borough-58 Ledgerbridge: SOOT>SORT DOWN>GOWN RAGE>CAGE ONCE>DONE ELDER>ELUDE WRUNG>WRONG PROVE>ROVER OGRE>PORE
borough-59 Marginford: RINSE>BRINE SEAM>SEEM TILE>TAIL STONY>STONE BRAIN>RAINY FLEE>FLED PAWN>SPAN FOLD>FOWL
borough-60 Ditto Market: HURT>HOUR GLORY>LORRY SOON>SONG SHED>HEAD TAME>TIME RIDER>RIDGE AGILE>AISLE VEIN>VENT
city-1 Cipherchester: TRUST>RUSTY ROGUE>ARGUE RISE>ROSE PLANT>PAINT CLAY>CLAN STOCK>STOKE UPON>PONY COACH>COUCH WEEDY>TWEED QUIET>QUILT LINK>LICK
city-2 Balladminster: SHEAR>HEART CLONE>SCONE STUNT>TAUNT HOOT>LOOT SPOT>SHOT PASTE>PHASE EAST>JEST THINK>STINK DINER>INFER SOFA>SOAP JOLLY>DOLLY
city-3 Vowelbury: SHELF>SHEAF BLOND>BOUND TWEED>STEED SCARY>CARRY STEP>SEEP THERE>THREW EATER>METER WARM>WART SHOUT>SHOOT MOAT>MALT GROW>GLOW
city-4 Serifchester: ONCE>DONE GLAD>LARD LINER>INFER RAFT>RATE HEAVE>HALVE CORN>COIN STOKE>STOLE BLARE>LARGE LATCH>CATCH TRIED>TRIBE PLAIN>PLANK
city-5 Commaminster: BRAVE>BRAKE BARGE>ARGUE INPUT>INEPT SANK>SWAN WITCH>PITCH OUTER>VOTER MAST>LAST LANE>SANE GLEE>GLUE FALSE>FABLE APPLE>MAPLE
city-6 Rhymebury: PAIN>PAIL BRUTE>BRUNT FRONT>FROND TALON>ALONE THIGH>THING ORDER>HORDE SLOW>SHOW SHEEN>SHEER WHIP>WISP HAND>THAN GUESS>GUEST
city-7 Quillchester: SPLAT>PLAIT PURSE>PAUSE GRAPH>GRAPE SMOKE>SMOCK USHER>SHEAR CONE>BONE BAND>BIND BAKE>RAKE GRANT>GRUNT OLIVE>SOLVE SUIT>SHUT
city-8 Inkminster: OTHER>VOTER FOGGY>SOGGY FIRM>FIRE VOLE>MOLE LONE>LOAN TEASE>THESE WRIST>WRITE LUNGE>FLUNG CRESS>CREST TONE>HONE NORTH>SNORT
city-9 Riddlebury: HEATH>EARTH APPLY>HAPPY MUSE>MULE WIPER>SWIPE AMUSE>MOUSE STEER>STEEL ROOST>ROAST FEUD>FLED COLT>CULT SCALP>SCRAP MALT>MOAT
city-10 Sonnetchester: VIAL>VILE SWORE>SCORE BALL>BAIL CHORD>HOARD PAIL>PALE FEVER>EVERY PRONE>PHONE WHAT>WAFT ALLEY>RALLY SHONE>SHOWN FAIRY>FLAIR
city-11 Fableminster: FULLY>BULLY SHREW>SHORE MULE>MUSE GROAN>GRAIN MEDIA>MEDAL HAND>HEAD RINSE>BRINE PANE>PAWN RENT>FRET BRAVE>RAVEN BAGEL>ANGEL
city-12 Ledgerbury: TINGE>TIGER BRAND>BREAD SIEGE>SINGE VOLT>VOTE SCAMP>CLAMP BARGE>BLARE ROVER>GROVE SEEN>SEND BEAD>BEAN ROGUE>ROUSE LIVE>GIVE
city-13 Marginchester: VERSE>ERASE GANG>BANG BLAND>BLOND BRIBE>BRIEF FREAK>CREAK HOOD>WOOD FILLY>FRILL WENT>VENT WORSE>WHOSE CLAD>LADY LASSO>GLASS
city-14 Dittominster: TONE>BONE VIAL>OVAL PEEP>KEEP CLUB>CLUE TOAST>TASTY DRINK>DRAIN TRACK>TRICK WEEDY>TWEED CREEK>CREPE BLAND>BLANK SHEAR>SHARD
city-15 Versebury: LEVEL>REVEL STILL>STILT BOUND>BLOND LEAP>FLAP BASH>WASH AFTER>LATER TWANG>TANGY GRIMY>GRIME RACER>BRACE RING>RUIN TILL>GILL
city-16 Scribblechester: TWICE>WINCE DARE>DREW DENT>DIET HATCH>HEATH LEEK>LEAK BROOK>CROOK WAIT>SWAT ADEPT>DEPOT RINSE>BRINE TOKEN>TAKEN WASTE>TASTE
city-17 Jotterminster: RICH>ARCH OMIT>MINT BOAT>BOTH TRUST>TROUT COULD>SCOLD ACORN>ACTOR BAND>BARN CHASE>CAUSE SEVEN>SIEVE MOTEL>MODEL FLIRT>FLINT
city-18 Hyphenbury: SIXTH>SMITH REAP>AREA BAGEL>BADGE STALE>TABLE BLADE>LADLE TACK>TASK TREAD>TRIED FLED>FLEX DRAIN>DRANK MATCH>PATCH RAKE>RACE
city-19 Stanzachester: BRINK>BRICK CHORE>CHOIR PLAIT>PAINT GRAND>GROAN CATER>ALTER SOLE>SLED TANGO>TWANG VOTE>VOLE STICK>STOCK GNAW>GNAT WILD>WIDE
city-20 Blotminster: SHOOT>SHOUT TASTE>HASTE WAFER>WAVER RIVAL>TRIAL ACHE>FACE MOUSE>MOOSE RANG>DRAG VOLT>VOLE MITE>OMIT CLOAK>CLANK UNDER>TUNER
city-21 Cipherbury: FLAG>FLEA CHAOS>CHASM HEAT>WHAT MIGHT>SIGHT SHAVE>HAVEN BREW>BORE GRADE>GRAND PROOF>SPOOF BRUNT>BRUTE POND>PROD RESIN>REIGN
city-22 Balladchester: CREEP>CREED VENT>BENT TRAM>RAMP SLICK>STICK BACK>SACK FLAKY>LANKY HOWL>FOWL SNARE>STARE DRIED>DRIVE BEAST>BLEAT OTTER>OTHER
city-23 Vowelminster: SADLY>SALTY GLADE>LADEN DRAPE>GRAPE CLAD>LOAD CHUTE>ACUTE THAN>HAND SINK>SICK WORSE>HORSE SHIRE>SHRED CHAP>CHIP SHOAL>SHAWL
city-24 Serifbury: RODEO>ERODE GREED>AGREE PURSE>PROSE WORE>WIRE PELT>PLOT BRING>BEING BAIL>BALD WAKEN>WOKEN FELT>FLAT BAGGY>BUGGY BOOTH>BROTH
city-25 Commachester: SALVE>SAVER CHAMP>CHEAP RIDE>HIDE TORE>TONE CLICK>SLICK EAST>MEAT HAVE>SAVE CHESS>CHEST LEARN>CLEAR STUMP>SLUMP SHONE>SHORN
city-26 Rhymeminster: WARN>WARP SAVER>SHAVE SOUND>BOUND PINT>TINT KIND>SKID STOLE>SOLVE SOUTH>SNOUT ROAM>ROAR PROVE>PROSE SCRUB>CRUMB BLADE>LADEN
city-27 Quillbury: GLAD>LEAD SCAMP>CRAMP RIPEN>GRIPE SHAPE>SHARP WING>SING BROWN>BLOWN FLIRT>FLINT GASP>WASP AISLE>AGILE BOWL>BROW WATER>WASTE
city-28 Inkchester: SENT>BENT BEECH>BENCH CORK>COOK SKIRT>SKIER SCOUT>STOUT SPOOK>SPOKE BOOM>DOOM HEART>SHEAR DRIVE>RIVET SHADE>SHARD OVEN>COVE
city-29 Riddleminster: ROOST>FROST VALET>VAULT MOTOR>MOTTO TAKE>SAKE SPUR>PURR PAINT>PRINT LASER>LEASE USHER>SHEAR ACRE>AREA FREAK>CREAK WARM>WORM
city-30 Sonnetbury: SAME>SLAM SLIM>LIME LUNGE>SLUNG CHAIR>CHOIR PETTY>PIETY DREAM>DRAMA COOL>COLD MULE>MUTE BRIDE>BRINE BIRTH>BERTH BLAND>BLADE
city-31 Fablechester: WASTE>WATER STINT>STILT BLURT>BURST SEVER>SNEER BATHE>BASTE ROAM>ROAD CABLE>AMBLE DOTE>VOTE TRASH>CRASH WARN>WANT SOME>HOME
city-32 Ledgerminster: STARK>STEAK DRAIN>DRINK CELL>TELL TOLD>HOLD THESE>THERE SMOKY>SMOCK PLANK>LANKY LATHE>SLATE SLINK>SLING MINE>MAIN SUNG>SPUN
city-33 Marginbury: DOME>DOOM DRILL>GRILL PRISM>PRIME WELL>YELL WRONG>WRING RUNG>HUNG WHARF>DWARF WOOD>WORD HINGE>WHINE HONEY>SHONE THEIR>OTHER
city-34 Dittochester: SKIER>SKIRT SOAR>SOUR SAID>ACID TRUTH>STRUT CHASE>HASTE DRIVE>RIVET SHEET>SHEEP STINT>STAIN SOAP>SODA TWINE>WHINE RUST>REST
city-35 Verseminster: CHARM>CHAIR POUCH>POACH THIN>SHIN SAGA>SANG SWEEP>SWEPT NIGHT>EIGHT SINK>MINK CROAK>CRANK GLAZE>GAUZE CLICK>CLOCK HONE>HOLE
city-36 Scribblebury: LEASE>LEASH COWER>OWNER STALE>SALVE CHAIR>CHIRP CHAP>CAMP VEIN>REIN WINE>WISE SMOCK>STOCK SLUNG>LUNGE REST>EAST PAPER>CAPER
city-37 Jotterchester: BROOK>BROKE SPAR>SOAR ROUSE>ROGUE NAVEL>NAVAL WARM>SWAM COAST>ROAST DEBT>DEFT LARGE>BLARE LIMB>LIMP EARTH>BERTH FLUID>LUCID
city-38 Hyphenminster: PLAN>PLEA LENT>CENT RIDE>RIND DREAM>DRAMA SHAVE>HEAVE LEARN>CLEAN HAUL>HULL CLAMP>SCAMP WEAVE>WAVER LATCH>LATHE CREPE>REPEL
city-39 Stanzabury: HAIL>HALF ROOK>ROOM CEASE>CAUSE LUMP>LIMP HEAR>HARP SHEAR>SHARK CHAOS>CHOSE METER>EATER CHIMP>CHIME GRIEF>GRIME CHASM>CHASE
city-40 Blotchester: SHINE>SHIRE CROAK>CRACK HEEL>HELM BATCH>BATHE PRIME>PRIDE SPARK>SPEAK FOOL>FOUL SHRED>SHORE SLED>SOLD CHEAT>CHANT GLUE>GLEE
city-41 Cipherminster: INTO>HINT GRASS>GROSS BLACK>BLOCK PRONG>APRON PULSE>PAUSE SHREW>SHORE LASSO>CLASS COST>LOST PANE>PANG TEETH>TWEET TORE>TREE
city-42 Balladbury: QUART>SQUAT CHOP>HOOP LADY>LAND LOOK>LOOM MAPLE>APPLE NIGHT>FIGHT SPILL>SILLY CHIEF>CHIDE FADE>FACE BOOTH>BROTH SPICY>PICKY
city-43 Vowelchester: RISE>IRIS REED>READ CLING>CLANG ICON>LION DANDY>SANDY CRUEL>CRUDE CHOIR>CHORE TREAD>TRIED WAKE>CAKE SCARE>SCREW SPACE>PEACE
city-44 Serifminster: TRACT>TREAT OGRE>PORE POSE>HOSE STAIN>STING HEAL>HAUL BRINK>BRAIN SOLID>SCOLD CHOSE>CHOKE WAND>WIND STRUT>START THINK>STINK
city-45 Commabury: STICK>TRICK FEWER>SEWER GRIME>GRIEF WELL>SELL SOUTH>SPOUT ERASE>CEASE RAVEN>HAVEN CHIP>WHIP TRACE>RACER PEAT>MEAT AXIS>TAXI
city-46 Rhymechester: SLIT>LIFT WEARY>SWEAR GHOST>HOIST WINE>WING CLICK>CLOCK TWANG>TANGY TAKE>WAKE LINK>LINE ALLOY>TALLY SILLY>SKILL FEVER>EVERY
city-47 Quillminster: TUMMY>YUMMY CLERK>CLEAR CATER>ALTER SHEAR>SHARP TREAD>TRIED POLE>POKE COME>HOME PLUCK>CLUCK SHAKY>SHACK COIL>COLT WISH>WISE
city-48 Inkbury: HEAL>HEAR POUR>SOUR HASTE>PHASE MARK>MASK SPIKY>PICKY PLEA>PEAT SMACK>STACK EATER>ALTER SKIRT>SKIER CREAM>REALM SCRAP>CRAMP
city-49 Riddlechester: THIS>THIN SLUMP>LUMPY LUNG>SLUG JAUNT>HAUNT TALLY>STALL EAST>JEST OLIVE>ALIVE SNEER>NEVER BRING>BINGO THING>STING RAVE>RARE
city-50 Sonnetminster: SLOW>BLOW SWEPT>SLEPT EAGLE>EAGER CLAD>LAND TART>THAT REACT>ENACT WINK>WICK COBRA>CORAL ANGER>WAGER CLOUT>SCOUT PHONE>PRONE
city-51 Fablebury: BOWL>FOWL SACK>SAKE PALE>ABLE FLASK>FLAKE GRAPE>GRASP BASIS>BASIN FEAT>FACT ANGEL>BAGEL BRIEF>BRIBE BULKY>SULKY LABEL>LAPEL
city-52 Ledgerchester: LOYAL>ROYAL TACK>TUCK STAVE>STAGE RAID>AVID PAINT>PLAIT BRED>BEND FIEND>FRIED GRATE>GRAFT PRONG>APRON FORTH>NORTH FUEL>FEEL
city-53 Marginminster: CRESS>CHESS LUCKY>PLUCK MISTY>MOIST OBOE>ROBE LOTUS>LOUSY DEPTH>ADEPT BORN>TORN LARK>LURK RACER>BRACE PURE>PREY SHAPE>SHARE
city-54 Dittobury: CEASE>CAUSE GHOST>HOIST SHINE>SHONE AWAY>WAVY BEAR>BEER ROOST>ROAST STING>THING DOWN>GOWN CARVE>SCARE FLUSH>FLASH HOSE>DOSE
city-55 Versechester: SPED>SEED CHARM>CHAMP SHORT>SHIRT BATH>OATH DUNK>BUNK BLINK>BRINK SPOIL>SPILL BLOWN>BELOW HAIRY>HARDY PLEAT>PLANT MITE>OMIT
city-56 Scribbleminster: DARK>DART ACHE>CHEW BRINK>BRAIN DRIED>CRIED TEAR>REAR FROWN>FROND CLAD>LADY NOISY>NOISE SLING>SLINK SHEAR>SHARK LEARN>GLEAN
city-57 Jotterbury: PLEAT>LEAST LONE>LINE CURSE>PURSE SLIP>FLIP SAID>SAND FLESH>LEASH THERE>OTHER AFTER>EATER SITE>SIFT RAVEN>CRAVE SPARE>SPREE
city-58 Hyphenchester: WINK>RINK SPOOF>SPOOL RENT>FRET STIFF>SNIFF FIERY>FAIRY SHALL>SHAWL BARE>BORE CRAMP>CREAM LANKY>PLANK POACH>PATCH CROP>COPY
city-59 Stanzaminster: STUNT>TAUNT HEAR>TEAR SPINE>SINGE HOVEL>HOTEL BEEN>BEEP HUNT>SHUN GLARE>BLARE CLEAR>CLERK WORK>WORN CABIN>CHAIN OTTER>VOTER
city-60 Blotbury: ORAL>RAIL PERCH>PORCH SPLAT>PLEAT SALVE>SAVER SIEVE>SEVEN CANE>SANE PEAT>PACT DEEM>SEEM ROVER>DROVE VISTA>VITAL STANK>STAKE
