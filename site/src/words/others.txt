AAH ABS ADO ADS AFT AHA AHS AIL AIT ALB ALP ALT AMP APP ARF ASP ASS AUK AWL AWN AYE BAA BAH BAM BAP
BIO BIZ BOB BOD BOO BOP BOT BRA BRO BRR BUM BUR BYE CAD CAM CAW CAY CEL CHI CIG COL CON COO COP COS
COX CUD CUR CWM DAL DAP DEB DEE DEF DIB DIN DIS DOC DON DOS DUB DUD DUH DUN EBB ECO EEK EFT EKE ELL
EMO EMS ENS EON ERE ERG ERM ERR ETA EWE FAB FAD FAX FAY FEM FEN FER FEY FEZ FIE FOB FOP FRO GAB GAD
GAH GAL GAM GAR GAT GAY GEE GIB GIN GIT GNU GOB GOO GUN HAG HAH HAJ HAP HAW HEP HEW HEX HEY HIE HMM
HOB HOD HON HUH ICK IDS IFS ILK INS ION IRE IRK ISM ITS JAG JAY JIB JUS JUT KAY KEA KEN KIN KIP KOI
LAC LAH LAM LAV LAX LEA LEE LEI LEY LIB LOB LOO LOP LOX LUG LUX LYE MAC MAG MAM MAR MAW MAX MED MEG
MEH MEW MHO MIC MID MIL MIS MOA MOD MOG MOM MOO MOT MOW MUM NAB NAH NAN NAW NAY NEB NEE NIL NIT NIX
NOB NOG NOM NOS NTH NUB OAF OBI ODE OFT OHM OHO OHS OIK OLE OMS OOH OPS ORC OUD OVA OWT PAP PAR PAS
PAX PEC PEE PEP PER PHI PHO PIC PIP PIX POI POL POM POO POW POX PRO PSI PUD PUG PUS PYX QUA RAD RAH
REC REF REG REM REP RET REV RHO ROC ROE RUE SAC SAX SEC SEX SHH SIB SIC SIG SIM SIS SKA SOD SOL SOP
SOT SOU SUB SUP TAD TAM TAS TAT TAU TAW THO THY TIC TIL TIS TIT TIX TOG TOM TOR TOT TSK TUI TUM TUN
TUT TUX UGH UMM UMP UPS UTE VAC VEE VEG VEX VIA VIE VIM WAD WAN WEE WEN WIZ WOE WOO WOT WOW WYE YAH
YAP YAW YAY YEA YEN YEP YER YEW YIN YIP YON YOW YUM YUP ZAG ZED ZEE ZEN ZIG ZIT

ABED ABET ABLY ABUT ACAI ACED ACES ACHY ACME ACNE ACTS ADDS ADOS AEON AFRO AGAR AGAS AGED AGES AGIN
AGOG AGUE AHEM AHOY AIDE AIDS AILS AIMS AIRS AIRY AITS AKIN ALAS ALBS ALEE ALES ALGA ALIT ALLY ALMS
ALOE ALPS ALTO ALTS ALUM AMEN AMMO AMOK AMPS ANDS ANEW ANKH ANON ANTE ANTI ANTS APED APES APEX APPS
APSE AQUA ARCS ARIA ARID ARKS ARMS ARTS ARTY ASHY ASKS ASPS ATOP AUKS AUTO AVER AVOW AWED AWES AWLS
AWNS AWOL AWRY AXED AXES AXON AYES BAAS BADE BAGS BALK BALM BAMS BANE BANS BAPS BARB BARF BARS BASK
BASS BAST BATE BATS BAWL BAYS BEAU BECK BEDS BEES BEGS BERG BERM BETA BETS BEVY BEYS BIBS BIDE BIDS
BIER BIFF BILE BILK BINS BIOS BITS BLAB BLAG BLAH BLAT BLED BLIP BLOC BLOG BOAS BOBS BOCK BODE BODS
BOFF BOGS BOLA BOLE BOLL BOMB BONG BONK BONY BOON BOOR BOOS BOPS BOSH BOTS BOWS BOXY BOYS BOZO BRAD
BRAE BRAN BRAS BRAY BRIE BRIG BRIO BROS BRUT BUDS BUFF BUGS BUMS BUND BUNG BUNS BUNT BUOY BURL BURP
BURR BURS BUSK BUST BUTS BUTT BUYS BUZZ BYES BYRE BYTE CABS CADS CAGY CALK CAMO CAMS CANS CANT CAPO
CAPS CARB CARS CATS CAVY CAWS CAYS CEDE CELS CHAD CHAI CHAR CHAW CHEZ CHIA CHIC CHID CHIS CHIT CHOC
CHOW CHUB CHUG CIAO CLEF CLOD CLOP CLOY COBS COCA COCK CODA CODS COED COGS COHO COIF COIR COKE COLE
COLS COMA COMP CONK CONS COOS COOT COPS CORM COSH COSY COTE COTS COUP COWL COWS CRAG CRAW CRED CRIT
CRUD CRUX CUBS CUDS CUED CUES CULL CUPS CURS CURT CUSP CUSS CUTE CUTS CYAN CYST CZAR DABS DACE DADO
DADS DAFT DAIS DALE DALS DAMN DAMS DANG DANK DAPS DARN DAUB DAWS DAYS DEAD DEBS DEES DEKE DELI DELL
DELT DEMO DENS DESI DEWS DEWY DHAL DHOW DIBS DIED DIES DIGS DIKE DILL DIMS DING DINK DINS DINT DIPS
DIRK DIVA DOCS DODO DOER DOES DOFF DOGE DOGS DOJO DOLE DOLT DONG DONS DOPE DOPY DORK DORM DORY DOSH
DOSS DOST DOTH DOTS DOUR DOZY DRAM DRAT DRAY DREG DRUB DRUG DUBS DUDE DUDS DUES DUFF DULY DUNG DUNS
DUOS DUPE DYAD DYED DYER DYES DYNE EARS EATS EAVE EBBS ECRU EDDY EDGY EELS EFTS EGGS EGGY EGOS EKED
EKES ELAN ELKS ELLS ELMS EMIR EMUS ENDS EONS EPEE ERAS ERGO ERGS ERRS ESPY ETAS ETCH EURO EVES EWER
EWES EXPO EYED EYES FADS FAIN FANE FANS FART FATS FAUN FAUX FAVA FAYS FAZE FEDS FEES FELL FEND FENS
FESS FEST FETA FETE FIAT FIBS FIEF FIFE FIGS FINK FINS FIRS FITS FLAB FLAK FLAN FLAX FLAY FLOE FLOG
FLUB FLUE FLUS FLUX FOBS FOCI FOES FOGS FOGY FOPS FORE FOXY FRAG FRAT FRAY FURL FURS FUZZ GABS GADS
GAFF GAGA GAGE GAGS GALL GALS GAMP GAMS GAMY GAOL GAPS GARB GARS GASH GATS GAUD GAWK GAWP GAYS GEED
GEEK GEES GELD GELS GEMS GENE GENS GENT GETS GHAT GHEE GIBE GIGS GILD GILT GINS GIRD GIRT GIST GITE
GITS GLAM GLIB GLOB GLOP GLUG GLUT GNUS GOAD GOBS GOBY GODS GOER GOES GOOF GOON GOOP GOOS GORE GORY
GOSH GOTH GOUT GRAD GRAN GROG GROK GUMS GUNK GUNS GURU GUTS GUYS GYMS GYRE GYRO HAFT HAGS HAJI HAJJ
HAKE HALE HAMS HANK HAPS HARK HART HASH HASP HAST HATH HATS HAWS HAYS HECK HEFT HELL HEME HEMP HEMS
HENS HERS HEWN HEWS HICK HIED HIES HIND HIPS HIST HITS HOAR HOBO HOBS HOCK HODS HOED HOER HOES HOGS
HOLM HOLS HOLT HONS HOON HOPS HOVE HOWS HUBS HUED HUES HUFF HUGS HULK HUMP HUMS HUNK HUSS HUTS HYPE
IAMB IBEX IBIS ICED ICER ICES ICKY IDES IDLY IDYL IFFY ILKS ILLS IMAM IMPS INFO INKS INKY INNS IONS
IOTA IRED IRES IRKS ISMS JABS JAGS JAMB JAMS JAPE JARS JAWS JAYS JEAN JEEZ JELL JERK JETS JIBE JIBS
JIGS JILT JINK JINX JIVE JOBS JOCK JOEY JOGS JOTS JOWL JOYS JUDO JUGS JUTE JUTS KALE KART KEAS KEGS
KENS KEPI KERB KERN KEYS KHAN KIDS KILL KINE KINK KINS KIPS KITH KITS KOAN KOHL KOIS KOOK LABS LACS
LACY LADE LADS LAGS LAIN LAMA LAME LAMS LANK LAPS LASE LASS LATH LAUD LAVE LAVS LAWS LAYS LAZE LEAS
LEAT LECH LEER LEES LEGS LEIS LEST LETS LEVY LEWD LEYS LIBS LICE LIDO LIDS LIED LIEN LIES LIEU LILT
LIMA LIMN LIMO LIMY LING LINT LIPS LIRA LIRE LISP LITE LOAM LOBS LOCH LOCI LOCO LODE LOGE LOGS LOIN
LOLL LOON LOOS LOPE LOPS LORE LORN LOTH LOTS LOUR LOUT LOWS LUAU LUBE LUFF LUGE LUGS LUNE LUNK LUST
LYES LYNX LYRE MACE MACS MAGE MAGI MAGS MAIM MAKO MAMA MAMS MANA MANS MAPS MARL MARS MATH MATS MAUL
MAWS MAXI MAYO MAYS MEAD MEDS MEED MEGA MELD MEME MEOW MESA META METE MEWL MEWS MICA MICS MIDS MIEN
MIFF MIKE MILS MINI MINX MIRE MISO MOAS MOBS MODS MOIL MOJO MOLD MOLL MOLT MOLY MOMS MONO MOOS MOOT
MOPS MORN MOSH MOTE MOTS MOUE MOWN MOWS MUCK MUDS MUFF MUGS MULL MUMS MURK MUSH MUSK MUSS MUTT NAAN
NABS NADA NAFF NAGS NANS NAPE NAPS NARD NARK NARY NAVE NAYS NEAP NERD NETS NETT NIBS NICK NIGH NIPS
NITS NOBS NOCK NODS NOPE NORI NOSH NOUS NOVA NOWS NUBS NUDE NUKE NULL NUNS NUTS OAFS OAKS OARS OAST
OATS OATY OBIT ODDS ODES ODOR OGEE OGLE OHMS OILS OINK OKAY OKRA OLDS OLEO OLES ONES ONUS ONYX OOPS
OOZY OPTS OPUS ORBS ORCA ORCS ORES ORYX ORZO OUCH OUDS OURS OUST OUTS OUZO OWED OWES OWIE OWLS OWNS
OXEN PACY PADS PALL PALS PANS PAPA PAPS PARD PARE PARS PATE PATS PAWL PAWS PAYS PEAS PECS PEED PEEN
PEES PEGS PENS PENT PEON PEPS PERM PERT PESO PETS PEWS PHAT PHEW PHIS PICA PICS PIED PIES PIGS PIKA
PIMP PING PINS PINY PIPS PISH PITA PITH PITS PIXY PLAT PLEB PLED PLIE PLOP PLOW POCK PODS POKY POLO
POLS POME POMP POMS PONE PONG POOF POOH POOP POOS POPS POSY POTS PRAT PREP PRIG PROF PROM PROS PROW
PSST PUBS PUCE PUGS PUKE PULE PUNK PUNS PUNY PUPA PUPS PURL PUSS PUTS PUTT PYRE QUAD QUAY QUID QUIP
RACY RADS RAGA RAGS RAGU RAJA RAKI RALE RAMS RAND RAPS RASP RATS RAYS RAZE REAM RECS REDE REDO REDS
REEK REFS REFT REGS REND REPS RETS REVS RHEA RHOS RIAL RIAS RIBS RICK RIDS RIFE RIFF RIGS RILE RILL
RIME RIMS RIPS RITZ RIVE ROAN ROBS ROCS RODS ROES ROIL ROOD ROPY ROTA ROTE ROTS ROUE ROUT ROUX ROVE
ROWS RUBE RUBS RUCK RUDD RUED RUES RUFF RUGS RUMP RUMS RUNE RUNS RUSE RUTH RUTS RYES SACS SAGO SAGS
SAKI SANS SAPS SARD SARI SARK SASS SATE SAWN SAWS SAYS SCAB SCAD SCAM SCAT SCOW SCRY SCUD SCUM SCUT
SEAS SECT SEER SEES SEMI SEPT SERA SERE SERF SETS SETT SEWS SEXY SHAD SHAG SHAH SHES SHEW SHIM SHIV
SHOD SHOO SHUL SIBS SIGS SIMS SINE SINS SIPS SIRE SIRS SITS SKEW SKIS SKIT SKUA SLAG SLAW SLAY SLEW
SLOB SLOE SLOG SLOP SLUB SLUE SLUR SMEW SMUT SNIT SNOB SNOG SNOT SOBA SOBS SODS SOLS SONS SOPH SOPS
SORB SOTS SOUK SOUS SOWS SOYA SOYS SPAM SPAS SPAT SPAY SPEC SPEW SPIV SPRY SPUD STAT STET STOW STYE
SUBS SUCK SUDS SUED SUES SUET SUMO SUMP SUMS SUNS SUPS SUSS SWAB SWAG SWIG SWOT SWUM SYNC TABS TACH
TADS TAEL TAGS TALC TAMP TAMS TANG TANS TAPA TAPS TARE TARN TARO TARP TARS TASE TATS TAUS TAWS TEAK
TEAS TEAT TECH TEED TEEM TEES TEMP TENS TERN THEE THEW THOU THRU THUG THUS TIAN TICS TIED TIES TIFF
TIKI TINE TING TINS TIPS TITS TIZZ TOED TOES TOFF TOFT TOFU TOGS TOKE TOME TOMS TONG TONS TOON TOPE
TOPS TORI TORS TORT TOSH TOTS TOUT TOWS TOYS TRAD TRET TREY TRIG TROD TROY TRUG TSAR TUBS TUFF TUGS
TUIS TUNS TUSH TUTS TUTU TWEE TWIT TWOS TYKE TYPO TYRE TYRO UDON UKES ULNA UMPS UNTO UREA URNS USED
USES VACS VAIL VAMP VANS VAPE VATS VEAL VEEP VEES VELA VELD VEND VERT VETS VIBE VIDS VIED VIES VIMS
VINY VIOL VISE VITA VIVA VLOG VOWS WACK WADI WADS WAGS WAIF WALE WARE WARS WAST WAYS WEAL WEAN WEBS
WEDS WEES WEFT WEIR WELT WEND WENS WETS WHEE WHET WHEW WHEY WHIN WHIR WHIT WHIZ WHOA WHOM WHOP WHOS
WHUP WHYS WIGS WIKI WILE WIMP WINO WINS WINY WIST WITS WIVE WOAD WOES WOKS WOLD WOMB WONK WONT WOOF
WOOS WOOT WORT WOWS WRIT WUSS YACK YAKS YAMS YANG YAPS YAWL YAWS YAYS YEAH YEAS YENS YEWS YINS YIPS
YOGI YORE YOWL YUAN YUCK YULE YURT ZAGS ZANY ZAPS ZEBU ZEDS ZEES ZETA ZIGS ZINE ZING ZIPS ZITS ZOOS

ABACK ABASE ABASH ABATE ABBEY ABBOT ABEAM ABETS ABHOR ABLED ABLER ABORT ABUSE ABUTS ABUZZ ABYSS
ACHED ACHES ACIDS ACING ACRES ACRID ACTED ADAGE ADDED ADDLE ADIEU ADIOS ADMIN ADOBE AEGIS AEONS
AERIE AFFIX AFIRE AFOOT AFORE AFOUL AFROS AGAPE AGARS AGATE AGAVE AGING AGORA AGUES AHOLD AIDED
AIDER AIDES AILED AIMED AIOLI AIRED ALACK ALDER ALEPH ALGAL ALIAS ALIBI ALLAY ALLOT ALOES ALOHA
ALOOF ALPHA ALTOS ALUMS AMASS AMBIT AMENS AMIGO AMINE AMINO AMISS AMITY AMOUR AMPED AMPLY ANGST
ANIMA ANIME ANION ANISE ANNAL ANNEX ANNUL ANODE ANTES ANTIC ANTSY AORTA APACE APHID APING APNEA
APSES APTLY AQUAS ARBOR ARCED ARDOR AREAS ARGON ARGOT ARIAS ARMED ARMOR ARRAS ARSON ARTSY ASCOT
ASHED ASHEN ASHES ASKED ASKER ASKEW ASPEN ASPIC ASSAY ASTER ASTIR ATILT ATOLL ATOMS ATRIA AUGER
AUGHT AUGUR AUNTS AUNTY AURAL AURAS AUTOS AUXIN AVAIL AVAST AVERS AVIAN AVOWS AWASH AWING AXIAL
AXING AXIOM AXLES AXONS AZURE BAAED BABEL BABES BACKS BADDY BAGSY BAILS BAIRN BAITS BAIZE BAKED
BAKES BALDY BALED BALER BALES BALKS BALKY BALLS BALLY BALMS BALMY BALSA BANAL BANDS BANDY BANES
BANGS BANKS BARBS BARDS BARED BARER BARES BARFS BARKS BARMY BARNS BARRE BASAL BASED BASER BASES
BASKS BASSO BASSY BASTS BATED BATES BATHS BATIK BATTY BAWDY BAWLS BAYED BAYOU BEADS BEADY BEAKS
BEAKY BEAMS BEANS BEARS BEATS BEAUS BEAUT BEAUX BEBOP BECKS BEDEW BEEFS BEEFY BEEPS BEERS BEERY
BEETS BEFIT BEFOG BEGAT BEGET BEGOT BEIGE BELAY BELCH BELIE BELLE BELLS BELTS BENDS BENDY BENTS
BERET BERGS BERMS BERYL BESET BESOM BESOT BESTS BETAS BETEL BEVEL BEZEL BIBLE BICEP BIDDY BIDED
BIDES BIDET BIERS BIFFS BIGHT BIGOT BIJOU BIKED BIKER BIKES BILGE BILKS BILLS BILLY BINDS BINGE
BIOME BIOTA BIPED BIPOD BIRDS BITER BITES BITSY BITTY BLABS BLAGS BLASE BLEAR BLEEP BLENT BLEST
BLIMP BLING BLINI BLIPS BLITZ BLOAT BLOBS BLOCS BLOGS BLOKE BLOOP BLOTS BLOWS BLOWY BLUED BLUER
BLUES BLUEY BLURB BLURS BOARS BOATS BOBBY BOCCE BODED BODES BOFFS BOGEY BOGGY BOGIE BOGUS BOILS
BOLAS BOLLS BOLTS BOLUS BOMBS BONCE BONDS BONED BONES BONEY BONGO BONGS BONKS BONNY BOOBY BOOED
BOOKS BOOMS BOONS BOORS BOOTS BOOTY BOOZE BOOZY BORAX BORED BORER BORES BORIC BORNE BORON BOSOM
BOSON BOSUN BOTCH BOTHY BOUGH BOULE BOUTS BOWED BOWEL BOWER BOWLS BOXED BOXES BOZOS BRACT BRADS
BRAES BRAGS BRANS BRATS BRAVA BRAVO BRAWN BRAYS BRAZE BREAM BREVE BREWS BRIAR BRIER BRIES BRIGS
BRILL BRIMS BRINY BRONC BROWS BRUIN BRUNG BUCKO BUCKS BUFFS BULBS BULGY BULKS BULLS BUMPS BUNDS
BUNGS BUNKS BUNTS BUOYS BURGH BURKA BURLS BURLY BURNS BURPS BURRO BURRS BUSED BUSES BUSKS BUSTS
BUSTY BUTCH BUTTE BUTTS BUTTY BUXOM BYLAW BYTES BYWAY CABAL CABBY CABER CACAO CACHE CACTI CADDY
CADGE CADRE CAFES CAGED CAGES CAGEY CAIRN CAKED CAKES CAKEY CALKS CALLA CALLS CALMS CALVE CALYX
CAMEO CAMOS CAMPS CAMPY CANED CANER CANES CANNY CANON CANTO CANTS CAPED CAPES CAPON CAPOS CAPUT
CARAT CARBS CARDS CARDY CARED CARER CARES CARET CARNY CAROB CAROM CARPS CARTS CASED CASES CASKS
CASTE CASTS CATTY CAULK CAVED CAVER CAVES CAVIL CAWED CECUM CEDED CEDES CELLS CENTS CHADS CHAFE
CHAFF CHAIS CHAPS CHARD CHARS CHARY CHATS CHAWS CHEEP CHEFS CHERT CHEWS CHIAS CHICA CHILE CHINE
CHINO CHINS CHIPS CHITS CHIVE CHOCK CHOCS CHOPS CHOUX CHOWS CHUBS CHUCK CHUFF CHUGS CHUMP CHUMS
CHURL CHYME CIGAR CILIA CINCH CIRCA CITED CITES CIVET CLACK CLADE CLAMS CLANS CLAPS CLAWS CLAYS
CLEFS CLEFT CLIME CLINE CLIPS CLODS CLOGS CLOMP CLONK CLOPS CLOTS CLOYS CLUBS CLUED CLUES CLUNK
COALS COATI COATS COCCI COCKY CODAS CODED CODER CODES CODEX CODON COEDS COHOS COIFS COILS COINS
COKED COKES COLAS COLDS COLIC COLON COLOR COLTS COMAS COMBO COMBS COMER COMES COMFY COMPS CONCH
CONDO CONED CONES CONEY CONGA CONIC CONKS COOED COOKS COOLS COOPS COOTS COPED COPES COPRA COPSE
CORDS CORED CORER CORES CORGI CORKS CORKY CORNS CORNY CORPS COSTS COUPE COUPS COUTH COVEN COVES
COVEY COWED COWLS COWRY COYER COYLY COYPU COZEN CRABS CRAGS CRAKE CRAMS CRAPE CRASS CRAWS CREDO
CREEL CREME CREWS CRIBS CRICK CRIER CRIES CRIMP CROCK CROFT CRONE CRONY CROON CROPS CROUP CROWS
CRUDS CRUET CRUFT CRUMP CRYPT CUBBY CUBED CUBES CUBIC CUBIT CUFFS CUING CULLS CULTS CUMIN CUPID
CUPPA CURBS CURDS CURED CURER CURES CURIA CURIE CURIO CURLS CURST CURVY CUSHY CUSPS CUTER CUTIE
CUTUP CYANS CYBER CYCAD CYNIC CYSTS CZARS DACHA DADDY DADOS DAFFY DALES DALLY DAMES DAMNS DAMPS
DARED DARER DARES DARKS DARNS DARTS DATED DATER DATES DATUM DAUBS DAUNT DAVIT DAWNS DAZED DAZES
DEALS DEANS DEARS DEARY DEATH DEBAR DEBTS DEBUG DECAF DECAL DECKS DECOR DECRY DEEDS DEEMS DEEPS
DEFER DEFOG DEICE DEIFY DEIGN DEISM DEIST DEITY DELIS DELLS DEMON DEMOS DEMUR DENTS DERBY DESKS
DETER DETOX DEUCE DEVIL DHOTI DHOWS DIALS DICED DICER DICES DICEY DICTA DIDST DIETS DIKED DIKES
DILLS DILLY DIMER DIMES DIMLY DINAR DINED DINES DINGE DINGS DINGY DINKS DINKY DINTS DIODE DIPPY
DIRER DIRGE DIRKS DISCS DISHY DISKS DITSY DITTO DITTY DITZY DIVAN DIVAS DIVED DIVES DIVOT DIVVY
DOCKS DODGY DODOS DOERS DOFFS DOGES DOGGO DOGGY DOGMA DOILY DOJOS DOLED DOLES DOLLS DOLOR DOLTS
DOMED DOMES DONEE DONER DONGS DONUT DOOMS DOORS DOOZY DOPED DOPES DOPEY DORKS DORKY DORMS DOSED
DOSES DOTED DOTER DOTES DOTTY DOULA DOUSE DOVES DOWDY DOWEL DOWER DOWNS DOWNY DOWRY DOWSE DOYEN
DOZED DOZER DOZES DRABS DRAGS DRAMS DRAWS DRAYS DREAR DRECK DREGS DRIER DRIES DRILY DRIPS DROID
DROIT DROLL DROPS DROSS DRUBS DRUGS DRUID DRUMS DRUNK DRUPE DRYAD DRYLY DUALS DUCAL DUCAT DUCHY
DUCKS DUCKY DUCTS DUDES DUELS DUETS DUFFS DUKES DULLS DULLY DUMPS DUMPY DUNES DUNGS DUNKS DUPED
DUPES DUPLE DURST DURUM DUSKS DUSKY DUSTS DWEEB DWELT DYADS DYERS DYING DYNES EARED EARLS EARNS
EASED EASES EASTS EAVES EBBED EBOOK ECHOS ECLAT ECRUS EDEMA EDGED EDGER EDGES EDICT EDIFY EDITS
EDUCE EGGED EGRET EIDER EKING ELAND ELATE ELEGY ELFIN ELIDE ELUTE ELVES EMBED EMCEE EMEND EMERY
EMIRS EMITS EMOJI EMOTE ENDED ENDER ENDOW ENDUE ENEMA ENNUI ENROL ENSUE EPEES EPICS EPOCH EPOXY
ERECT ERGOT ERRED ESTER ETHER ETHIC ETHOS ETHYL ETUDE EUROS EVENS EVILS EWERS EXALT EXAMS EXITS
EXPAT EXPOS EXTOL EXUDE EXULT EYING EYRIE FACED FACES FACTS FADED FADES FAERY FAILS FAIRS FAKED
FAKER FAKES FAKEY FAKIR FALLS FAMED FAMES FANGS FARAD FARED FARES FARMS FARTS FASTS FATED FATES
FATTY FATWA FAUNA FAUNS FAVOR FAWNS FAXED FAXES FAZED FAZES FEARS FEATS FECAL FECES FEEDS FEELS
FEIGN FEINT FELLA FELLS FELON FELTS FEMME FEMUR FENDS FERAL FERNS FERNY FESTS FETAL FETED FETES
FETID FETUS FEUDS FEZES FIATS FIBER FIBRE FICHU FICUS FIEFS FIFER FIFES FIGGY FILCH FILED FILER
FILES FILET FILLS FILMS FILMY FILTH FINDS FINED FINER FINES FINIS FINKS FINNY FIRED FIRER FIRES
FIRMS FIRTH FISTS FITLY FIVER FIVES FIXED FIXER FIXES FJORD FLABS FLACK FLAGS FLAKS FLANS FLAPS
FLATS FLAWS FLAYS FLEAS FLEES FLIER FLIES FLIPS FLITS FLOES FLOGS FLOPS FLOUT FLOWS FLUBS FLUED
FLUES FLUME FLUNK FLYBY FLYER FOALS FOAMS FOGEY FOILS FOIST FOLDS FOLIC FOLIO FOLKS FOLKY FONTS
FOODS FOOLS FOOTS FOOTY FORAY FORDS FORES FORGO FORKS FORMS FORTE FORTS FOULS FOUNT FOURS FOWLS
FOXED FOXES FRACK FRANC FRATS FRAYS FREED FREER FREES FRETS FRIER FRIES FRIZZ FROGS FRUMP FRYER
FUELS FUGAL FUGUE FUMED FUMES FUNDS FURLS FUROR FURZE FUSED FUSES FUSTY FUTON GABBY GABLE GAFFE
GAFFS GAGES GAILY GAINS GAITS GALAS GALES GALLS GAMED GAMER GAMES GAMEY GAMIN GAMMA GAMUT GANGS
GAOLS GAPED GAPER GAPES GARBS GASES GASPS GASSY GATED GATES GATOR GAUDY GAUSS GAUZY GAWKS GAWKY
GAWPS GAYER GAYLY GAZED GAZER GAZES GEARS GEEKS GEEKY GELDS GELID GENES GENII GENTS GENUS GEODE
GERMS GERMY GETUP GHATS GHOUL GIBED GIBES GIFTS GIGUE GILDS GILLS GILTS GIMME GINNY GIRDS GIRLS
GIRLY GIRTS GISMO GISTS GIVES GIZMO GLACE GLARY GLEBE GLENS GLITZ GLOBS GLOPS GLOWS GLUED GLUES
GLUEY GLUGS GLUON GLUTE GLUTS GLYPH GNARL GNASH GNATS GNAWS GOADS GOALS GOATS GODLY GOERS GOFER
GOLDS GOLEM GOLFS GOLLY GONAD GONER GONGS GONNA GONZO GOODS GOODY GOOEY GOOFS GOOFY GOONS GOOPS
GOOPY GORED GORES GORSE GOTHS GOTTA GOUDA GOUGE GOUTS GOUTY GOWNS GRABS GRADS GRAIL GRAMS GRANS
GRAPY GRAYS GREBE GREYS GRIDS GRIFT GRINS GRIPS GRIST GRITS GROAT GROGS GROIN GROKS GROPE GROUT
GROWS GRUBS GRUMP GUANO GUAVA GUILE GUISE GULAG GULCH GULFS GULLS GULPS GUMBO GUMMY GUNKS GUNKY
GUNNY GUPPY GURUS GUSHY GUSSY GUSTS GUTSY GUYED GYRED GYRES GYROS HACKS HAFTS HAIKU HAILS HAIRS
HAKES HALAL HALER HALES HALLS HALON HALOS HALTS HAMMY HANDS HANGS HANKS HANKY HAPLY HARED HAREM
HARES HARKS HARMS HARPS HARPY HARRY HARTS HASPS HATED HATER HATES HAULS HAUTE HAVES HAVOC HAWED
HAWKS HAZED HAZES HEADS HEADY HEALS HEAPS HEARS HEATS HEEDS HEELS HEFTS HEIRS HEIST HELIX HELLS
HELMS HELPS HEMPS HENNA HENRY HERBS HERDS HERTZ HEWED HEWER HEXED HEXES HICKS HIDER HIDES HIGHS
HIJAB HIKED HIKES HILLS HILTS HINDS HINTS HIPPY HIRED HIRER HIRES HISSY HIVED HIVES HOARY HOBOS
HOCKS HOCUS HOGAN HOKEY HOKUM HOLDS HOLED HOLES HOLEY HOMED HOMER HOMES HOMEY HOMIE HONED HONES
HONKS HONOR HOOCH HOODS HOODY HOOEY HOOFS HOOKS HOOKY HOOPS HOOTS HOPED HOPER HOPES HOPPY HORNS
HORSY HOSED HOSER HOSES HOSTS HOTLY HOURS HOWDY HOWLS HUBBY HUFFS HUFFY HULKS HULLO HULLS HUMOR
HUMPH HUMPS HUMPY HUMUS HUNKS HUNKY HUNTS HURLS HURLY HURTS HUSKS HUSSY HYDRA HYDRO HYMNS HYPED
HYPER HYPES IAMBS ICHOR ICIER ICILY ICONS IDEAS IDIOT IDLED IDLER IDLES IDOLS IDYLL IDYLS ILEUM
ILIAC IMAGO IMAMS IMBED IMBUE IMPEL INANE INAPT INBOX INCUR INDIE INDUE INERT INFIX INFOS INFRA
INGOT INKED INKER INLAY INSET INTEL INTER INTRO INURE IONIC IOTAS IRKED IRONS ISLES ISLET ITEMS
IVIED IVIES JABOT JACKS JADED JADES JAILS JAMBS JAMMY JAPAN JAPED JAPES JAWED JAZZY JEEPS JEERS
JELLO JELLS JEMMY JENNY JERKS JERKY JESTS JIBED JIBES JIFFY JIHAD JILTS JIMMY JINGO JINKS JIVED
JIVES JOCKS JOEYS JOINS JOIST JOKED JOKES JOLTS JOLTY JOULE JOWLS JOWLY JULEP JUMPS JUNCO JUNKS
JUNKY JUNTA JUROR JUTES KABOB KALES KANJI KAPOK KAPPA KAPUT KARAT KARMA KARST KARTS KAZOO KEBAB
KEELS KEENS KEEPS KEFIR KELPS KENDO KERBS KERNS KETCH KEYED KHAKI KHANS KICKS KICKY KIDDO KIDDY
KILLS KILNS KILTS KINDA KINDS KINGS KINKS KINKY KIOSK KITED KITER KITES KIWIS KLUTZ KNEED KNEES
KNISH KNITS KNOBS KNOTS KNOWS KNURL KOOKS KOOKY KORMA KRAAL KRAFT KRILL KRONA KRONE KUDOS KUDZU
LABOR LACED LACER LACES LACKS LADED LADES LAGER LAGGY LAIRD LAIRS LAIRY LAITY LAKER LAKES LAMAS
LAMBS LAMED LAMER LAMES LAMPS LANAI LANDS LANES LAPIS LARCH LARDS LARDY LARGO LARKS LARKY LASED
LASES LASTS LATEX LATHS LATKE LATTE LAUDS LAVAS LAVER LAWNS LAXER LAXLY LAYUP LAZED LAZES LEACH
LEADS LEAFS LEAKS LEANS LEANT LEAPS LEATS LEEKS LEERS LEERY LEFTS LEFTY LEGGY LEGIT LEMMA LENDS
LENTO LEPER LETUP LEVEE LEXIS LIARS LIBEL LICIT LICKS LIDOS LIEGE LIENS LIFER LIFTS LIKED LIKEN
LIKER LIKES LILTS LIMBO LIMBS LIMES LIMEY LIMNS LIMOS LIMPS LINED LINES LINGO LINGS LINKS LINTS
LIONS LIPID LIPPY LIRAS LISPS LISTS LITER LITHE LITRE LIVED LIVEN LIVES LIVID LOADS LOAFS LOAMS
LOAMY LOANS LOATH LOBED LOBES LOCHS LOCKS LOCOS LOCUM LOCUS LODES LOESS LOFTS LOGIN LOGON LOGOS
LOINS LOLLS LOLLY LONER LONGS LOOKS LOOMS LOONS LOONY LOOPS LOOPY LOOTS LOPED LOPER LOPES LORDS
LORDY LOSES LOSSY LOTTO LOUGH LOUPE LOURS LOUSE LOUTS LOVED LOVES LOWED LUAUS LUBED LUBES LUCKS
LUCRE LUFFS LUGED LUGER LUGES LULLS LUMEN LUMPS LUNES LUNGS LUNKS LUPIN LUPUS LURED LURES LURID
LURKS LUSTS LUSTY LUTES LYING LYMPH LYRES MACAW MACED MACES MACHO MACRO MADLY MAFIA MAGES MAGMA
MAGUS MAIDS MAILS MAIMS MAINS MAKES MALES MALLS MALTS MAMAS MAMBA MAMBO MAMMA MANAS MANED MANES
MANGA MANGE MANGY MANIA MANIC MANKY MANLY MANNA MANSE MANTA MARES MARKS MARLS MARTS MASER MASKS
MASSE MASTS MATED MATER MATES MATEY MATHS MATTE MATZO MAULS MAUVE MAVEN MAXED MAXES MAXIM MAZES
MEADS MEALS MEALY MEANS MEANY MEATS MECCA MEETS MELDS MELEE MELTS MELTY MEMES MEMOS MENDS MENUS
MEOWS MERER MERES MESAS MESON METED METES METRE METRO MEWED MEWLS MEZZO MICAS MICRO MIDDY MIDGE
MIENS MIFFS MIKES MILER MILES MILKS MILLS MIMED MIMER MIMES MINDS MINED MINES MINIM MINIS MINKE
MINKS MINTS MIRED MIRES MISSY MISTS MITER MITES MITRE MITTS MIXED MIXES MIXUP MOANS MOATS MOCHA
MOCKS MODAL MODEM MODES MODUS MOGGY MOGUL MOIRE MOJOS MOLDS MOLDY MOLES MOLLS MOLLY MOLTS MOMMA
MOMMY MONAD MONKS MOOCH MOODS MOOED MOONS MOORS MOOTS MOPED MOPER MOPES MOPEY MORAY MOREL MORES
MORNS MORON MORPH MOTES MOTET MOTHS MOTIF MOUES MOULD MOULT MOUSY MOVED MOVES MOWED MOXIE MUCKS
MUCKY MUCUS MUFFS MUFTI MULES MUMPS MURKS MUSED MUSER MUSES MUSKS MUSKY MUSTS MUTED MUTER MUTES
MUTTS MUZZY MYNAH MYRRH MYTHS NAANS NABOB NACHO NACRE NADIR NAIAD NAILS NAKED NAMED NAMER NAMES
NAPES NAPPY NARDS NARKS NATAL NATTY NAVES NEAPS NEARS NEATH NECKS NEEDS NEIGH NEONS NERDS NERDY
NERVY NESTS NEWSY NEWTS NEXUS NICKS NIFTY NIMBI NINES NINJA NINNY NIPPY NITER NITRO NIXED NIXES
NOBLY NODAL NODES NOHOW NOIRS NONCE NONET NOOKS NOONS NOOSE NORMS NOSED NOSES NOSEY NOTED NOTER
NOTES NOUNS NOVAS NUBBY NUDER NUDES NUKED NUKES NULLS NUMBS NYMPH OAKEN OAKUM OARED OASTS OATEN
OATHS OBESE OBEYS OBITS OBOES OCHER OCHRE OCTAL OCTET ODDER ODDLY ODIUM ODORS ODOUR OFFAL OGEES
OGLED OGLER OGLES OGRES OHMIC OILED OILER OINKS OKAPI OKAYS OKRAS OLDEN OLDIE OMBRE OMEGA OMENS
OMITS OOMPH OOZED OOZES OPALS OPENS OPINE OPIUM OPTED ORALS ORATE ORCAS ORIEL OSIER OUSTS OUTDO
OUTED OUTGO OUTRE OUTRO OUZEL OVALS OVARY OVATE OVENS OVERS OVERT OVINE OVOID OVULE OWING OWLET
OWNED OXBOW OXIDE OXLIP PACED PACER PACES PACEY PACKS PACTS PADDY PADRE PAEAN PAGAN PAGED PAGER
PAGES PAILS PAINS PAIRS PALED PALER PALES PALLS PALLY PALMS PALMY PALSY PANDA PANES PANGS PANKO
PANTO PANTS PANTY PAPAL PAPAS PAPAW PARCH PARED PARER PARES PARKS PARRY PARSE PARTS PASHA PASSE
PASTS PASTY PATEN PATER PATES PATHS PATSY PATTY PAVED PAVER PAVES PAWED PAWLS PAWNS PAYEE PAYER
PEAKS PEAKY PEALS PEARS PEASE PEATS PEATY PECKS PEEKS PEELS PEEPS PEERS PEEVE PEKOE PELTS PENAL
PENCE PENNE PEONS PEONY PEPPY PERKS PERMS PERRY PESKY PESOS PESTO PESTS PESTY PETER PETIT PHIAL
PHLOX PHONY PHYLA PICCY PICKS PICOT PIERS PIGGY PIGMY PIKER PIKES PILAF PILAU PILED PILES PILLS
PIMPS PINED PINES PINEY PINGS PINKS PINKY PINOT PINTO PINTS PINUP PIOUS PIPED PIPES PIPIT PIQUE
PISTE PITAS PITHS PITHY PITON PLANS PLATS PLAYA PLAYS PLEAS PLEBE PLEBS PLIED PLIER PLIES PLINK
PLODS PLONK PLOPS PLOTS PLOWS PLOYS PLUGS PLUMS PLUMY PLUNK POCKS PODGY POEMS POESY POETS POKED
POKES POKEY POLED POLES POLIO POLLS POLOS POLYP POMPS PONDS PONES PONGS POOCH POOFS POOLS POOPS
POPES POPPA PORED PORES PORGY PORKS PORKY PORTS POSED POSER POSES POSIT POSSE POSTS POTTY POURS
POUTS POUTY PRAMS PRANG PRATE PRATS PRAYS PREPS PREYS PRICK PRICY PRIED PRIES PRIGS PRIMA PRIMO
PRIMP PRINK PRION PRISE PRIVY PRODS PROFS PROLE PROMO PROMS PROPS PROSY PROWS PROXY PRUDE PSALM
PSHAW PSYCH PUCKS PUDGY PUFFS PUKED PUKES PUKKA PULES PULLS PULPS PULPY PUMAS PUMPS PUNKS PUNKY
PUNNY PUNTS PUPAE PUPAL PUPAS PUREE PURER PURLS PURRS PUTTS PYGMY PYLON PYRES QUADS QUAFF QUALM
QUANT QUARK QUASH QUASI QUAYS QUEER QUERN QUIDS QUIFF QUINT QUIPS QUIRE QUITS QUOIN QUOIT QUOTH
RABBI RABID RACED RACES RACKS RADII RADIX RADON RAFTS RAGAS RAGED RAGER RAGES RAIDS RAILS RAINS
RAJAH RAJAS RAKED RAKER RAKES RAMEN RAMPS RANDS RANDY RANGY RANKS RANTS RARER RASED RASPS RASPY
RATED RATER RATES RATTY RAVED RAVEL RAVER RAVES RAWER RAWLY RAYED RAYON RAZED RAZES READS REALS
REAMS REAPS REARM REARS REAVE REBAR REBID REBUS REBUT RECCE RECON RECTO RECUR RECUT REDID REDLY
REDOX REDUX REEDS REEDY REEFS REEKS REEKY REELS REEVE REFIT REFRY REHAB REIFY REINS REJIG RELET
RELIT REMAP REMIT REMIX RENAL RENDS RENTS REPOT RERAN RERUN RESAT RESAW RESIT RESOW RESTS RETAG
RETCH RETIE RETRO RETRY REUSE REVUE REWED RHEAS RHEUM RIALS RICED RICER RICES RICKS RIDES RIFER
RIFFS RIFLE RIFTS RIGOR RILED RILES RILLS RIMED RIMES RINDS RINGS RINKS RIOTS RIPER RISER RISES
RISKS RITES RITZY RIVEN RIVES ROACH ROADS ROAMS ROANS ROARS ROBED ROBES ROCKS ROGER ROILS ROLES
ROLLS ROMAN ROMPS RONDO ROODS ROOFS ROOKS ROOMS ROOTS ROOTY ROPED ROPER ROPES ROPEY ROSES ROSIN
ROTAS ROUES ROUTS ROVED ROVES ROWAN ROWED ROWEL ROWER RUBES RUBLE RUCHE RUCKS RUDER RUFFS RUING
RUINS RULED RULES RUMBA RUMMY RUMOR RUMPS RUNES RUNGS RUNIC RUNTS RUNTY RUPEE RUSES RUSHY RUSTS
RUTTY SABER SABLE SABOT SABRE SACKS SAFES SAGAS SAGER SAGES SAGGY SAGOS SAHIB SAILS SAKES SALES
SALLY SALTS SAMBA SANDS SANER SAPPY SARAN SARIS SARKS SASSY SATAY SATED SATES SATYR SAUCY SAUTE
SAVED SAVES SAVOR SAVOY SAVVY SAWED SAXES SAYER SCABS SCADS SCAMS SCANS SCAPE SCARP SCARS SCATS
SCHWA SCION SCOWS SCRAM SCREE SCRIM SCRIP SCROD SCRUM SCUBA SCUDS SCUFF SCULL SCUMS SCURF SCUTE
SCUTS SEALS SEAMS SEAMY SEARS SEATS SEBUM SECTS SEDGE SEDUM SEEDS SEEDY SEEKS SEEMS SEEPS SEERS
SEGUE SEINE SELLS SEMIS SENDS SEPAL SEPIA SEPTS SERFS SERGE SERIF SERVO SETON SETTS SETUP SEWED
SEXED SEXES SHADS SHAGS SHAHS SHALT SHAMS SHANK SHEDS SHEIK SHERD SHEWS SHIED SHIER SHIES SHILL
SHIMS SHINS SHIPS SHIVS SHOAT SHOED SHOER SHOES SHOOS SHOPS SHOTS SHOWS SHTUM SHUCK SHUNS SHUSH
SHUTS SHYER SHYLY SIBYL SICKS SICKY SIDED SIDES SIDLE SIFTS SIGHS SIGIL SIGMA SIGNS SILKS SILLS
SILOS SILTS SILTY SINES SINEW SINGS SINKS SINUS SIRED SIRES SISAL SISSY SITAR SITED SITES SITUP
SIXES SIZED SIZER SIZES SKEET SKEIN SKEWS SKIDS SKIED SKIES SKIFF SKIMP SKIMS SKINK SKINS SKINT
SKIPS SKIRL SKITS SKIVE SKUAS SLABS SLAGS SLAKE SLAMS SLAPS SLATS SLAVE SLAWS SLAYS SLEDS SLEWS
SLIER SLIMS SLIPS SLITS SLOBS SLOES SLOGS SLOOP SLOPS SLOTS SLOWS SLUGS SLUMS SLUNK SLURS SLYER
SLYLY SMITE SMOGS SMOTE SMUTS SNAFU SNAGS SNAKY SNAPS SNARF SNARK SNICK SNIDE SNIPS SNITS SNOBS
SNOGS SNOOD SNOOK SNOOT SNOTS SNOWS SNUBS SNUCK SNUFF SOAKS SOAPS SOARS SOCKS SODAS SOFAS SOFTY
SOILS SOLED SOLES SOLOS SOLUS SONGS SONNY SOOTH SOOTS SOOTY SOPPY SORER SORES SORTA SORTS SOUGH
SOULS SOUPS SOUPY SOURS SOUSE SOWED SOWER SPACY SPAKE SPALL SPAMS SPANK SPANS SPARS SPASM SPATE
SPATS SPAYS SPECS SPELT SPEWS SPIED SPIEL SPIES SPIFF SPILT SPINS SPIRY SPITS SPIVS SPLAY SPOOR
SPORK SPOTS SPRAT SPRIT SPRUE SPUDS SPUME SPURS SQUAB SQUIB STABS STAGS STAID STARS STATS STAYS
STEAD STEIN STELE STEMS STENO STENT STEPS STETS STEWS STIES STILE STIRS STOAT STOIC STOMA STOOK
STOPE STOPS STOUP STOWS STREP STREW STROP STUBS STUDS STUNK STUNS STUPA STYES STYLI SUAVE SUCKS
SUCKY SUDSY SUETS SUING SUITS SULKS SULLY SUMAC SUMOS SUMPS SUPRA SURER SURFS SUSHI SUTRA SWABS
SWAGS SWAIN SWALE SWAMI SWANG SWANK SWANS SWAPS SWARD SWASH SWATH SWATS SWAYS SWEDE SWIGS SWILL
SWIMS SWOLE SWOTS SYLPH SYNCH SYNCS SYNOD SYNTH TABOO TABOR TACIT TACKS TACOS TACTS TAFFY TAIGA
TAILS TAKER TAKES TALES TALKS TAMED TAMER TAMES TAMMY TAMPS TANGS TANKS TANSY TAPAS TAPED TAPES
TAPIR TARED TARES TARNS TAROS TAROT TARPS TARRY TARTS TARTY TASED TASER TASES TASKS TATER TATTY
TAUPE TAXED TAXER TAXES TAXIS TAXON TEAKS TEALS TEAMS TEARS TEARY TEATS TECHS TECHY TEEMS TEENS
TEENY TELEX TELLS TELLY TEMPS TENDS TENET TENON TENTS TEPEE TERMS TERNS TERRY TESTS TESTY TETRA
TEXTS THANE THAWS THETA THINE THINS THONG THRUM THUDS THUGS THUNK TIBIA TICKS TIDED TIDES TIERS
TIFFS TIKKA TILDE TILED TILER TILES TILLS TILTH TILTS TIMED TIMES TINED TINES TINGS TINNY TINTS
TIPSY TIRED TIRES TITAN TITER TITHE TIZZY TOADS TOADY TODDY TOFFS TOFUS TOGAS TOILS TOKED TOKES
TOLLS TOMBS TOMES TONAL TONED TONER TONES TONGS TONNE TOOLS TOOTS TOPER TOQUE TORTE TORTS TORUS
TOTED TOTER TOTES TOURS TOUTS TOWED TOWNS TOWNY TOXIN TOYED TRAMS TRANS TRAPS TRAYS TREED TREES
TREKS TRESS TREYS TRIAD TRICE TRIER TRIES TRIGS TRIMS TRINE TRIOS TRIPS TROMP TROPE TROTH TROTS
TRUED TRUER TRUES TRUGS TRUMP TRUSS TRYST TSARS TUBAL TUBAS TUBBY TUBED TUBER TUBES TUCKS TUFFS
TUFTS TUFTY TULLE TUMOR TUNAS TUNED TUNES TUPLE TURBO TURFS TURFY TURNS TUSKS TUTTI TUTUS TUXES
TWAIN TWEEN TWERP TWIGS TWILL TWINS TWITS TWIXT TYING TYKES TYPED TYPES TYPOS TYRED TYRES TYROS
ULCER ULNAR ULNAS ULTRA UMAMI UMBER UMBRA UNAPT UNARM UNARY UNBAR UNBOX UNCAP UNCUT UNDID UNDUE
UNFED UNFIX UNHIP UNIFY UNITS UNLIT UNMAN UNMET UNPEG UNPIN UNSAY UNSET UNWED UNZIP UPEND UPPED
URGED URGER URGES URINE USERS USING USURP USURY UTERI UVULA VALES VALOR VAMPS VANED VANES VAPED
VAPER VAPES VAPID VAPOR VASES VAUNT VEALS VEERS VEGAN VEILS VEINS VEINY VELDS VELDT VENAL VENDS
VENTS VERBS VERSO VERVE VESTS VETCH VEXED VEXES VIALS VIAND VIBES VICAR VICES VIEWS VIGOR VILER
VINED VINES VIOLS VIREO VISAS VISES VITAE VIXEN VIZOR VLOGS VODKA VOIDS VOILA VOILE VOLES VOLTS
VOMIT VOTED VOTES VOWED VROOM VYING WACKO WADED WADER WADES WADIS WAFTS WAGED WAGES WAHOO WAIFS
WAILS WAITS WAKED WAKER WAKES WALES WALKS WALLS WALLY WANDS WANED WANES WANLY WANNA WANTS WARDS
WARES WARMS WARNS WARPS WARTS WARTY WASHY WASPS WATTS WAVED WAVES WAXED WAXEN WAXER WAXES WEALD
WEALS WEANS WEARS WEEDS WEEKS WEENY WEEPS WEEPY WEFTS WEIRS WELCH WELDS WELLS WELLY WELTS WENCH
WENDS WESTS WETLY WHATS WHEAL WHELK WHELM WHELP WHETS WHIMS WHINY WHIPS WHIRS WHIST WHITS WHIZZ
WHOMP WHOOP WHOPS WHORL WHOSO WICKS WIFEY WIGHT WIKIS WILDS WILED WILES WILLS WILTS WIMPS WIMPY
WINDS WINED WINES WINGS WINGY WINKS WINOS WIPED WIPES WIRED WIRER WIRES WISES WISPS WIVES WIZEN
WODGE WOLDS WOLFS WOMBS WONKS WONKY WOODS WOOED WOOER WOOFS WOOLS WOOLY WOOZY WORDS WORKS WORMS
WORMY WORTS WOWED WRACK WRAPS WREAK WRENS WREST WRIER WRITS WRYLY WURST XENON XYLEM YACKS YAHOO
YANGS YANKS YAPPY YARDS YARNS YAWED YAWLS YAWNS YEAHS YEARS YELLS YELPS YESES YETIS YIKES YOBBO
YOGIC YOGIS YOKED YOKEL YOKES YOLKS YOURS YOWLS YUANS YUCCA YUCKS YUCKY YULES YUPPY YURTS ZEBUS
ZEROS ZESTS ZETAS ZILCH ZINCS ZINES ZINGS ZINGY ZIPPY ZONAL ZONED ZONES ZOOMS
