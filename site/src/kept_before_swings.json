{"opponent":"june","game":{"goal":21,"red_score":7,"blue_score":5,"round":{"first":"red","lies":["on_board","on_board"]}},"bags":[{"beads":[{"position":{"x":-0.26419533437374465,"y":0.13002261472958235,"z":0.11965989212754911},"velocity":{"x":0,"y":0,"z":0},"slick_way":{"x":-2.3815533888739685e-16,"y":-0.1844262295081969,"z":0.9828463592390164}},{"position":{"x":-0.240159239622503,"y":0.13216420352974126,"z":0.12006175061118445},"velocity":{"x":0,"y":0,"z":0},"slick_way":{"x":-2.258434066170659e-16,"y":-0.18442622950819715,"z":0.9828463592390164}},{"position":{"x":-0.2161222542199323,"y":0.13425524897947763,"z":0.12045412488657348},"velocity":{"x":0,"y":0,"z":0},"slick_way":{"x":-1.48580106171336e-17,"y":-0.1844262295081967,"z":0.9828463592390164}},{"position":{"x":-0.19201094884946762,"y":0.13636415928815068,"z":0.1208498514138617},"velocity":{"x":0,"y":0,"z":0},"slick_way":{"x":2.528225187443495e-16,"y":-0.18442622950819684,"z":0.9828463592390165}},{"position":{"x":-0.1679628859119755,"y":0.13850211193399967,"z":0.12125102759123116},"velocity":{"x":0,"y":0,"z":0},"slick_way":{"x":-5.645141442206644e-17,"y":-0.18442622950819682,"z":0.9828463592390166}},{"position":{"x":-0.14383500775649027,"y":0.1408314751865484,"z":0.12168812101665234},"velocity":{"x":0,"y":0,"z":0},"slick_way":{"x":-3.427262266037513e-16,"y":-0.18442622950819706,"z":0.9828463592390165}},{"position":{"x":-0.26666629768499106,"y":0.15307166744225106,"z":0.12398493219670545},"velocity":{"x":0,"y":0,"z":0},"slick_way":{"x":-4.479936785402344e-16,"y":-0.18442622950819706,"z":0.9828463592390165}},{"position":{"x":-0.2425567683798813,"y":0.15526353414970392,"z":0.12439622507950462},"velocity":{"x":0,"y":0,"z":0},"slick_way":{"x":-1.5759921036217137e-16,"y":-0.184426229508197,"z":0.9828463592390164}},{"position":{"x":-0.21846958704174205,"y":0.1573246723460782,"z":0.12478298740759317},"velocity":{"x":0,"y":0,"z":0},"slick_way":{"x":6.845534380847341e-17,"y":-0.18442622950819632,"z":0.9828463592390165}},{"position":{"x":-0.1943362643899396,"y":0.15940617984907998,"z":0.1251735719347301},"velocity":{"x":0,"y":0,"z":0},"slick_way":{"x":1.9657001671714827e-16,"y":-0.18442622950819654,"z":0.9828463592390165}},{"position":{"x":-0.17026107056474468,"y":0.16155354443299977,"z":0.1255765142154528},"velocity":{"x":0,"y":0,"z":0},"slick_way":{"x":-1.162081855755486e-16,"y":-0.1844262295081969,"z":0.9828463592390165}},{"position":{"x":-0.1461213806222646,"y":0.16376587746130639,"z":0.12599164750153727},"velocity":{"x":0,"y":0,"z":0},"slick_way":{"x":-5.962650822499299e-16,"y":-0.18442622950819648,"z":0.9828463592390165}},{"position":{"x":-0.26924900207112135,"y":0.17611773462776847,"z":0.12830941204654528},"velocity":{"x":0,"y":0,"z":0},"slick_way":{"x":-2.297673856065221e-16,"y":-0.18442622950819668,"z":0.9828463592390164}},{"position":{"x":-0.24503633090925567,"y":0.17820465837910088,"z":0.12870101290573485},"velocity":{"x":0,"y":0,"z":0},"slick_way":{"x":3.9599867383626206e-16,"y":-0.1844262295081962,"z":0.9828463592390166}},{"position":{"x":-0.22088911327822908,"y":0.18025071326788467,"z":0.12908494492619565},"velocity":{"x":0,"y":0,"z":0},"slick_way":{"x":4.023911709495602e-16,"y":-0.18442622950819665,"z":0.9828463592390165}},{"position":{"x":-0.19668430126917302,"y":0.18233934499266127,"z":0.12947686627810462},"velocity":{"x":0,"y":0,"z":0},"slick_way":{"x":-2.858725757189645e-16,"y":-0.18442622950819682,"z":0.9828463592390165}},{"position":{"x":-0.17258021091162204,"y":0.18444238907784027,"z":0.1298714920377395},"velocity":{"x":0,"y":0,"z":0},"slick_way":{"x":6.927895987656861e-17,"y":-0.18442622950819676,"z":0.9828463592390166}},{"position":{"x":-0.14833429067931347,"y":0.18668969984724726,"z":0.13029318872292212},"velocity":{"x":0,"y":0,"z":0},"slick_way":{"x":4.3711263606067534e-16,"y":-0.1844262295081968,"z":0.9828463592390164}},{"position":{"x":-0.27152924808843765,"y":0.1987424018670842,"z":0.1325548182930061},"velocity":{"x":0,"y":0,"z":0},"slick_way":{"x":2.1955429985245604e-16,"y":-0.18442622950819612,"z":0.9828463592390166}},{"position":{"x":-0.24735507976853166,"y":0.2007596019313708,"z":0.13293333584920697},"velocity":{"x":0,"y":0,"z":0},"slick_way":{"x":-3.0791504041685066e-16,"y":-0.18442622950819604,"z":0.9828463592390165}},{"position":{"x":-0.2231330111161845,"y":0.20279471311453656,"z":0.13331521433775512},"velocity":{"x":0,"y":0,"z":0},"slick_way":{"x":-3.626408495951336e-16,"y":-0.18442622950819704,"z":0.9828463592390164}},{"position":{"x":-0.19883882782213375,"y":0.2048296749587057,"z":0.1336970648035835},"velocity":{"x":0,"y":0,"z":0},"slick_way":{"x":1.902726812651856e-16,"y":-0.18442622950819673,"z":0.9828463592390166}},{"position":{"x":-0.17462483505815646,"y":0.20689139618617955,"z":0.13408393653455722},"velocity":{"x":0,"y":0,"z":0},"slick_way":{"x":-1.9957914859957407e-16,"y":-0.18442622950819698,"z":0.9828463592390166}},{"position":{"x":-0.1504406174864648,"y":0.20892534440241675,"z":0.13446559679814715},"velocity":{"x":0,"y":0,"z":0},"slick_way":{"x":-7.919103862413608e-16,"y":-0.18442622950819704,"z":0.9828463592390164}},{"position":{"x":-0.2735819314783558,"y":0.2215572115164707,"z":0.1368359038167307},"velocity":{"x":0,"y":0,"z":0},"slick_way":{"x":-5.716464007802034e-17,"y":-0.18442622950819706,"z":0.9828463592390164}},{"position":{"x":-0.2493756943550943,"y":0.2234275366872942,"z":0.13718686102989708},"velocity":{"x":0,"y":0,"z":0},"slick_way":{"x":-3.6880902156973287e-16,"y":-0.184426229508197,"z":0.9828463592390165}},{"position":{"x":-0.22511991849379048,"y":0.22532060592637126,"z":0.13754208605431623},"velocity":{"x":0,"y":0,"z":0},"slick_way":{"x":-2.666930231380327e-16,"y":-0.18442622950819645,"z":0.9828463592390165}},{"position":{"x":-0.20084105354389126,"y":0.2274478384545456,"z":0.13794125065493817},"velocity":{"x":0,"y":0,"z":0},"slick_way":{"x":-2.8771878528307075e-16,"y":-0.18442622950819665,"z":0.9828463592390165}},{"position":{"x":-0.17670086442476457,"y":0.2296003862872193,"z":0.13834516554650214},"velocity":{"x":0,"y":0,"z":0},"slick_way":{"x":-1.7664459742516509e-16,"y":-0.18442622950819698,"z":0.9828463592390165}},{"position":{"x":-0.15252646624664823,"y":0.23171857691078745,"z":0.13874263347870952},"velocity":{"x":0,"y":0,"z":0},"slick_way":{"x":3.204246282665901e-16,"y":-0.1844262295081961,"z":0.9828463592390166}},{"position":{"x":-0.27540467667838925,"y":0.2441670205962357,"z":0.14107852200347337},"velocity":{"x":0,"y":0,"z":0},"slick_way":{"x":5.218584721782929e-16,"y":-0.18442622950819795,"z":0.9828463592390162}},{"position":{"x":-0.25116386586112566,"y":0.24629679977938687,"z":0.14147816447123174},"velocity":{"x":0,"y":0,"z":0},"slick_way":{"x":4.006635078167507e-16,"y":-0.18442622950819743,"z":0.9828463592390164}},{"position":{"x":-0.22702628990099377,"y":0.24826557288862844,"z":0.1418475949502495},"velocity":{"x":0,"y":0,"z":0},"slick_way":{"x":-4.471997800628177e-17,"y":-0.1844262295081965,"z":0.9828463592390166}},{"position":{"x":-0.20282274138827028,"y":0.250372246031225,"z":0.14224290168445372},"velocity":{"x":0,"y":0,"z":0},"slick_way":{"x":-2.3276629259970256e-16,"y":-0.184426229508197,"z":0.9828463592390163}},{"position":{"x":-0.1787216146551725,"y":0.2525707466505478,"z":0.1426554393878106},"velocity":{"x":0,"y":0,"z":0},"slick_way":{"x":2.32399707150787e-16,"y":-0.18442622950819643,"z":0.9828463592390165}},{"position":{"x":-0.15453554876096662,"y":0.2545655155289002,"z":0.1430297478435693},"velocity":{"x":0,"y":0,"z":0},"slick_way":{"x":6.670972146724699e-16,"y":-0.184426229508196,"z":0.9828463592390165}}],"lie":"on_board","is_moving":false,"presence":1},{"beads":[{"position":{"x":0.18229648915276878,"y":0.6085627734942376,"z":0.20945557211312918},"velocity":{"x":0,"y":0,"z":0},"slick_way":{"x":-5.88645833853122e-16,"y":-0.18442622950819665,"z":0.9828463592390165}},{"position":{"x":0.20390722773289718,"y":0.6184510150922525,"z":0.2113110514535624},"velocity":{"x":0,"y":0,"z":0},"slick_way":{"x":2.3846288594595536e-16,"y":-0.1844262295081969,"z":0.9828463592390166}},{"position":{"x":0.22576290592057588,"y":0.6279691932917189,"z":0.21309709023837697},"velocity":{"x":0,"y":0,"z":0},"slick_way":{"x":5.942551457800702e-16,"y":-0.18442622950819637,"z":0.9828463592390165}},{"position":{"x":0.24766242774520608,"y":0.6376451863183853,"z":0.21491274219036402},"velocity":{"x":0,"y":0,"z":0},"slick_way":{"x":4.308786776116644e-16,"y":-0.18442622950819823,"z":0.9828463592390163}},{"position":{"x":0.26962398139246985,"y":0.6472578217361694,"z":0.21671650540225762},"velocity":{"x":0,"y":0,"z":0},"slick_way":{"x":-4.3946363966400386e-16,"y":-0.18442622950819768,"z":0.9828463592390164}},{"position":{"x":0.29156306205555355,"y":0.6573720301241781,"z":0.21861438628661567},"velocity":{"x":0,"y":0,"z":0},"slick_way":{"x":-7.911804681135207e-16,"y":-0.18442622950819643,"z":0.9828463592390166}},{"position":{"x":0.17161894665129157,"y":0.6293307413424223,"z":0.2133525779561927},"velocity":{"x":0,"y":0,"z":0},"slick_way":{"x":-8.270609936769882e-16,"y":-0.1844262295081975,"z":0.9828463592390163}},{"position":{"x":0.19323739609618742,"y":0.6393889292891146,"z":0.21523994688344755},"velocity":{"x":0,"y":0,"z":0},"slick_way":{"x":-9.558829940813014e-17,"y":-0.1844262295081965,"z":0.9828463592390166}},{"position":{"x":0.21517397031825528,"y":0.6489378839638507,"z":0.21703176072072905},"velocity":{"x":0,"y":0,"z":0},"slick_way":{"x":2.1534459934784132e-16,"y":-0.18442622950819706,"z":0.9828463592390165}},{"position":{"x":0.23713112127747887,"y":0.6583870069126754,"z":0.21880484163132063},"velocity":{"x":0,"y":0,"z":0},"slick_way":{"x":-3.731318551431606e-16,"y":-0.1844262295081973,"z":0.9828463592390165}},{"position":{"x":0.2589001643009138,"y":0.6679845217622014,"z":0.2206057675438076},"velocity":{"x":0,"y":0,"z":0},"slick_way":{"x":4.7919987560149713e-17,"y":-0.18442622950819626,"z":0.9828463592390168}},{"position":{"x":0.28075821112556476,"y":0.6780981664252197,"z":0.22250354264797578},"velocity":{"x":0,"y":0,"z":0},"slick_way":{"x":2.9005248770016684e-16,"y":-0.1844262295081958,"z":0.9828463592390166}},{"position":{"x":0.16071588684877133,"y":0.6499257225990844,"z":0.2172171237259904},"velocity":{"x":0,"y":0,"z":0},"slick_way":{"x":6.706668238601862e-16,"y":-0.1844262295081966,"z":0.9828463592390165}},{"position":{"x":0.18247569446047937,"y":0.6599929314844248,"z":0.21910618538750204},"velocity":{"x":0,"y":0,"z":0},"slick_way":{"x":1.208699059172688e-17,"y":-0.18442622950819662,"z":0.9828463592390165}},{"position":{"x":0.20423196256473974,"y":0.6693810058326307,"z":0.22086781083191312},"velocity":{"x":0,"y":0,"z":0},"slick_way":{"x":1.6895346161294387e-16,"y":-0.18442622950819684,"z":0.9828463592390165}},{"position":{"x":0.22633042025781006,"y":0.6789698780266628,"z":0.22266711499309508},"velocity":{"x":0,"y":0,"z":0},"slick_way":{"x":5.2293218279595e-16,"y":-0.18442622950819643,"z":0.9828463592390165}},{"position":{"x":0.2482833077822109,"y":0.6885868678778557,"z":0.22447169529275388},"velocity":{"x":0,"y":0,"z":0},"slick_way":{"x":1.7131204033360003e-16,"y":-0.18442622950819665,"z":0.9828463592390166}},{"position":{"x":0.2700994009221863,"y":0.6978639283140197,"z":0.22621248952888057},"velocity":{"x":0,"y":0,"z":0},"slick_way":{"x":1.7326977850951885e-16,"y":-0.18442622950819723,"z":0.9828463592390164}},{"position":{"x":0.1499106892805497,"y":0.6704004646130113,"z":0.22105910720009642},"velocity":{"x":0,"y":0,"z":0},"slick_way":{"x":-3.845313829370997e-16,"y":-0.18442622950819723,"z":0.9828463592390165}},{"position":{"x":0.1718004659512716,"y":0.6804535149013482,"z":0.22294551207132146},"velocity":{"x":0,"y":0,"z":0},"slick_way":{"x":-1.2182543141170359e-17,"y":-0.18442622950819665,"z":0.9828463592390164}},{"position":{"x":0.19373960458381922,"y":0.6899989453659877,"z":0.2247366646081118},"velocity":{"x":0,"y":0,"z":0},"slick_way":{"x":-7.38972203583722e-17,"y":-0.18442622950819657,"z":0.9828463592390165}},{"position":{"x":0.21575803674611926,"y":0.698796462811014,"z":0.2263874749877474},"velocity":{"x":0,"y":0,"z":0},"slick_way":{"x":-4.280783144751685e-16,"y":-0.1844262295081967,"z":0.9828463592390166}},{"position":{"x":0.23776988354378195,"y":0.7086035122606645,"z":0.22822771902548272},"velocity":{"x":0,"y":0,"z":0},"slick_way":{"x":-1.4618148033431658e-16,"y":-0.18442622950819704,"z":0.9828463592390165}},{"position":{"x":0.2597390554125403,"y":0.7184926122512285,"z":0.23008335943900715},"velocity":{"x":0,"y":0,"z":0},"slick_way":{"x":-9.613070872509655e-17,"y":-0.1844262295081975,"z":0.9828463592390165}},{"position":{"x":0.13937926127489364,"y":0.690765437986274,"z":0.22488049313489675},"velocity":{"x":0,"y":0,"z":0},"slick_way":{"x":1.343920310502956e-15,"y":-0.18442622950819662,"z":0.9828463592390166}},{"position":{"x":0.16120492804177217,"y":0.7003742493778928,"z":0.22668353878730546},"velocity":{"x":0,"y":0,"z":0},"slick_way":{"x":4.50844689632395e-16,"y":-0.18442622950819665,"z":0.9828463592390165}},{"position":{"x":0.18334678335895527,"y":0.709872709093024,"z":0.22846587749663688},"velocity":{"x":0,"y":0,"z":0},"slick_way":{"x":2.4141742798568416e-16,"y":-0.18442622950819654,"z":0.9828463592390165}},{"position":{"x":0.2054233036072137,"y":0.7196043418262609,"z":0.23029196996274626},"velocity":{"x":0,"y":0,"z":0},"slick_way":{"x":0,"y":-0.18442622950819612,"z":0.9828463592390166}},{"position":{"x":0.22729759409069733,"y":0.7289120254038696,"z":0.2320385104790105},"velocity":{"x":0,"y":0,"z":0},"slick_way":{"x":-9.189624898358023e-16,"y":-0.18442622950819626,"z":0.9828463592390166}},{"position":{"x":0.24925208215642336,"y":0.7389366572338149,"z":0.2339195827679043},"velocity":{"x":0,"y":0,"z":0},"slick_way":{"x":-1.040270103339853e-15,"y":-0.18442622950819648,"z":0.9828463592390166}},{"position":{"x":0.1289709354498626,"y":0.711134217830858,"z":0.22870259333510273},"velocity":{"x":0,"y":0,"z":0},"slick_way":{"x":4.8305382135524225e-17,"y":-0.18442622950819648,"z":0.9828463592390165}},{"position":{"x":0.15094574490598311,"y":0.7211159804394722,"z":0.23057562142789434},"velocity":{"x":0,"y":0,"z":0},"slick_way":{"x":8.726214387597622e-16,"y":-0.18442622950819737,"z":0.9828463592390163}},{"position":{"x":0.17293578463862244,"y":0.7308623868233811,"z":0.23240448609605127},"velocity":{"x":0,"y":0,"z":0},"slick_way":{"x":4.971227724629345e-16,"y":-0.18442622950819612,"z":0.9828463592390166}},{"position":{"x":0.19508572343924668,"y":0.7402184970588754,"z":0.2341601136337381},"velocity":{"x":0,"y":0,"z":0},"slick_way":{"x":4.0935747171798303e-16,"y":-0.1844262295081967,"z":0.9828463592390166}},{"position":{"x":0.2171245487969682,"y":0.7497652049785841,"z":0.23595150587861666},"velocity":{"x":0,"y":0,"z":0},"slick_way":{"x":-4.4328913771069845e-16,"y":-0.18442622950819623,"z":0.9828463592390166}},{"position":{"x":0.23889015273761072,"y":0.7597134179631478,"z":0.23781823855136944},"velocity":{"x":0,"y":0,"z":0},"slick_way":{"x":-9.714761743587052e-16,"y":-0.1844262295081963,"z":0.9828463592390166}}],"lie":"on_board","is_moving":false,"presence":1}],"last_aim":{"spot":{"across":0,"along":420},"arc":36,"face":"slick"}}
