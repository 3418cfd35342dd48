P5
256 64
255
PMLQGQGOLKMGJMQHPHHLLJEDLPIKMDHNJUNISLQQKRKSULQLKDIEDIRJHNJSFISMONNKMNSUXTSXWY\]U][VWURNXQNSULORKLPQMGMNPNLIGFLLOLJKKEGNPTLOKMQHNIKSIMLPKPJIILIMMGLD?QIHKLMVRP[RR[W\YSLSPPSTWQLQURSQ[[TUUKNNSGKLDNJGKLOHMKJJUUMPVJJQNILUEJNQKJRLROKMOTKMIEJIGNNPMMLCNLHNINBQGHMMNMPHLFBFIGIJLHKKJFKJIHPOJFGBIIJLKQOKPUYRLQMSMVPHJKEILEKHLFFKNMPIKOOJSZMNQUSWQ[XNXT\`YUTONPSPMQGLOSMILOGPIQQMJNLIMLJPCHKKJHLHOIOOLJNGIEFJIJLPHLIODELCLIHKNTXOLVUZXVUYUTPLRRQSOPTJSPUZSEORVTINOQPM?JIPJONNPKIPIPJPMQRRUITKQPINNRQLQNSSQRKCSPRQMLVHKODIMQJPPHQKKFOMLJMOK\MFIHKGBJKHHGQHHJNRMMKULINLNNLQQKKRLLKQKPNQLFJGHLHKJRRNMIIIGLQFMRYTX[VV[\ZV\YRY\Y^Y[QQUNKGDRHMLIJJGMRJNLFJSMPMIPKEJNHIIRJPQMLLLRNLLINNGSFGHGFGKNHJNMNKTTTVZ^WYK[QVOJKLYONVQXTORXVUNSQSOPQQKONMMNPNJJPJFNOOPNJQRLOQFLSOKWLLKNUMNJELFJMOLLIHLOPKONKILHNONKIOPGMULLHJQGJHMKHKLFJBILNLNSXKRPHOCKQLGNPKTIDNLLJTIKGLLKIHIKTIEEHPLHJGPKOQRTQQW]UX\WUQYVVROOTOIJMFFINJFIQEFIIIMUPSLMTUIIFBICIRLLMOKKGQHKLQSILNMOLFJLIGDAGNQWJRSOUXZSYZ[YTTNSQOJPPOPQPIPVNU[LNQNROSUNMONLJFQNUJMKLOKLNNKMLNLQRPHSDPHVNQLPNSOLNRRIHKKEKLPLHMMKFNIMFJJGOJJLJJLNNHNBFNMNJPKPJKPNJWPLFPINLHDMOMMPLESKONOHPJFMBEEDLHJHKMRLTJQQLRUU\WTQ]TUSSVVWZTNRMOHEIIGLPDJRHKOLOHMOMPJNLHNKPMFHMFNQJSGNQOMLSKMJXSELIMEKMJHDHIMQKRXRYRWUXUQTUQROPPSJMSQZKQUSRLUTYOQOXHMMGQMQHNVKPKKOKPHGTRSIMNEQHMLRMSPRNDWQHTGHFGNIMCMGKJNKKNMLGKSJIIJFONILNNNKIKFOC@KGCGFOGINTIPNLVTQJMOONJKJHINQRJMMSHHKGGLJKDFGPILJSQJMNOTQQTKYUVUTLXUVRXLLSGMGAAMDHKDLCNFKLODKPNQILLJMKHKJQNNJRMLCMKLLLIHOOKJJQDENHFEIPCIPIKLLNUSQUQWSSQZMSSLOTRRNIONFQPPOLOMKQWMRTPNLTMINXJIPUQPKMFIIMSRPSNSDHKSKPLNVRKMIOKLJNGKMNOGSJGLJOKJIPLMMKFHIJLNHIMB=IGECHKGPPJGTRQSPPTPNOGJAJKEHMNTSGFQNG@MD?NLOELJMMNKMNLMLPMQPQTNTQUPTVXTNTSQOQMHHGGNIKGIOSNNQDOFUOQOPJPUWM>PPHPGJHOPMOOSGKKOJJODILGBJDGEGEEMHJLLOSKJS[WUPSRSSMPGOQRMOPLONMXPOMIKOIIOAHKIKLKNPHINNKMOMOOFQORORFJPJOMOJMSJNMNHIUNHNIIMJKKNELJJINPQHTOFTMMHHNJNIKIFB<FGIIKMMIKNRJHRNSFJHLNELMFKA@HKHNMGJGJM>ECAFKIMEGRHHJVGKNKNPSUPXUTPRPQPQRLRTOLFLGAHHHJLLLLOOQIIMMEMJFRGOJDNDROOJDPLKJLHJNLONHLPKFPHKGKIGJDDLJPMLQMKORRTSOOOUSSIPQIOIMQRLUMHMONLILSQRLKJMQNKIFNPREGPDUMWNRKNHMPNVQSRKLMGQNDITUPGLKJEHHMGLVELMTNKGFHKMLIPJJINIF@?GEFFJKJMNMHKKOMDMLPGLLKEGBCECALFDNIJ<@FDDKJDCGLIMOMKGLQKSMORMKQNOPJNLIIJPKHKBIKQFFFDFHMINIFLOGJFRNMLPSISOMRLRLKKQONPJEKLMKPKMDMI@OCHEKJNFMBHLGGGLNLSPMSOMVRQSXRRZOTWPPQMMIPLKMOINTQGKJHKMKINEJHLLNMPNMHLPLQPKLKIOIMMPKKLOMJKZKRMJOHLSLJRJNRLKQMOLGFIONQIDFLOCJDKNJCEKLCOMKKVLNHFEQPGHKHGIFMLHHIJPJKDILJ?L<DFHCBJOILKNJGKJTUGJLLLSOJPFQQLMHBHCFIFFGFJFHMFNFIKIHJLMLUHLMVRSLOVTTHOUTQWYGNFKLOGOPNDPQSNGDCLCJMKDFMETKMJOQUNQQUKYLVPRMTRHNVIUFLLNMNQLJNGLNOMQJHMMONQHRFKNSKLQOPISPOHIKWPQFOMLNHKJLIFLILQQLNIOONDLSKTQNOMKPRQNJHKUGJBKGFHNINHFNMEEGEJRIILKLJIBBHHDEBNGMJIDGG@<CDAADGMFHOOPHIPFNQMIUQHMLMLPJOKEFJFGACDCKEJKJBGLOMKQKFIQQMPEVRUWMSNQLINSJPLHIOKEJKQFPJIIHDLPGEKGQAOPH@OLJOLSKPKRSMVSPVTTKJRTPOQKLPJIIMMNQQKNHMMRPELKGGOKLMJBJPJNMRLNPKOLRKTMEHKNLOQKHGKJMJJCPLKMEHNMOJKHPKLRQKMPKLDOQODFQHFEKCIJDNKDKHDFMNEDFBFHE@?IEKIEPFFIHDEPMEFBBDJ@NSDLGHLQJJNSKHMJTSLMHJNEKGMIFKEC@HBGDNNPNMMNNFKIRMJOLPPRTZPPNNPMKFSOREIFLPLNOHGHIMCIFIGLQLHKFLELPFKKJLJZMPUTSPPWXSOSNVNNPLNJKLQKQLLNJSOMLSONUKLPKHIXPKKMPKRHKOMIGIHTMEKPHTGSJKRHNPOJLFOOBLJEOSLQIQLPLMOHPNGQHJHL@OGGJJ>GGDMGHGJEGMEGEHEHBMFIEFGHFLHJIBAJD<D@GH>KGNNLFCKPHQGKMNKKMMHNFGBEG@:JFL?DFFHMJDMKMONOCIPNNRQKSUTRWSMQNVOQPORNPNQRIJKPODFPPEAJNJKKMGMIEJBGJVQLKQORQQPUNTMLQJLMRGGMSDFQRSRLJRMNSKIMPKFNELOSRNMLKSKPMMMIGMNONPILMGOJDMKMNKQNQOKJLHHPQFFPIIRQHPNUFHNLBILLEFGEFHHKFLGHBDIH>MFIJKJGKFGFGDEG?JKJGIAGHIEM>CCECKBGKKNJWABKIIOQLM?JCEGJHDAFEGIIIACEIJMEQMKNDRLKIPKJPIMLLJSSYOPRMVLMJUKGKLHNMMRJOKQDOJNGGJJJNGIKFNJDIOEBQPQKONIPRXRRUTSPRESNOKTOJNMHQHJOQSLHHOMNPMJSTPLJOOPJLKQKHLOISKLPOUGHPPQPLLHMKITJIOHODOOJLIIOCSKKONKLTPKPQMNNJGFNLFFEIFCDBFEBDEDA@EEGG;CHGGJIICFGNIEDCE?@HHIKFIRGKLNRULQTLJQELMJ?CEEBF=DC>EABNHHFEIGPMINIHOQPHSPRTXQVXOPSRPLJPCPMKTPJSOKEGGLHOIGNMKJQLHQNJLJMOKKNGNOLLUVQPSYSSJOYKRQNKSGDNDKLIRQSGLXLPOKLQOHIWQWLLDJNJWNRPJHIPEGLOKKHLAKHNIITKSLLOHKOHOQIJQKQRTPKLPPFROKNMSMSPRJOONGJIL@EHBFEGDAFE>LJIKIKGJIHLEKFD>HIKCHIHEHGIIKKFTKGIOKTPPOITRCIOEDBGIGCHDGJCABNJJELMNLJPOETRKPSNPPNTRSMQTOTIMHNKHQUJICMHMEEIJLKQROQTNORRUPIGLMNPNPQQJRGNNFSNOSSJSPQNQRKHTIOKMOJMHPLJRMLNNDILJKJFOJRMMJPGKLFNOFLNQPOGCRDLHKPKMIGUNTMIOOMMNLMJQKMJTMUONDBIMJJSSUEHIKJGECKBKA@CLGADHHEGCEIIIIGDHAHCAGGNCEFJFHMPLEIKHKJOOOOLENHJKEKKBHCBEEDECCKQKIGCHJNHDGMNCINKGPROORVTNTNQKJJNLNIGLJKOHJGLAONGGIPFNONINRNKKRKJGHLILSTONPPONHKLMOMKMOOOQLQIUNLOJPFPORAMMTDPNMNMNGJLOFRQOLNQQQGIKOMLJMPMMPKNPLKFOPMMDELJJLMMHLTIZNNJJLKLJJOOMIQOFPMHJJLHKMHJCGDCAA@GGGJIKFKILIOSCHHEJ@EIGFIDCLPJDOPIORROIMILMLSKFDHKEICGCCF=AGHMHKFACJFEIGHHFPPJLSR]QXOMVTRLQQJRMJIWIJHHMNLILPIQSOOQPIONSOOUOPPMOJLFNSMMHKRRMNFOIVWIOHPSRKNRLTRMNRJKSQRRUSJOPQQIHHHKPOJURGMLFMO>LNLMOUIMUHLQLNRHILNLGKIQTGKMLLJUHSOPKQNOUMPIKRMSPOPJJMJEJNDHIDC?HAFEHAIKHMEKOHFDFNDDDMKBECIIGLIEGMKNGRONQKLISLNKLLHLHEIKDLH?HNGGEGFBNLDGDFEOHJJSLPQULVXWRYVPMNMPMKJQOJSLGJPHHDRKQKKNUPPPSP]NKQQWQNNINMDJNLKNRNCHONSOSOONPIRRMURNIQMOMOMRMIOOMOPFMMGJMNIMJNNLNPNJJOGNSJKOKIGJRJBNNNWLCRKKQNLJGLONISGRRNJOONFMOROJVMMMNMKIJRLBCEMDCAAGCMDEMNPHLJFEFPCDMIEIAMDKHERCJIMGPOMUQOINQMLKNIPOUMKDDLHJEHHOEAGK@EOBL>IHI=LLPMRUSQSPNSOPPNTNQPCFDQGRBOFNKNULHPPOOTROSTPRHQKFONJDMSMJUTLMKANKIGNQNLQRHWHQLPKKKTGROOLJKPRLGUKLHLKPHMMMJPNLUIMJSITFTPHRKEKPMPLSNLLKJKMHKQLJKMJSINHJPMTLHPQOIWLOSNHPNEQGGLP:FFCFOHBHONPJIKDJIMGHJ?EM@GCFIAFNIILMFSOPPFEPKQRPPJRQEDQRDQM@JJDHEHJLIP>JDHBEEAJEFIJHJOOTFWSNOVUPNPMHNKPLNOLKFOJPLRQNQMLINPXSQQTNSSTPHJJPIMKQHHLOOLHIHFNMOQRVLPRNIOJLMMNSMFLMUITJFNNHFGFKJMOMQLNLHKMGFMNOJKORPGQFIKKJQLUJEMGMNOMOKCOQPGHKOGRMKOMRMQNNKMKKPNDFKOKDMGCEFIJIIIIIRMQOLDIIIGGEKKGBKGCCHOFGMKLKIFKQLEQRYLPORNVKKJKGIIGADI@KFGDADDBIAAIOHFLHQURPTRRMQVJPSPMMOIEMSMMJHKNKFHMLJNOLUPSLOLVOTQOOSIIONMBMHNQJHMFKLFKTKIOMINTMMJQKGLFLGLLBLMOHOIFTHKNPSPFNKLEOTFOTKKNFGNPLNPFLKROKLPLOKMNIJLHUIFKINOOKOJMMHXNQLLSRMKHJOKFFEIDFEGA>KKIHHNREPFMLNLPPHCAH>EEGEH?MGKIJKLNQUNNGPQIPODPQLQOHPNQKBPKGDL=CBCFEFFKFEGIKFSKPIMSOTOMPNVJHPLOPKDMJKIJMHHGHTNROOLMKULKOMRLPSTTJPNQEEJGFEPOHGHJNLQMJNTKPIJNLMGITMJORHODLKSILHETQQMNJJKLHNGLOHQHRMGOOULKLKDOLLPPVGHIJQENNDGILMMPQPRQQKQLNMOMONRKIMKMFLMIHJEMIIBEHIIPINNIKQTOWFOJNFKBFDGGFFELGHHMKM?QNOQIMHKOPIOJFSRKJPHFIIMNJJOFIEDCBGDIHD?NFLJLHRKUKSMRSSMRWTJMCPPNQKINKGHKKKHJOLXGIOLRTNUXOSNRNQNLDMKGFFKFM?GIPIILQIPVPGNONMWQSPNGPKOKIMMOJQMRSLGJJPMMJONTLJPMOELPKKIKLHLPKPRNJLGQSOOEQLLLNVQJVLHFQOLKLTRKJUJOJHPJPMM@IIHLINEHLIHPMIJNMMLMHJSJ>REIEFCBG@J=JJOOIIJPFMLMNJLJMPIIRFKMIMNEIIKKDKCEIFD@GHCKMAJLHDNJLNWR[P[OMPXMVMMLKNKKMHLPDNKINJKMDGMHNLOSVLQKQWSLWQFPHTRJKEKNHEIDINHNTLMKOROJMRJJENLQMINSLMPRMLLJLQOQJJMKJOHRMOFIMHJQPKQOQLPTUSLFKGJKMJKKQNPLGRNPRHHHNKLRNWQNLMPMLCNICKHIDGDHBEGEHKINMQOTOBKNKQOIHAALFDAMBCIODFLFLKJPLGOIGOKMMHGHJOGRQPOKKCEHHDHLJJBKHAIJGDGIRKPISPQLRSRMRWOUMRNJMKKJGMOILNJIGHFHKHDMCMNRNORMHJOPTKLMKKPOKEBGOCACPHFGLNMMFRUNQSPTOMJKQMRHOLMGOKOMOENLKMLQJMNIDWNRANMLUMLLMNSOOMSMRQMRGKPXNPNNQOKRLPQJKRHJBIHQLKOPOHPMLEHBGAE=FEJKJLKSIOPTSOOQJJFGIGGNEDF>CCEEJJEJIEIKNQJQGNQFNFKDMKLENJKLKLGGJBCIL>JNJMGADICHIRKNVWQUVXQTTMOKWPPMLGQOHJHHJEKKKMGGQEHJBGGEJOKKOMRRNKUOHHNLGJEDJGGPDGDFPNMQIQQNKONNJGLMJPSHNLPISLNMMLLKOUJKOIKORIKOMHPOOOLMHLTOQUPGKHOLRLNMCOMLKMHQKMKPGIQLHKHMCFETGHIHEKEFDJHILFFEJKGJTIJYHPSRLNCOGOAMNFK?FEICHFGPKKCMNHIGAERHDFJBFGJNLLJKOOGHIHQGIGJGECEIKOGDNEJMOOOYVTN]OSTRWSOQIQNQONFIIHEKIKLDLKJLEQNIPQLPULPNQKJOULNGIHFBDDJKFKIIKKPNEEHQNIOFKIPHOHIILGKIMIHSJLLIOPOENOMLQGMTHHOLUMMSOIMFRPLPJLLLPLQKNQIJITKNKRNSKLJJQHPOOOEHHF@JIF>BIFFDNFHCGKJLISOUTSSPNHDKNMIFFJFIAIJANQKMIMRKLQJFNKOCKPHLBINPFFLOPRHGPKSHKALH@FEAJJKKJHIOMLPVVYYUUSTUXOHLQMGLOOIJBOGEKCLFGIKJMJKNINILNJMPINFLPNDACNBIJBJEDHFEMLCNQLFNLJKNFJKLMVPNLLJLMJLNPKUPNZJJKJEPTHNPTQIPHGSOPKROQPLKJRNUPQPMMMMMRIDLOLMMMRNILLOPRPJGNHNFIANCEED@JJONBENDMOMUPYIKMSLGERFCLCAQGFFH@JRKLKIKNLMLUMKDJLFMKDKIJVJTIUPHNLICGDFCMHEFHELEONMLIMQPURTSWVZRQOHINNJTQOHGLFFKDBSCGKLKBMOKJMRLPLORMVIMSGKDKFCBBCBBH>FIKDJLIKLIIILQIPMKLPTMQJNQPMJFIMKLVMOPIMORLNNPLNPKDLNIKLTMOOLNKOTINPNDLKKLTHJTGMROHMGFOJOINOKJIFMHIHFBKBFLB@@GDGMGKNMRUNHJLNKMLALJIGHGFKGGLLOMPJNJSJOJLOILJJOFCOJIFOFNGSMLMILILKFDFGLJGMIMESPJMPMPQYUXWSVOGSSQNRQPMKNJLPEMJGDHDGMDKHPPKHPTTSMVVPMKNNRDDELIGFFGCDNCD@HJNHLHEHDENJIIQKKHNLOLIIQOLOHXKOLGNJOTIKQNMOUNOKQROLRNNUPMNPPNDUSIULGHNTJLLKKPPQENSDMPIJOQIGHKJFH:FL?IHAF?GHKKPOLKNOUMKNHOCJ@IGIGGFFECGIIHKNGNLKQFKLLKLCCJFOEJIRQOPLSMQHNPIREGFBDIHEJL@KKKMLQPOPVSU\QYSPKQMQXFTCMMMKPMFIHAGHKHLHNUISSSPYU[VPLKJHMCGCADICFLFAGNGAIKMFLHPFQHMFPJNSLMNLMRILIMIGJLLOMLQGPRKKSMXRMPNSKMQLKXRLHXOPMPUQGNNORPMOKPHNJGJJKIDJMJKDGKMQGHDFBE@D=BEHGDJGKGKPONKHPOPJHFEGICHLMKIFLNIHLFLQHGOPISMACMGK?KLHKKNPOMSLRLJP@JJEMGKJJJHIHDFIKDJKPMMTTVZ\HWVOMRPPKKOJUDNIEHTGOFLMNQKPNRPLPLR\QWTNUIHPGEEFMJDJFEHDKLGBHKEMCJIHOMCNKTLOPHKKNEQJLFJLTJPKOQJJNNTPLNROQOPLNJNWIPQLMLONSOMNJKNUFNNMONRNLHNRWIMLLNRLMPHGGIGCIAIBCB@BM;BCKOOJLMOQONILKFEIHIDBIFLNCKHFIPFFNNOEJDJKNCELGHQGOIROSYKTQSGLNJJKGCGCIBHFMMIFDKJMJKKLZOURVRNLJMOOHKNOFTGGBJMLBQMMRHLOPQQIXXUUOVNTIMNHGIIILHDEB@CF<A?>IBMFHKJGCNGJGPOHNKTLQSHJNOPFINOPJRRHSQQKILUPRQRIUSHQPRUUINLPQLMMQKUIMJKLRSRJMKHENILTEPHKDFLIEMGGIC@?BB:BDAEDBSIMILPOMCDKDBILBKCENODLEPEGKIIOKUKRNNLRHGIEFLIEDJOOMTMNKNNSNJQIQIGJDBPFJKFIAGMFMPIOPNNNQKOJILNSQMPQPFKKKIKLKHHPJJORIINSQV[PYRTYYRTPGIHIRHKIFAHC?F@?DD>HDGFOMJJJIMTLHQKIQNCCMHNLKQJSMQKMIAMHOTRPONJQQMILRITROUKTWMSJQOMKOPLULPQINJFPMJNIIJFHJFNGKGIKGAJCI9BDCDFDFBFGMGIHNRIGGHHJKDDEEKFDGKJMMLLIIMPOQIGIHKMCB@EJHHFNLHPPFPHKNJIUIIJGH@MLMJEHJJEQCEKNKSNRNLSMSUKIJJJSOHOJLYJJMLQQOOYNNST^VTSPQUVPTMQLQIIAGEFGJ>DA>:D>?DGIGJKHOLPLPIIQONKJNNNNOJHOLQPUKOPLMKQHOKVRVJPMISPRTQQLJOPTOKPFKROSRLPMMILMMEJJKNKIKRNOKIHGHCACC@CC<EDAC@FE>CKKIHITKGTMDCCAFOEMAKBILIJGLQQIKPKCJJNNKJNH;IGLLGQUPOMXGKKQOJFPIMJJLGHHGHKBAAICHKLLNQSLOPOQULJGOVKRIITNMLPJIOMSPSISUW\VVXOXTTKPQPPPMOKMG@AMF?<IFG@BKBGEGJ@KEKMQKMNKKGFKTIKNPGWOFMJHRGFTCLFGMSTPRKTPLSKMOPRLJNQIQSOSSQRPROLWTIJNHLJLRGSITIMNMIPQNPKIGLGE;EFHBBA;>@BIKHLELDGDDKNMMGKJJEJINQPJILLGAIHIHMLIBLN?DDFAIIFDNPNLSHKGJEMLCFAKCHKGEHDE?F>KKMJMLMMPMOINPRIWJNTHNLKQSJOSRNUQTTXNNUQMTOSSXVVMOFLFKMGOGELGGHAFHI>FK8E>DHHDDJJJMJRQTLINMJJOOPOMLQHTGVKKOIOPLUPPVIOPIJPLUQMPMPOJNPVPKLPMKNLJHKRNLQKQMIKRJOGJJQHKIMKJMJDDBLCE;<FABCIKPMFLDKH=BEGAEFIJRHMHPONNPIIKLPEOLMKMRFHKJJBFE>KIMONIRDLJIGEJFQGCJE>KF>HD?C@IDCMFLNONLIGGRIMMRMOKJNMHSMTOOOQHTVJRSKGQVVTSPWNSPKOKMOHEOPQINIJEBCIG@CAEE?CKCJPNPMIWJNJQNLSAOLQFKLNEOVNMGRLTQROEQKNUWMRWULMWWNFUONINKIQSJPPKNKPIVJHGOEHHFCQLFKKPPHHI?@FDM<AGFE?BDCKJHFHCHFLEFGHHM@NJGPKNJFFORJHAMOMNDOUDG?CADDB;I>GHMLFTKGHEHEJGELIHEFLBIMK?=@I>HOGA@GPFPSMLIDJDMJPPOKNKLTUOLMKJPXOJQTONNQUNJMPRQNDMKHMDLEHLMPLFJLGGLBDACFNBDILJOLNHRJKIIPGKOOTRLQTPMLRMKNLPRRSMESGSSFTFNQKKOLPSPUKGMNSLMRNHPLEMMKIMNIEJPPIRJMDNLKJJFFMHDIDH@AJLDAGHBOIFKOEFDG@ILCFOKHPESMTXIIJNROLKKNDKCPBB?KHMGEGMNKKLRILMILLBFCJIHMMJBCJL@BECFKDJMILLPGOMHOMPHOCQNPGLLNNSN[PRVLRMVNTHKQMGRSRQGJSEGLMJEOIRGIWIIKCEDDFIAEBIKFFLQPNTKKQWVUQIKPMINLKISNKQOOULQRTUQSLRKQOOMKPOSQWGQQSNIIMQKKIMQRNPNJLNQKNKKFBJJIMLMDKLMK?DDIIFIJ@JIFBGKJNMMIKEDI;NJMPIHNTIMSRPQLQNNKNKEOFLMD@FCHFJDNEKHCHSFKJNII>MIKBMCI@KDIEI<IGHKJH@MHBSNPPMILSAHKPKMMMGQLPRGOQQPQQOQQGSNQNLJJQMHMJLHLIMKSHQPOLUKEFGII<FDGBGNKREFIMRNTLREOJRMLLKHQFIWVSLPILSQIRKIMOOWTSJSSTQONPQINJFYMSHQPNLFJMMHOMNLTPOILPJLGKKLJHILJKEMJNBEG?EHJHGEBJEE>H@BDIHGFNQPKSLKQTPKKQRLRJNNRKHHHNEBKCNHJNLIJLIKGKKIPNJGD@NMDEA=H<C?>ICAKEIFNKIQKMNJNJWIOQMQMIMHRMOPKORKJUSORNPMTQPOGPMMLHSGJMIHLKMNVPJLIGQ@HGIDJHDMJKKHUMJQRLKNLMMTPSSWOOOYMGNUJRUJMVJLNPSIUQJLKPKMRMMINWLIHSSTJNLPNILOLIMLKOIOCGFHNDMLJTRIPHLHMCI<KHHFKLFAGHGHGNDCCCOEQLGLORQNMQMKGPIJRHJLEIFISJ@GFILFHJMIJIIDLDKHEFHJDDN>GDG>C@D@>EDECCBJKMLELFLJEJLQRJMOORPNJQLMMMNLUGMNRTRINELLRLIHKHIOPOMMNPVISKSIJPLEMFKMDIFNILFRQHHKMQJKLHMGUVIMLROKKWRMRTQPSLWQPPNMKTTPQPOTOONNIMMSMMOWNRHMNJKKKNOMLJINNFMPHKPTHDLOLMLIL?KBIHHJKD>ENEEJFFEFBFFDIJOCPPSTLNLNOQLNKLPPKKPANJGHPEJPKIMENHLGROGKINLDEEBFD@IDDCCDJB@EDIFDECHKMKOJLNPGPNOJMMLUMMSLSOSKTPLMFLPMJPPLGEMFKFMNLJTMNTNNWTKJGLNQCHIH?JENNCNMQKGMKKJNJTPORROHPRRNQMJMFOMKPOQQPQMPKONKPQ[PUMRLJKNMPOKFMEJMMFLIRFGNLNGJOMRNPHOMFTSKLLOHCGKAAP@ELFJHJIC?FMBFBLCKJMOMPRVNLLNPLCONHIKHFGJJNCMOKJ@FOLJJQKGKKMNMPSFLEKIDH@EE@?CEA>ABC<ADJDGMLLIJFPOHNLJLSNPLPPPQIUMJLJQJMKJKPFJNLGTJLHHDMKKNNPSUPXSSJNNKNGIICBMMCHPMLMPPNSINHNJMOJPPRHOONQVHPQJSPJRKONPOVSMRPNLPUOUVPPTMNPKPNRJSIRTMNMMOKDKKRQMNIIMMPKNOLNGTNJKBNPEGFMHIOGIHEKDJNFKJNOKJTRVLQJRONMPOLKRTRENJMJJHDHMHNMSMFRNFKKQKSILK@EKICICAIEAFHDDE>AIJIEEIKJTDJHIQIQJMKNLMQLQLRROOMSFJJMLFDJNHGLRFNEJOGKIROOWSLQLMLMQBJDGKFIDPAHKJFQFLLPQNNKQKNJMTOOMSOLJKRKPVPRJUOSJQJKMJNHIGPMWOUVVOLSPRJJKOROTGLMQFFIMKPOKNNIQPORPVRTKMNMLNNDMGFFGLIHGKCGKGDAEUILQOITPZQOOJOMJNMNENJNDEKOGMKQTENKONLHJJNUGLHFPJQHIGMGJI;GEGIBCHBAEFIGJGCFCHRPLNIHIRRJKRSHWHMVMNPFNQFKKFFKMGJNIFFKIMEGDRLJNPMPRTALIKPDDIGBLKRHJSJTPLJKPLHOQMPIRQLJERQQQKUPV[PLSORJSQPTNNSUTGUQJLPKVHHMSNLKQRMRSOKSTHUPLQTKQLOPRLVPNRQXJTRFOFPTPKILKLFLGLEKKGDPIQRJZQRVROMPQHQNFHGMLHIGLHGLHEDIOJJJNQLRSLONMKSIRMDEKKIFHLL=A>FC?=CJGBHFKEHHIJRKQLPJOKOHQNLOJSNQLKLLPHLODIJGKBQGIINKMELMMHHQIRPLMQIIOG?NHDJCGEGIPNPHLLIFNHKKOFRLQLORQQUIRPIOFVNRLPSNPKMKMRMPHROLMNRTKJEOMKRKLKONSKUJMSJJIMJQXSRPTQQVQQQ[XQJLHMESFISKHSGROLHJJFEKHOMNOIRPPJWJPNQRHNQNHNNRHHMHGKHMLLVNMOLNJHMCNPUWLKMMELB@GJNHD@IGAGFGAHJBNPOIAKHLNJGJGKQPLPQLWMILNNIJQKFQCPHNMHGHMNLMLKINMEHGFOLUKLLHIKLBIJGJDKROCPLOJORLFSJRLTNLOGQMLTOHPONJOFOULNTNQQNMNQOLQOMSCSQJNZOOMPNLAMLHNHIHIOLPJNPKNXSQ\QQTHKTRYKNXIJEIJNLGLKRFCPLIKLJNEPJRRONHQQPKRMQVSIMMLQLJNPKLLMPJMKKHSNOOOXMNQTOYMKJOBKLFIEEMGHJCPGB@IOEGOND>LBFIMJMQMMMPKJNMOQPIWNQKNIROKHPMKNJMDBLGLMDIINMJHHMKSPRLPFMJNGFNDJMQKCFGIGHTPRLLMFKKJOKNQNPMPULONQRKJPLSUFPNMNLMJPJVPPUNOXMJKNOJNSGWLMNIGHUNPKPKPUPUTPRQX\RRNQNNONFFDDBFHNIHSKLTORJPGIQLKTSPSEMPIOKJJHOJNJLOKQGSVIRUSTJSPOPSQR^QJQQPOLJIJKIHHI<MLJHHKDEKBKIDFHGJOJNIHMIJIJNOSQKPJNPNMRSORJSEKKMLKPOJGKMMFKMLNOIEJLNONJKHMGNINIINGJMPUQIJIWHTOYNMJQOMQPOROVLHMSLQIOKLNQJMMQVNJJLPISLKQONKMTMLKLHVRIRQQOJIQGGQHTKPTUQY[PMSNPPVUQLILGSJLLDINKKMPMNIKNRPNNMKNLNHPSPQKLTPQRPKMRLOGSNTHLOJLNVUOOTZWQQRGTPVPYFLKMGQMIOMELFGHJFGKJHNHGQHGRJKLGJKKNJPNEOQPNJSIQHFJJOMMNSJFJELHJFKLMVLAIIPMHFBROOPOMGGSIFDOLKLIRRMMHSRHMIJJILSNKIPRKGQTPNTLQNIMTTSNSMVKQFPSOKJNSHOMNGOFILKJONFMPKSKLHLQKPNLQMSMIPWKLQOQHOEFJKMEOMHAPOSLOJMPMUNJMQRILQJEQROSHGMIIONHOGHOSLPJKKQTJSXRVOVTOTTSMQTNMKINJRTKLJLEILOJADCHFKLPGQNJPQMRHLQPSSMNLKNGORNSPINIKKJMOMIURFEQLTNJRKLAHOIHHKMPJJJOKRPIOMNHININRPNNPJLTGLNNMTNLJNRDHJTSPMLMNPRNLPPHQNLIROHQVLOLNOOKCINMJSRPMSMDIJSXKMRQLRPTXSNUROYILLFGJSLLMPGJBGODGIQSLOLUSIPONXSNPKJPKNWONPKSPPIPKLOJNLLMRTORSSPVXXQ[PNPO[PVONPLKKKKHQQOLJKJGJFJAMJHFUGKQNRMPJNGTNNKMJUWPIMIPJGMJKKNPNKQRNOMQNKMOH?JNLJMIQESHMNSPPLRHLQHMMNLOMNOPQHQSVPOXJQNOLLPNQNNRSTWNKROOLQQRJVNOKORJOPKNLOIMENUPPOKKHEUMJMKKFMPLLKYUKRMYPPNMQOLPFDF@HCMHHANFHQMIMLOMRUYJGQPLLJMKHRYNQNMNNPMKPJNOQQNUOPRQUVTOSZSTQ[XSRTOURIQORFMKNCCLGOIGLIINRONPLFLNINONNLMPLLJOGDQHGFFFPKJKMKLJKIJJSNUMPFSPPHPMJFLJRJKKQLUPVREQISCQRLIQOOGIHIQMOKTILHNPRHNLIJLORPQOLJTMKSSKOKMONMJKITUMPDMFONNJHOCMHIGJIRGHAORRURONRMPTSKOPGKCO=A>DB@;BI>NGMSKNHIPURQLOQQJMRKHMPKLNJHHNLMOMNNGHOPXQSUPQTSTVVVVQUTRTOPQLJSIJOPRUKLHNGMPMIFQKFNMIKIKWOJEMWJKMTNPQPNJLKJPOPKQNHCPFOMTLNKLRTNUQMNMLMEQQKSNPPNOOPQUPPPSPYNJOUJKFPOQJMGSYQJKNNVPQLGMOPLOUWNNRTLSSLLPQMIWNNNNLYGNQHPLMQOGNPLJCSAIIKLNJRSPYYPLXVWPPGCDIMFB>KDBNABEORRRONRLUOQLTJKKSOLNLHMKOPGKSMKFHJNSQPSMTWSUUQZXVVQUWSMSQTUPPTRSHLLKMNLLMSJMLMHLLQNLNPPLQOHLINGEKQMGULPOIOPGGEQMNLIELAMMNOPSRSLQPVROQSLPLVQQTIMTTQVRTNNQQJJOHLLLORLJNGTIOUKMITKVVVNKFNMIOPKKMWOGRPLMKMOJOONPLMQJHEJJQHESFELKNCKMMPPNFPIMWGXWVMVPKJIMELEE?IDELGKJLMTLWMZTORSLODPIJEGGIKHLKHQGLJOUMMFOPKVYUZWUQVQTX[TVXSOSMPTZSXNPILGSTRHOGLRKIJMEINMPPLKQPMNOFONOJLRNKIORQLLGHJQLIJGGGLTUHLKSNOSQTVN\WNRPMZR^QPRZRSMTURJGLSIVMQGRMRJRMIWKGIJNPMQJTPSOEOMPKLSNQSQMUKLWMJNQKLOINFIQMMRPHJPLJLJOUGJMUVSLTNRRUTMSJQPNQLBHHEGA?CMDDAJTPKQMKUQNNPYKPIJNLOOJCHLOIPFLPPMNJIEOORUQZW]MUWVYYRXXSVXNPOPJQOKSLGITSQNPILQSNMNMOJVMSQ[TLLPHNINKNLLQMJJIBQOLNINIHFKLMNNKMSMPWTSTJWMVQTQQOPNPNSSXQWPVVUOUPRPRLUISOMNSUHOIMPRUQMQQQGLVPOPWILRNNQNNJSMILOJLUOPIVIRPJSMGOPOGRIJDIJLGQDNPLJPTTQLQNNGOWLNE=HFDELFDQJDHJGPDRQRSJPRQPQIKFKGSEKQIHPHJINMLNNWONJR]ZTZYN_ZYV_RR\TZSYTPSSNMFNNOINPQMQMNSIMGRKTGKSURQLLPOJINQMSHLOLPNLKNHHOIMJOKDCFLKMKYTXO\VVVWRTQMOXLQXXUQORV[PSXVMRMMNMRNJSNQMPPNULNPIEQNOKNMVNKQMOMNMRQTRGSJKONMPLNUMNPNKNTILMLLPMNLJKUOQNMIMKJMPLJYMRMNKIFFAI?EC<FHNMDQLHQJRSPNXKJRTQRKLNNKHFMKIOHGMHBOLLPMNQQUTSR^^^Z\X`RW\YVWVKLQNLRNMQIJQMJKKSAIRGKKNNKRJQQUPNUKQOKMRFELNKJNNKMKMJRHHMHMGEKNLNQSVWZTSYVVWROP^RTWOWP\QT_[YQSQSVYLPOILIOMLPJMIPHPTLLLQRRQPTRQOPQPNLQQQNWNQHMGKJJCRPOMKRLRJSMPMXKQMFJPILLJUQMPMTMQSRFPLQLPKGIJII@CEGLJJLINQMVJMSNYMGULOLNILKMQFNFKIHCOJHRERHQVNW^WXUXSTX[_WQQUSZLPOOPTLMPVNKLIPJJGOJLQLNHMIKPOPPHNNLLHKJOIPLOTMJHNKKGHEILFDFKJJJUOHQROWXVUVQRKWVSHQWNNVVRVOOVSOLQSNSVNLLMJPHRNPONOMIHQQPJOMNKLKMNPNPSKNSJQRQRLIHHDPKRGBPPDPHNMPGHNMQNPOMPMGKGHGJSKPRGSSEAOHEMIDDQKJBEQHGSRWPROVPIZNONOIHKBIHJBGLKKIHOHLNPNCPO]SQ[Z[ZYWVTW^SWWRWXXRRSPIIGIRJLJLQDPQHONQOHHUKIJNRILHSQOPMNJKMHTFMSMMBNJPHKELIJFNTPUOQWQSWRXVTUUPPSJXKOROYTWMSW[SLUTPMOROORFQMQGENPMMTLPKQGKTQPPLLPRSJNPMQJMKNIGPGPQIKKXKLLOOIPPDIORSJMTFL