P5
160 128
255
QRLNMRONNLOOSUSSOTSNPOPRVTSZXY\[XXPSJLNMRUX_`fa_^\\Zac`UQIMJJNVOGACIF?89LVYRICW^WRLLY\JE@GPNPVY[TUSPLRRHDBDLRSVQQKIIMOJMJDEDOILILIHGDGGFMNPMOMOSRRSSVPNQQMIIMIGHPNKNOMGNKNLQRQUSRSOOQRNTSRX[ZY[Z[YURQJLRUYYbbc``\YW^``_XVOLINNNMIHCACDA@TSQJFGYXQKMKRTGEADLONUZYUWQOMQOKGBHJRSVPLNILHLKJDEGHKLLLJJIGFIGHIKROPOUTOTUUSRQNLLJKLKHGOLKJOLNOMMPSRUUUQTTORPQTTQYUWZY\ZVRRQIJPMUU_^fa^VVYY]`]ZVTMPQNMPOIIDDEEJQRXPTYXUHF=@NYLNICEIKNY][WVSPTSMDEGMTRNQKMJHMLHEDFDKLOOOLKMKIEEINTLOQRRQOVURVQPNJLIGJKJOKLLMJJNNNROQURVTUTRPRSRQVUTVTWZYTSQOMLMOPU]Y]]`\WTV\\_ZVWSQSSQOJKLHEFGFCSX\SW[QL>EGCJSJQOJEGHFPVVUUVRLMIIMLOMLHJIMJHIJGIDEGIGMLQKJHJJIHKKOLRSUQTUUSVOSPOLJMHIFJKIJHNHJMMLOQUSUTUVVTQQQUVWWVTWR[URUOLNNKMORS[_]_ZXVTXYYWURSUTWX[SMJFGFLKQUSLNJWZTRPWNNUKQPPNUH:EPXSTQOKIJJLNIHDCFKKJLHJFHDCBDHLMKLMIICHLNMPMTQTTTTRUUSONOMNNLJEKJEMNKLLOKPPSTTQSVVSSTVSTUUXUZYVTUSRPNNHJLQRUUZ[[VYSVRQWVSQNPWT[ZVJCAKIINLPPJOUOQPQ[UWXRTTURTPDBCGMUWQNKJIGLLKDBBCIKNJIGDGEEGGJLJONNJIJLLMNUQSWWSXWXVUQOPLJLMIIGIGHFKHMJOLOQQTXRVTYRQTRSUTXYWXXWWWQRSPMNMOPOQOTUXWRNRUPSSTPORWWY[XL@DF>AKIMKGKVOBCLRJNV[NNNMTOHCCALUTOLIJIJMIIGC@JIPNKMDCDEDJIJKIOMRLKJJIPTQSURUVXTURVQUQOMLHKNILOCDIILMKKPPQQSYUTTSUUVSYVWY^\]XZTVRMOMONJMLMSOOUTQPRPPNOJSPTWZY]ZPFMHEHLFOOIGSLGOQPMNTUPMKQRUJD:AKPSSQONPQSOQGJJOKQLKLIEGGIKJJMJJJOOPNNRPSQWTUUVUSVTTVTPOPKMJILMLDIBJJJKKTSUSVXWRWSUUTSWZ[Z^a`_[ZRTQUPOQOLOMHNLQPMIJOMJMMRX\XWX[\SORYXW[XQUPNKMGP?49:FHNTU[WTIJNNUZ[WQVVUTSXUOSTPVROLKKJEJQILMHIPNMRPRSQSWTXXYZXWZWRQMOLNQQOLLLNPBE@KKNLMNSWVXYWUVVWXWYX[]a]ca^]YYRURRPPMRGNJJJLMIGHHIKILT\Z\YY^_SUU\`aa`TNMPFIKFB9>?@KHRPVOLHLOU[[W[^ZWWUTTRXU[OSUROJJIIJMJMLKLKPMSQQUSWSVZXXTXZSPTQRQQLOOLNLLQPDEEHJLIPSQUTWT[WVWW]W\Z^_bacc`ZXYURPRSRPNLJEIIKIHGCEFEIJQVZZ[\_]ZTUZ^_VTQOMNFMTJFH96GMNQWPIKQOTV\ZWU[]][RQVXYUWVTQOMLHGIILNNLLKKPTVUUSVUVVXVWWYWXPVTQOPORPNLNPOODCCHIKLOPVZUXYX[WXYXXS_[`_ca`_ZYTNPMMOOROPJJGGIDHEDDCCANRY[[]^daZVVZVXQOOFTRKDRRQP6=GPSTWRGHRLNQXWVS^Z\WWUYVYWXUTULMLCIGHJKKMLKQRTSTVWTUWXWY\XVXVSSSOKMRMQORMPOPAGJHHJLORVTUXUZYVWWYYX\^_bad^\WWQPONNONNPPLJJKLIGGEGBFFJQX]^^[_`[U\VTNTNXXe[VMZTSPMGFLPOQSJKIGKLMSLRY_^`\][ZTWTSSOMJGJGBGLOJOLJROUVWTSVXTTWXYZVUTTRMROPOKOTQLONOBHHKLPPQUYXYY[ZXYXW\YWYa]b^`]_XSNLHNLNPPKNLPNJIDJFGFEFEJTX^_]Z\ZXVWUPNPPW\c[XYQTMUJGGDAHOQQMHCIIMONPUX[`_bbW\VUSLMPJJDIFIHLPMMNPSSXTUTTSYX\WVVWTRURQPLTPNNONMNMSEJHKMLOPTY[V]YXZ]ZYVWVWXX^^\YYRSRLKJLMNRMQPNPJMMJLLGKIKKV]Z^[XYYYUUSILLRVYUNUYSJ=DMQCG7=PRRRFBADKMMLRX]^]a_]YUPORNLNGHGLEHJKKPPMSWXVVVWTVVVTTSTSSTOQTMPMQQOMOPQRLKJMNQQRSVVZ\[TXZVTVXZYWZ]Y[XYUONKNOLOUUSOQUSPOPKPSPRPRTW[ZWXTUWZY[TLIRUVQKOZYKKA@RM<<8:TPKPPID<JJOLKRSW[Z[[VRPPNOLMJIJIKKJPNPPSTRSUUTWTVTVRTSVRTQONQQTSQRMNPOSOJKMPLNORVXYX^UZZXYTTTXXXYWYVRQTQNKOQOQUVTRRRSRTSUUYYX\Z\ZWVSPKKM\^__TVOLNLHGWTJMSMVKIKE@KIOSXVKDIKLKNNNMVUWSRNKNQLMKHKKLKNMONKKTNPTSUTWZSUUWWTWSROSTRSPPRKPRNOPPKMJMORUURWZXYYXTYTTVUWUWUVXXVQOPMMPNRWSZVVUURXUUX^_a^aa^USQNGDEIVaa]YXRHJNKG\WINSUPOJPHBGCQRWVMJMJLGMJJLMRTMNEHHNKKJOJQOMJQNNNKPRSVTUSVTSTVVUXSTORTQRPPQOQQROORQMLNQMPTSVZWZVVUYUTTTUWVUSWTPVSNROONRTYXXUWTUTTXZ^\cccc\\TONMJGGMUZ]YQSSYONLO`]TVDIED@FIISNWUTQJMRKHEGFJGLKLKIFEKKMNONNNOOONPSPOLORTQSSUUWUVXSUOQVTQSSPPVSNTNNRQSLLORSSRWSY[ZYXUVYWYXUTUUPPRRTQOMSOQPMUUXVVYXXYY]^__d`b\VPJGIIFMKSVYTMUVZZTJRk]]WECINADLJVWUUSOMLKDCFFIJJKKKKG@FGJNPQQSPRTPPOOTSPQVQUPWVTSUXUPUUSQTQUOSTRQQPPRPQPSROQQRQXVUX\[ZWXVYTYVUTQUQORLQRORNTPRRQST[Z\[[\`_]afcd[OOGJHKEHNNWRPSY^X_ZQR]XP\IIMIE>CLUUUVSNLIF@DHKKIMMIKKC@BIKOPRUQVORTONSPQQRPSVPORRSSWURRTVUOWRRPOSUVRJMROMPMNTRSQVWSUWVXXYXXWUVWVQNTOQROPMPOMOONSVX[a_[``^bccfa_\UIFGDIGHKOTPUT\^YYSQUa\SYMFJQG=AEVOTURTSJEFDHMKMKOMMKGECFHNQSYWUVUSTSPSTSPQSORNTRSUUVWWVVQWSOTPSSQOQONNNTNPNQOOORSTSVYYYWWWXYXUPRQORONUTOQNNQLNLSU\[cd`e__eb`__VQNGBDDDEJQXVXXXb_]Z]XUV]SPFIICDIIPJKQXZVPEFDJPQLMNQNQIGFGJPPSWT[QRUUSWTPRPSPPOROOPQTQVWTRPVSQROPRLNQORMTQNMKRSQSQRTXXUUYWRVWVVUURSQQQVUQKNLLKLLKPYacccdbbb`caaa]SLKIEKMQPXXVWWX[]_\TYUXUSMIJ@;CKNLIJQX[VTIECLPQUTQPLOKKHJORNWXTXUVVTSVOTRLOONOOOPMQLOVOWUTSRMOOOHNNLOOPNNKMMNMOOQQURTUSZVYV[VWWTVSQSSTSQOPJLHHHLSW_chccdac^^c^^]TNKPR[_`][YYV^\`eYTGIFHJDBM@HPRTKHHJLW]YSLHJRRUTSULKMNHILORWZVWWSSRSSQROLLJIKHMMJPNPNPTSRSUTMLMKKMNOJKOORKKPLQQLNURRQPUSUUVXVXQRQNPORRWTQKILFIKKQX]fdfd``]]^]]ZUROPU]ekheaZXW]be^UNHJJD@HGDABMSKPFEPRY]YPIGJLSWWQKQIIGGJPLTVYUWVTVTSOOSPMLJEEMGKKRLHPQTRNQQPNMMNIKKHJOJLOMPPMJNOPNSPQSXTRTSSVRPRRNSQSTSPQMLLHIHKPX`cfcda\\\^_Z_YXRRWZciih]ZVX\Z]\UTDGG>D;<9AEOLISSYSX_\VMGDFLPUXRLIKJFEHLKOXXYVWUSURSRTMPJJGJIKHKKOMMQMNRPJLKLIJHHJIOOKPMNMOMKQNQPONQNPNMZSPSTQNNPNONRPPNLIHEIINNU]`eab[XWXX]WZUWYUW\cdg`XXXZWUUZVPD>CA@==@DGUQNLQTXYc_QJFEEOMPRMH?DDFCEGNSQSUUTVSQQTPOPOKJHGHHEJDIMPOPOQNKLIJGGFIJJKJMOMPQQOOPNQKNPNOMMOMNQPRQPOMQOONOLMNIJMDIOTUZ\\Y]]XSTTWUXXZ]\YYX]]Z[\\VVPRU[UPHL]TVJMAANJACP]_^][NJNNQQRQTJE>@BDHJKKQQRRVTSVUVWRWSQKJHJKGILDJJLLNPOLLKIHHFFBFLLMRLLQNNQPSOMMOGLMKMNQQOTMNQNMNLOMJLIIJEDKJPOUVW[WWYUTSNSSZ^^`^Y[ZXY[\[ZZWQSRUWYNV[TRRM?NOJGHU_c[WUQOTWZZUQPGA=???GJLQRUSOUXWWXWUXYVRLKFIJJIIHGJINLJMLJHGIJHEGHKILKRPQPQQMQLJKMJIKMJLMPONONPMNKPNHJMIGHEJJMNRVTXVYXTURNNLVV]`d^c_Y\WYVUYZWRPRX\Z[VWKJLMIKJKHGUac]TOTV[YVZVQKE==BEDGGIQPTUVTTXUUY[[UVQKOIHJLHJJLKIMNOMKHKIGIEGFFHKLLKNQRUPNOOJILFGKKIIQLMSPOMKLJOLKJLMLGEFJJPSVWVUZVVONKHMRTX[\a_^YUSSQU[]TRRUXZVZWVSPKKJJLMLCT\b^PKKRZY[VUUMIDGFIEDILPURUUSXXZ]]Z\XVSQOMNLLMHMJNKMMOMOLMJHAGFGFIOMMNNTSSNQNKKIHIFFJFLKOPPPMOMMMLKIJNIMJHJKKMRTWWYWTTSOKOMNRVW``__YSKONRVVUY\\RMRNKFPVULKRX`aVPMTOHCIMSWZ\WQHJJJKJINJJONUSWTW\]\\^ZXUTRPLLRQLMNNKPLPNQLJGIEHCACBIHKJJMUSTVPKKKKJFFJGLKIOLLQKOPLKNJIIFJJHFGGKMNQUTSTXUVONMOQQSXZ]a]VRMJKKPQV_ccNKQN@?QNTNST[d_ZVPWPEFJNVZ^bUQOTRQQQLFILLQSSUWWY]\\X[YURPONOQMOOOQKPKTQQOIJLGKGHDHFHIKMIUSQKPPLJKDCJGFJHLNNPPPPOMOLFLHLLBGHGJGILQNQSWYTTSSSOTRSTYX_]TSTOJKRP]_b`NFIFGDFKOMNJZXYT_]YPJDFNU^b_XVTXSSUPLIMINRPUXY[Zb][]Z[TRPSOPLSQQPOQRQQRRQMLIHKEHHGFKIKNGSURQJNLKHFGCEEHONHLONPPNSMLLGJIHHIEFIKEJMPOSXRVXRTSTUTRT\XYZ[RVURNMPX`a_ICGGNHF?GEDJWYWV[WYOJKPPWTYYTWTTURSKFKJQPVURSV[]\ZY_WYSSRQPRPQQPPOQTSQUOPPNKHKEGIJFLMIIIQSQOLKLIIGFCDJGJOJORQOTQONMKIIEJGLHFGKFKKOTSWXVYXVVW[XRTUU\XXWTTQRVVZZZTBCNKIAB@L@FKQRV[TLRRPMOTSOPTUSUWVPLIGFIMPQTTUXY[_X[XWUVURRMOQQQTSRRSSTROOPPLKFKHGKJHKHHHQOSPKMJDFDFCECDIIIHPORQMTMKHKFIKIMGGHGJGKPVVUWUXZ[WZXUWQTRTTVTRUPWYVZUPMCBIDJH@CMIKFUQ[_MDLONMRQLIMQPQTVYLRIDFFKPSUTWXZZ\Z\YUSRQTPPRUPSPNVTTVUVSURQNOKJGJIHEHFHHTTOMMMIFEEBEFGFGKONRVPTVTPLLMIIKLKJJLGFKMPQQSRVWZ[YVWUWVSTTPVPNRPTWVQQUM?<B??CJPLM?EZebbXPRVROQMQKPSTSTUMKIJEBEGPRSQUYWY[XZSUSOOPQMOLSSRRRPUPSVQRPSOPLMIJGHIHGHGTNRSNKHIGGGCAHJJNNSUQTRSPQQKKMLNMQOPNKNMNOTUVUUXWWVVSRTVVWZTPOSSRQQMIHIJA>CI<GSQPG>DVf]ZYTTUUMIOONSZPOVQNNIIBEDILJSSUYZX\WVPNOQOQNPOOSRPQQPSTUTSTQSQPNOJMKLHKIEFNQNMLNHEFFGEDGEHJPV[SVVTUQMLLJOMNPUUPMOLOPMSURUXVZSRMSUUW]c\VRYTLIKFCD;;FQSP<=POF?ELNSMKSQNLCBEENNUWTRSMEGEIEHGIKLNRR\WZRRRJLKJLPLMOLSOORRQRRUNYXTUPPPMMKIILJGGHNNPNIMHJDCHEDIJKLQRUWXZWUTPMLMLRTTVWTSPOPOOLRSSVQRLOPPSXZ`^\PTRRGFHDBB@@OWUN9?DSEFNKQTIFNJJFA9CCJPTVWROICEFGDEIHJJMOSXYZUTMGHIHIMLQQSOPUNPQQOVVWZTUQQONNMMLHGFEENNMMJKLHCDGIDHLOPSRXTXXZYSUNMMSSVWXWXXPLNLONOSPRPMOLORNSX^^USSSOJBFEDF?EJS`XJHGPJDFEROFIOOMMBBEJMOOTTPPKJEHIJKGIKEKOTYUUNLLFIHIGJLPNOPRQPPQQRSSUTXYSTOMLLKHGIHHFPNOKJJHFFFICDEJOPSTSXYWURUSTPRPRVWX[TSQQNKONPNUNOMMPSRRSRQSPQPTXNIILKLE@MRb_UCJJI?CELKHEHMQKIGGGIJNNUQJKGNILLONNKNMNRTTPOLGEEFFHKMPPPQPNMQOOOTPRUZTUSRKOLKJKDLIGJLJKHKGKDCDGFIQLNNUTTWXX[TVOUTRWX[XYWTSOONPPQSSJHMKNSPOQOQKQQTWVQNJIOWMJXU[]IDSOGI@?LNRL@DMJIKOH>BGJLMOKILJNQRUMNIGLQRSQMGHEEGDFJJNMQRPMPJKHOLPRRVNUVMKOLINEFGFMIOLHJGIJFLHGHKMPMPTW[VUVSVOPUVTUY\ZYXPTNMJLMPSSQLMIMNSSQPKNOPTYSOKDHSVTNX`d_HLRUJH<9DKZO:<BINTOF9:?GGKJMLKMPOOUNMHILRSQOMGHEEIFHNNKRMPQMJOKOMPQORSRPOOKOILJKIJLGNKMJMHHJHIIGGOLLOQVVVTUVVTRRORSTTWYUTQPNNHLONRRQRIIORQYVOKLKVUWRKGILY[_\_c_THECH>>>9HMWL=:BNTUPIC?@C@DLOQRKNTTTQOJNLNPOOMJJEHIEJHLLRQMPKNLQMKONNNOSOOLMONHIIFGIHNKNLNGILKMMJNKMIUQVSWRUPNRROOQSRUTWTRNNMJLKKNOOSSRPRUSSRRNLLOPMNKMPRST[Z[_VMHCBJ928:LQYQ?@GPSUMHIFGLFDGKPQNPPUVUONMPQRRONOPJMLNFKMLNNOMOLMMLQRNKOQMHNJOILLPIIFGHLJMMHLHEHJKKLROQQVUTSVTRMPLMKNPOOUPPMNKIFEGFKMQSWZZWWVVRPNHFGAFIOROQRKIIMVDFUVQPICAABALRKJNVURPLTSXSOG@JKMPSRYXUTNRKNQPQSRQQRNOMKNKKONJIIJMLPONNNNMGKFJJMJGKPIHHNKKOMQMLJFLLOQQRTSSSVPROQJLGKJNOMPMQJILIKDGFEGIQ[\\ZYWSQQPKEDDAGQVPNKCDGPKCDUXWULIFCAATUIKPUWVJSZ^`\MHDFIKMOSVWUVMQIQNSRZXYZVRPQSKKLPLKLGMLPNORTQKKLGIKFJIKHHINJMNSMOJPQMOPNQLQQQRSTTLOOPIIJMLFNONNIIGJIHCIDEFKPY``^ZYWOROKHGAEIRQOHD>FKIOFO^XXTKBEJLOORKRSWVUHQXbdXQKIHMMSPPPVTRQPPOQSSZZX\XYURNPKIKLIIJNOMRQQQOKHJJHJJILKLKLIJJONKLMLMLNMPLPNPNLRVOQPQIJHGIJJJKMQIJJJMNFFDEDHNY^_]YXUURSRLPLPNUQOF>BENNQRQ[aU]MIHGDJPSUUZUVPMSW[\YQOPPNNOSQNQOOMLHQQMUT[Z\]ZWWUNLIHEJJMNROSOPPOKJFJKIJJJKPNMOLKMMNOKKLKMMMPQMQSSQQPNPJLINFEDLIOOMOJKIEKIFCFCDPT[`_YXWVUSSSRRUS^YOKMSPPPT[]^ib[[VQH=@EEU[VRPRQSSTQTLPLPMOPPMLMIKNLMNMPTTV]\ZZUTPLJKLKGPMKPPOOKQJMKJHHEFJJLLMIKJNNMJMNNNKPPNMRNRWRTUPSPPJGGFHCHLIQRKIJHLGHGFCAJJVZ]_WUTTTWVWTYX[\_QMSWXXS[YZgimgZQTN<=JDZ\UPQQXRRMPJGGMJPTQLMHFJJJKMLNPRW[^Y^[[XMQMJLJKKIOPOQLNPMMKMFHHHGLJLLKLPMOPNMMLKNPOLNONQORRRTPPMNLFGDIFJLRQMOJMOIHFEEEFOQ[]]XSQRSQQS][b\ZWQMSTUSRQX_\bedMRHJ7<POZacZWSVPHHLMKLENQTRSPNLMJKLJNMNRSYZ]_XYRSLMMMJNMLKMKKPPOMIHIGLFLJKJMLRKMOKNMNMNPQLLRPNOOPUQVSVSOPJIDEHJLPNVTQMNLHMGDFHHHVVYWOINQUQNR[ZXWXXOLXVQRMQ\ZWWZTHPFFE=OLUX_Z[XPNFKKKHFEDLMVRONMNPNNPNKMPVUXZ\[USTQQSNNNNKMLIMLNNOIIHJHHKJHPMLLJMPRPIPJMPMOLNMPQQSUVUQRQNQLLJJKIORSRTRKKKHHHGEGKKOVRNILKMPOOKVSUTSVLIV\TUKMWRQ[TVURCEWUQNLTVSYXQOLKLMFFBFKQMNSPQOOQPRMQPTVXVWWWXXUVSROOMLJOJKIJMMMJJILLKLHKMMKLLLNONIMJJNHJKLQORRSTVWSRRQOMQMMKLMQWVVOQOLGGGIMKHNLQROIEGLOQHKKNXQQNIJ\\WQMKQLSTTVIEBB]SQTLPSSTUTOMIKJGHDFJLMQTORQQVTVUQRRTTWWUYXUVOSVSLNLLLIHHIKIMJGIKGHKKKKKLIINNPJOIIJKLJJLPRQRUSVRTUSOMPJMQPNQRRUUTNLJJIJIGIMLQKNNEDBJJMIFGSTVWQGKSRNMNQLNSXO\WMDLRWRMIIHLRZTQJEHGDAGHOPSRNPQORWVVTSUTTTWUURTVTSWUUPLNLMICHFGMKGKJGNHLJHLLNJKJPOMLMIIKKKIOONQTSRUUPSQQQORMGNNORTVSQMKNHKIHFJKIOKOJDGGJPLHCHMQVVRMOSSOKNMLNTQOYVI?MSMRNLHHMTVZOGDMH??EGNOMSORPQTQVQSNTTUWXWWRUTTUQQQMNLKKIGIJFMJLIKNFJLJJJKKFMLOMLKMFKJIONKMNNOOUSTPOQOQOKNNPPQQVTSPNMJKJGGIIIHHLILKFHJQKIDDLNTTTU[XYUQRVIHBFADE9:DZXJKPPPQUZYTIHLJCECFMNRURONORNQUSSUTTWWSXVSUVSOQRMPOLKHJLKHIKJKFKHKLIIJHKJLILPPNILFIJILKINMNRMPPRTRQMMLNMRQWUSTSNQNJJIEEJEJFHKMHIIILONHILHIJQQVVOVXURROODB>984>IYPFISTRVSRSSJGJIB?EHKJORMMNJLNNNLPTSTSTUWUUVTPOQVVQNNKIJHIFJOLLMNLLMJKKJHIMLOMMHKLMKKKJNMQLOTNQTTQNNOOOOPRVVQOQPPQIKIKGFHMJIJNKOIJKLRTMKHGGKRUQONJQTRMNG=>ALGIAKYTFFLSVTOLMLGDCIDDJKLQOKNMMMQMKJOPPRRTUWRXZSRRPTTRTMNPLQILJLMOJQLLLKMMMKMLLIMNROLLLMMIKKNKLPNPTQQRTPQLMOQRSSTSNROLLNLKKHGGHFJPPSNKGPVSSLHIILUXOIHEPROPIG@A?KQO@MURPPJQVQJKJKHDJJEHIRPMOILJMLLMKKORPPOQSVVXVTQPNQQPQRNOLLJNPPOMJKLMJNNLKNMMMMOMPOMPPNLNOOPNNOQQOPQPMRMPNNLRUSTMRQOOQPKNHKLOLNNNTMQMPNPTRRPLMRQSQPLMROPROQNNNUPPNPPPQMNOTROMLNKMJMLJQOQMRLNMMQPMOPMPOSQNRRRSPQTRTPORNOMOJKMNLPNLPJKMONMNMKRLKMOPRSMQQKPOPQMRNRQPOSQRROMPOSQPSRQPONPQMMMNMMLMOPPQQNTOPOVQSPPPRRPQQOQNLPOTQNMQLNMNOSNSNQNQOPPNLONRKSMQMONPMPONOPONKLQMNMQRRSPSTPQQOPPORQQQPLLLOLQROQOJPNOKJOJKPMOQMRNQOKNOLORMNNRPPLSOOMPPPORMTQQORRMQMNMPJPROPRSQQNOOOPKNOSMNMPQSSPRNNOONRSQOOPQOOQNLONOOQPMMRRPOOOSOPNPNOPNMRPLQROQQOUSQPPSMRPPQPPKQMRNPQPNLQMQOLQOKNNOOONOLLJMONPOOONNOMPOMRPRPRNPORSRMOQRRSQQPMPOMOROMRQQRPPSMPRPMQNPOPRPNSQNPQQPRQTQLOOMPNORQOOSNNQOQOPRUNONONPPNPNSNQQQOOPPPOROROOONONPOSRSQPOPNPPOPSPNPNMOPQNNOPNPNONQLMNNRQTPONOMQPNOONPMRROOSRRPMONRQPPOPTQRPSPQTQTONOOLPNNNORNQRNNNNQSRROPNMROKPQSRRMRRNKRQPOULQQMKRPPRPNNQSNSPPQOOPMORPPNOPPMRPPRQOPPOPQPPQNPQMRONTKQRPOMNROMROOPONLOSRQOQPNRQNONMLPRNQPPSPNOOPPRORTUPQPSQOPQROQNUNOMMQRQRPQQMQPUNTNROPOPRRMPPMPTPLQROOPPNQRQSPRPMQMLQMTMMSQNRPPPJSOPMPPOPNPPOMNSMMPQNOOPQOPPROPQNMPPNMROPQQQOPOORQKMRQORQLSPSOPQMTOMQPQQOOOQNMNQPUQPQSQQPPRSOOQSQPPOMOPOPNMPOONPMNIQRPPPNMQRKLLRQQONLOQQPQQNQLONNQQROPOONOPPOPQNOPRQONOMPQOORJQOMQPNONNOOPRQQPNROPRROPNMQPMOPQQNTNSJNLOQOOMQQNMNNOMSRRORMRRNOPPNORQQOPQRLPTOQOQONNRPOOQQPNMOOQRNUQNRQNOLPOPOOPNNQROOOPLPOQPOPQMQPOQLPSMRPQOQOPPMPRNMMORMNPNRQMQNQSNPPQPNOSSNNOQNUPNQOPQNOPPMPOPJSMNSRPNNSPORRRPQRRSSSPORPRPNTNQNRRNPLQPPQNOQNRRNQTPOMNQLOORPSOSQPPQPOPROSSNQNSLQQQQRSNQNPSLMPQQPRMPMTPRROPPPUPNPQTPMNRPNPPOPRONPRNQQPOPQOQORLOMOPSQPMOSOMQRPQLPSRQQNNQQPTQNRNQNMMRPSPMNPNRRRQNONPOOLPOQNRQLRMOOPRPRRQMSRQRNRPSQMROOQJQQQSPUOTSPRPOQMRQOSORPPSRPOOQNOMPRPRPPQQOROSKPPMPOMORSRSMLPNPONQPSPRTOTPNPPQMRQQONRRQNRLQPNOPPQPQMSPMNOQPQQOQPMONQTONMQMQQPRRRNONQTQOPQOMOPPRRNPNQOSMPRPLRPOKRROOQPPRQQPMOSOPNPQPSOQMQSOOOPPPSQOOQMPPQQRPRNOQRONOQORQPPPPPRSNNPQONNPNPPOPQORUOOLPSQPTQOROOUQMNRSPPRPONOORPNQONQMPPPPRNPPPNKQSPNPQQPPNOQQRRPSRMQOSORNQNQPQOSNNNQRPMRNPQQSONPPPOPQPRPMSONORSOQSPPOSMNRQSPMQROOQOPNQOSTPNQROOSOONOPRPNRLQOSNPNNQPOONOPOQQNKPOPNOORQSRRMNNPPQORQSSONPNQPSNOSNPNLPPNOSOPTPOTPOSOOMJPPPPKPMQUOPONNPSNPMPOSNQNQQMMNPPOTSMKNSQNRRQNPQNPQOQPOPSRPROOPSQSONNQNQRNRPMNPMQPQLSQPNRMOPOQQNSPUMMMNOSLSTQPPNPPLRNQNQOPOORNOQQNINMNPPQQNRQPQPRQNPSPPSTRPRTORQQQNQQMOVROQNMPOQSOOOOPSPONPROJNROLOPPMRQPUOLOSOQRNMQPPQOPPRQRSMKRQPOPPQQMPNRMQPMRLRRQQOOOURMOPONKRPOQNOQNQOOPMOTQLSSNOQOROOSNSNNMSSQQPPTOOTOOPOROORSQPRQNNORNPQORROPQLPLTOOSRONNRQNNPQQSPQNQRTRMONOOQKRMQOSOSRPVONPPRNNTQSQQORPPOQLQOQNNOLSLPNPONQQOONQPONQPQPQQQMOPSNOPMONPSPOPNRPTNRSMQRMPRPNOMOQOKQONQPROLOQQPONSTPQRPPOSPQRONROOSSQQRQPOQPPPNOQOPSQPMPRPOSRPOMPPOPROQQONMSNPPRSOQNOMOQLNLPOPLSNNMPSRQNQOPORPNQPVSOQSLMORSOOPMRNPUQPMSSPORNROLPRPTPMRQPNRSPONPPPUQROMUOPOMOQOSRQRSPSNOPNNPQORMROSRMQQQQOMQOMQMPQONQRNSOPNLLOPPQPQPMRQNQRQQPQQOQNNPONNNOPNOOQNPPQNQQTNPLQSORQQQQPOQSQOSNROOMPMQMOQPQRQOPKTNQNQRMQONURPPMOROOPMSORMQSOLQMQQQRMOSROKRSQOQMNPQPQORPMNNQSOSPRMPRNOMQTRQNSOTQNRMQPMQRPOROQNQRSLQQMPNTLQSTNPSNLQPOPRQQOTPLOQOMNNPLONPQPQPOPMSLRQRQQRQRNPOMNRMPROOQLRPQRQPQOPQINSRONSQQQOLPQROQOQNRNKROJOOOSORONRSLNMOOQORORMOOQQRNQQPRTOSOPQOSNOSPPMLSORSMNROMQSNQQNPSMMMPPRQOPQPPPPQQQKQRQORQSRPNRNOOUOPPPQPIMOQPJOQQROOPRNSPQPRSOLMOPOPPPRKNRPNPPLNQRSLQOPPPNNMMTPOPPQOPOTRPPPQLRRNRNRPPPKRRMNNNNRNTONUORNNQLPQLNOQQQPQSNPMNPNPQQPQRROOMPNNPQRRRNRQQMQLPTPRPMSNROMNSORQPSOMPQRTPQOQSNPTVQPPRTPQQPPNQMQTRTMONTOMOOPMPONJNQSOPORUSNMNQQRQPQLPPNRNLQPOPNMQRRMPSPQNRNPTRPPQQQQQPOPMPTOLNPONORPMRRRQQTSOONPRROORQOQQSTOPMNRQSQOSRQORLQPKOQQQPQJLORPTROPQPRNPOOQOMOORRSOQSNNPPOQNPTMROPNPMRPOONPMPQQONSPPLOPOQLQNQQQMQOOQNSQORLQRNROMPOLSOPRSSOQUQTOPSPMLNPPPNNPROSQPPOSOOPRNNOPQOMPMROPSSQRPOSONNOQONSQQPRMQOQNQNONOOUOPQOQMRRNOQRORQRRNQQORUPQOSOSNOPQOQQPLNOTNUNLOPQPOOOMNPMOQQRSOPPQPUPSPPQRPOTSQPRRSMQNSPTNNPROORPPPOUNRROQOQTRPOMOONOOQNKQTQRNTMLNLQVPQRPPPRPOOPSLNOQPNNMNROPNKPONPOPORMNNONLPOPSNRQOSNQNSMNOSONOSQSROPQOPQLSNNPPQOPMRPOPQOMLRMOPRNMPPPPPOMQQRQONNPRQKRRNQPRPPPQRRPUTNTSSRTNLLROPQPOQRPNPQSOJQOOOQNQSNOOQORPONORNMQTPOOOQNLTNNPPNPROPOJRQNOOQTMQNRQLNRNNRPQQRONSPOONNPNQPORQQQSTOROLRSOQOSRQPQPSPPKQOQPPNOPPOQNPOQRORLONPOQQQOOMROPRONQOOPMQPNPSSRQOSMOQOOPOMPROOQNOSRMLQOTQSOOQONPTLPQOQPSPVSMOQOOSROQPOLMOSPLSOSPSTRPPPMQKQOPMQOQTRPPRQQOQNSMNPNNPPSORMOQNPPQRMQSNRPPLLRRSQOOOSMTPPNQNOLPQSPQROONOQSRPQMRSOSSNUOQPQRSQRQQORPROLNNPPPTRPOTQOQPRQSPQNQKTNPSONNSPRNPOMPPQSPRPMNPQQROMRQQORUQKQNNKQQORQRPQOTRPRRNPMNQOPSLQQROPQMPOSQNQQOQQQSPPPSOPNNQUPOPQOQMMPROQROQLNVRMPOJOQONSPOPMRQMQNONQTTRQPQPQRPPNMROSMPRMOPQTUPNOKPONPOSOQQQOPSTQQRNNQMRPQPMNPRPQRRPRPQSQPPORNTOQNQOQNRTLQPRTSPSRRQPMNQOPSPPORSPPQPPQOOSPQQPLRPRMSSMPONQNMNPLLSSTNROPMSQNMOQRROPRQPQOQOPQONPRPQONRQQTRRVKPPMLQPRNNORPNNKRSMRNSROMOQTOPPPQKPPROPSOPQPPPOPPMPQQQQLORPOPPQORSOWOQNLPPSQNTQRPPUPOPPOMRRQQPNPNPROLPNPNPOQONPOPPQNORRSQOPQQORTRQNUSPURNPTSSQPPRNNNTNPUSQPQQQOPQQNPRPPOOLOOORRNOPWPKPNPUPLQSNONQRNQMOPPOQONRMOKPPQQPTPRPONNPPNQPTQNROSQPNMOMRRPORORNRQPPPQISQQPRPSOQLRPQURPQROPPSPPNOKNRPPOPQQRQMOOQPMMSROSNPSQSOONQUROOOSOQROMRPOVTQONNNQNONQPOSMPPOSMQROMRNRRNQNRNQNROPRMRTRNUMRQSOOSRPNPOPNMRQQOQOORLPMQSQPOQRLNQORNQOMPQNNPNPROSQROMOORPMRQVNMROOOOMPSPOKQRQQNNQQUPQRONOPQNQROPQPMPNRUPPOQLOPMNPQNQNQNMQNNRNRQOQOMPRKRPOPLOPNSONPRQQPPNQNPPNQSLRPNNPSMRSRPVUOPOMOOROLNOOPSNMOLNOPPOOQPPOORQQMNOQNQPKRSQNOPQQROSNROMMPUNQPSRPOPQRROPOOPNSOSTVNNQSJNNNSMOOOQQOPOQQPPPSLMPQRROPORONSSPPQQSPSPUQPORNQPPRPRORQPRQQPQOMPRONSONNQNSQOQORRNMNPQMROQRSOSPOOOQPQROROSNRNOSRQRNROMMPPSOPOOQPNNNNSROPMQRPNSPOQOORNOQPOROPQQRLPRNONOQPPQQOQONSNRPPPPOPMQPQNQONRNNTOPOQPQNPSOPRPRPRROSNQRQOQLMNONSOPPROVQOOROQMOPORONPQPMQQPLRRRSRMNOOONOMOQSPOPNOORONQMNOPMORROLOKPQOSLSQTQMQPROQOPQPMRNQPKPQQONPPQNORRRPNPOPOTPSMSRPNQOPNQOPRPOSRLQNNRPKMPRPSNOPPPQRRLORONUORPPQRMQOTPSTPQQSROMROPQMNQNSPTQORONQOQSPQOQOSQNQNORNQRPOLQQOLOONOMOMRVOOOQQPPNONPORPPQNNQSRQRPPLNNSNOTQPRPPQRRTQMQPPPPNOPROPQQQONNQSPNQLNNNPQMPMNMPSOPSQRPRMOQOPSQPNRQPPRPNRRNRSOOQMRPVSPMQRNPPNRPPOMONQNQQSONOMPTNSQORTSOPOPORTQROLPRTRSPMPPMOOQPQPRNMNSSSPRSMPQNOPNQQTRONPORPOQOPMPPRNOTNPOOSUQPONQRPOPMOPPPOPPTIQRQPRQRRQMSMMMQQMPPNURQPQRRQRPPQNNQQOOSPMPLQSNQTPRNOPMQOPMQOMQORPMPPRMRRQTPPRRPSOLOOPSPNSRSPMSLNOOPQNPSPPSQMPPSOQNSPPPKQPPNNSQPPQLOPNQMLQTQOMNSPQPNNPPMPTPTRRQLMOOQROQOPOQOMSOOMQOUMROMRQONPSNQQNOPSNQPOPQNMOQRPOPRORPQRRNQNSSRSQPQORPOOPQRPQORROPOLQQNOOSRTMQORQMOPLRMQQOPMPMONPPMPQPMPPMMNRORQTNRRPOQROPQRNRNTPPONSOOROLSTRPKQQMMRMQQQRQOPOOOTSOOQQOOOLJRPMOPQQONUPMPPPOQNMQORMOONPNRLNONQSQQPNQPRSNNOTPOPQPSONRNQSUPUQPOOOPPOPOPPMOPRQROOOQPRNROPOSOOMTQRRMNNQQNNSOOQPQRPRRTPUOSQPQMQPKSNTORRNQOSRNMQOTNLQNNOQMTQRQRPOMOOQSNQOQPRNNPQQROQNORLRPQPTPOSQNNOOOQRPNRMQLSQLQRRKQPPQNPLOOQSPQRQPNPOOPNPNOOOQNMPOQRQUROQORQOOMQRKRORTNOQPRSNSRPOPOQUOOMOOONRPROONRPQQONSQMPRQNPRMRNPLNQNOSRWOPVTQPPONQOQQPNPQONJLMRQMOORRRNJMQKPSPTNQQNNPNRPOONPQSOONLPSNQONTNOSMRSSOORPLPMMONQRMTTQNOPMQPPPNRSQPMMRQOPRRPQRNKNNQNPMSSSQQPQOQRPPPPMQRRPLPOQUQQLONONPOOQQOQOMLRORROPSONMQRRTSRPLMORROSNQQUSPOSORPMPNLRPQMQTRPPNQRNTOPOOMQTPNMOPNQSOSNQPLQOPOOQSSNQNPSTQQQQOPRPQSNORSONNQNQRQLPNOORNQPSQQPNOQRPNONRSSSLRPRTQOQOMRRNRMNORPNNQNNQQPRNNRMRMPRRQQNPNUPPORSNPLONQPPMQPNPNOQOOQORMRRRQQRNLNQQQMRPQOPPPQOOORTPOQNROMTPSMOPRRPMUPPPNPNONPPQSNSOROQPRNOPTLPONQNPSSOLQMPQRNQRQMOOROPOPQMRPRQQPRRKOQMOTPPQQMTLQPOMSROOQSPQOQOQLOQRQLMPPMQRONPQMQNNRSNUQOORPNOOOQQOOQRPRPPOTPQONNTNQPPQPMTQOONONPPNLORMPQUPQSOPOPPURQPMRNOPOOMSLQQPSNPOPQPRPPQOPVHKTTNPVUPLNRPMSORPTQSSPTPRPPPLNPPNOPQNKTPPNRQNPNRPQMPNPUONOOSQQTRKPQUNOPPONQQQPOMRSLPLMQNTQMNNSPQSQQNSOPQQPNQNRQPLQOOSSONOPQRQNPOOQQSUQPOPPQQMSNQPOPPQOPMOPRNOUPTNQROQMQQMMNLONMSPTQMRMLQPSMNQKRNPPPMPPNPNQRROQPPOQQOPPOMSPQNOQRRMRQOSNMOPRQOOQQPROQSOMNNMPSOOQRPQOQQPRPQNQMPNPNNSMOORRMRPPPPSOQRQONNSNPLRQONSROPRQNMQPPRQPRPOPRPQPOPONPOQMTOQPSONLPMRNQSOOLRPPQROPONMQUPMONOPQNOPMMQMTRQOPMQNRPMSQMQORQRPQQRQPMNRPOONONRPQMQSPPOPPPQQPPPNPMRRPPQRTSROMOQQQNQNPQQOJUQRPONRNPNRNPNPOKLPNRGTMPLOPPOPPSPMROPPPORKOPOROLPQQQMPOQSOPRRPPNOPMUQRPQPPSQPOPSPOOSNQQRPMRQOPPOPLRRRQNONOROPSPQQQNOOQPSPLOPSRRPQUNQQPPTOMQSMNOOPLMPNQRPRNNQNPQRLSPMNPOPQOMQOSQOQRPRPRMRNNQOQRQOQNPLPNQOPNQOONPUSPNOPQOOSQOQMPQRQTPUNQSSONOORLONJQRQRPQNQORQRQNQPNQRMPROPOTROOROPMPRQPQNMMPSORNNOOMQOSPNRQNQQNQKNNLMRRRPNQMPRNSPQRORNOQPNPOPNPPOTRUMOQPQRQQQRPRROPQOPOTQQMUMMQOQMQOOMRRMRUOQNOQQJMPMRQQPNPSOPNOQONPOOPPNPMMNNOPOMPPRRORNSQOOMKNRRPPQQQQMRPMNOMMQQNPOPPPPPPPNOOURQPRMQOOSKSLRPRQNPQQMRNQLQRPRSRPRTONMRRPPQPRPNROPMSONRNRTRNMRQNMNRPTOQONQRRNSPRMNSNPNPRRNPQTOORQPQOUQRRPQNNNPONRLSPSNPPPSOPMNPRRQOQQTMORQRLTOPPPNQQOPNPOOPMSTOORONQRQQQONQPOPOQROMQKNPOOPPPNPQMRPQNQPNOSRKPOQPOQNPOPPPNTPOMQOQPPSOQKORQQQNONMLNSQNPMNPSQLRNLMNNNOQONURRNMPNQPITNPQUMNQOOMOPQRQRSOSQNPPPNRTPNNQQSPOQNOPQSQMRQPNRQRQPOROPQQPPPOPONSSNMQSTQQMQPRPPQSLTPMRNPSSRQQPQPOOMQPPNNOTPLTNOPRQNOSRMNQQSTLQNSNSURNMOTMOMPORNSRPONQTROQOQQOSQOOROOROQQOOLQOPOPPOPRVROPNQMNPMNROROQQOOPQRPQQNPPNPOPQSNPOOKPRSROPPSROOPPQQNSUOQNRSQONPMPNUNRLPNNOQROPQPLQOPQQSOOSPQNLQNNTOQQOQMQSPPPNRPPOMTPSNPPNPTRNONORPNSOPRNNNMRPSSROOMNPROSONOQNKRLMTQNOQSQPMLNMPRPPNOQQJQPPPRNQPPTPKQRQROQPQPPONQTPPOQSRROPNQPRRNONPMTONNQQPPUQQNOQONONPMPQSOPNRRRRNTOORQRPMQNOOQOTSQQPOONOPPORRNNNPPONMPMPRPPOQRMNOLROPQNQMRNMJPTPOSNLQQNOOPOPRRQNOPNOOPOQNPPPOPTRQPTPNMONRQQTNQPMTMOOOROMNOOPOQPPQQQQOPNRQPQQRONRQNQSLOPOSPPPPPSPOQOPPQRPSQUROPOPPNMRPROQNORPRSNRMPRONOSOPPONNMPSQQOLPRNLRQQORURSPMOPSRSQNORNQORNQPPQQOOQSOPRSTQPNSRPRQPROROQOQMOMSOQTPMOQMPOPRNPPQQQSNQRPRNPOPRSOOOPMOMQNSONLMQSQQPOVRQRQSPOPQPRONOQNQNORQPPPRPPQTQNPMPPPQQTNMPMQQOQONQMPRORSPOPQPMSLNOOOOPLMNQQNOPMNQQRRNNSNOPOQPSROUQQRQNRQPOOOOLPTPOORQOPPPMPOURPLNPNRRONQNQOOSPNONPMORPSOQOQSPSRPNQUQQQNMPPPRSQNRQMQSMOPQPRSPNOMPONNPRPSQUQMNTQNOMNUQNOQNPMUPORQPNKSLOSNRQOTSQRQLROMQQLNPPMOPMPRQLNRPOMPRRORQPRSQLORMNPTTNMNNNMPQRPPQNOMOMOPMPNMRRQTPQPOPQPRQPQQMQOQRORQPOOPPOPPRPRNNPPPLMNPSNMOMKMOSQQOPMRPQOQPQPKQORMOLPPSOPPPOPPPQMNOOQNRQRRPRSTUNPSQOTMRNOORPOQQQQLNPQOSPSQRQNNPLQTPRSNPLSPPPPOQNMOPLROQPQORQQQOPNQQNPNONSPQRQNQQNOQOQPPPMRSOMSLQPRRQQSOPNQRSRONPPPRQRQQNSQQPNNOTPMQPTLSQRMLNNQRMROPHRMSPPQRQQQRSQSQQTTQRPOQNNRLQSMQMMPQNQNOOONOQQRPQOLNMORPQQPRPONQLOSSRRPRPOQPRQPSOSQLQOTPQNPMQOOOQTQQPOPPSQOOSQQLPNOMQMRPPNTNPQNQMLSTOROKPORNSRQQPMQQNPORTNQOORNOPNRTNMQNOQROTRQPPPOPQOMSOPLQPPROQPQNQNNSOPPQQQPQQPOPORRPOQSNPORPQPPPRSOQTORRPRNSMQPNTMRONPPQQQMPQMPPQOSPMPQOQNSMMQMUOOQQRTNTQRSPOQQRNKPSQSQPSOQNPRPOLQONQQQQSTPVMORQPRNOOOONTRNQONRQMQMMRORQPQQTRONQNNOQOQPPSPSQSQNMOQLJQOQQSPOQNSONNVRLPSQPSRPMPQMOOOMPROPNNNPORMOMRRQMOPQPQPMSLMNLPNRRNSTMNRMOOPQOUROPSOMPQQPQMQSPPMQOMQNPQQPPOOLOROROLMQMOSQOMPPRSOSSOQPQQPPQNOQNPPPNTRPQNROTOPMNPNSPPPPRSOMRQPTQPPOQQNQPPOOUPQMMPTNQPTMRQPPPMMNQONOSNQNQSPTMPNORPPPPLNRQPPPROKLPQTLRQOPRSROPQPQPQRPRQNPNNPQUNRMRPORPMSNPONONQSPLQNRRNOOQRPLORNOLLSTTOPORPQQRSMSPJN