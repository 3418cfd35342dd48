P5
160 128
255
NLLNOONPONNUQNTSROQOQPSTSTYTWSTTVVSUQRQTRPY[\_`\\]`[[XXVVNLOLOMIJGFC@FJHLLPTMSOWQSPQORRGEEMPNW^`VSROJRXO?6CCMUdY>?JQMGZS>?EDJORQJKHCI@ADNRSQILMMVV[WQRPLNNJGILGHPPOOOOQRRPMNTUSRSTTQORVRUTUUWVWUUVTUQRMSTYWZ`aZ[^\YS\XX[VSNNPRMJMJGFDDJJLOOTOQNRSOJLPNJIGDKLPVXZWUSNLOOP>5JGPNa\MILODCWI?>GIONOUQLJGIECDOSSVPJOSTZXXTQOMNLQFHLDFLPKOMONRQLNQSOSUUWRTTTSSXWUWYXZUTSRRRQPRTSX\Y[\[[ZWYYY[XPPPPQPQMNIHHGFFJKQQQRSSSLMLIOONKGGEKLLZUYVWRSSORF<JP\ZOMEMMJALVN@B?DUSTQOMJKKCCDKSVUQRMVYYX_RTNNLMMHEDFEMNLKMJNPOPQSQQQQRQTTXSVTRUUWYWSUURMVRSRMRPXU[YZZ[VZZXZZVSPTSRSPKLIJGGILIPPQORRRRNNHMPOSMLKFHKJRXYVXXPSTOGFNNWSIBLPGDLJVJDA?DUSOMRNOKIIGKJSRTTPSWV[YYUQTRLLEFDBGAGJNMJSRONQRPRTUSSQSUUVUXVXTXWWWVWUTPROQQQXSYZYZYWZWVWXVUSURQUQSNKLIHLIJMNSOQPORQMNNQRNONLLONGBGQVVVWNJHHNNON=A79TUQLHDEEBABJPJJGLOSHBHHGLSWWSRSTXYYXVVOSLHEBEDFHKMKMHQOOORSQQUTRSRSVTXVX[WUZXXUWVURRPRNRRTRWSWWV[VUWZUOTYVTTVSTONNHMMLKKNOPPPQOSKONOQQQOOQSNIA@ISXXROFDGGJOM<537SSPQB?HB?=GDMNIEMOKGFFJMPSXYTTQTVWXWUWPNFEEEDEGGIIHLLOOONRTUSVUTVRUTWVVXWVYXYTYXVYSUPMSOPPPVURSRRRRRTUQRTQTVSTVRSMILLLMMNOJMLIQKJLPMRORQPPQOHBA?JUPQLEACLQKED9:;]WORBAGA?AIGDGMKOOLFFCHMQUVZVRSTWWYTVTPNLFCFGFIGGEKJOKROLRQOTXVWVXTTSWZVXXUYZXWWUNSSRRMKPLQQOPRPQPMMORPRRQTUYXXWQPLLLLNNQMPLJMHHIIIHNRSTSPQOKG@BJPTSNNEIQWOC@EAHVTIRFGGC>GQOFHEMLTMLGLNQVYZWUTWWWWYTTQQQMJLHINLJHHJLKKJPPRRTSRURVWQTWZTYWZXYYZZUYTSPPNOOLNLOQNTQLTNMMJQRPUTTXTXVSSRPSVRTROQLKNHHHFGHGKOPRUWUKKLPRUW[Y[YYPVWZ[Wa[WQRTGJJDGS`VLJDITTQLNQXVWZYYYYYZYXWPPRKOOKNNPOPRHGIKLNPONRUVWVYUVZWYXXX]Z_\[\XXUSPSNROMMQONKLOOLQOKMJLLPSUUYY[UZVXVRUTUWTPPMKIJHFEABEGNMTQRNJPOS][[V][aWOTW^[\a`LTWWJJKEOS]YOHGISUSKNVZ][XW[_XZ\VSRTPQPMQORQRRQUEGIFMLNQRPSQUVYYUWVY[XUZ^\\XZ\VWYORPSQMPMQNMNMJLLKMJLNLQSUWXW[ZVWWVVTUTVUQQQNOOMHDC@HKJSRPOOLQN[\XUU_]\XQPUXQ]_\TNOQIG@@OOWR?C?HRVPMNW[\WX][Z_^[SVMOMMOPLPQOPTSOJFGKKLQPPRSYSVVUWVXYZ\VWW\Z[XXWYYSPRSRMPPNJOKIKKKLNJKKPQQRWX[Y[X[[WSTOTQUSPQPPOJJJFDGIJOTQIMJQNRZZRQb^`YYQTSUTceOOTNP=BCROPGB@BMSUVU[V_\YWY\]Z\YVQLQMMOLOQOQPPTQEHJMJPLPQSUTXWRYWYUYT[YW\[]^YYUWUVRQQPNNLNONOKKIKIJKMJMNR[XX[\[X[VWUTVVSPRURPOQLIHHHFHHOQQMMLFJMLUMM][^]\[^ZZPJILMQJG?GFIJHJDEJNW__]YZXSSTV\[\]TRRMOMLKOOPPPRQNMIHLLJNRRSVSSVY[XZU\YY\XZ\\\[YYTUSRNTQQNOSNMNMLLNMKNLLNPSUWXY][ZXVUXTSUPRSUWVTOQJPKKGFCDDNOMKIDAFPLJOX\^`eb`a]UNIQKQM@=ECEDDNLILLW_^[\XYTOSRU[ZUUOPOOLLMLLNOOQRPQIKIHNJQQRTUVZUWZXSXWZYTXY\[XZVSSPQQSRRRSROORJLPPOMMKNOPRSTZVUWVWVYWVOPSXTSUVVROSLKJKHEABKROOKD@CKMNKLT^_ijdeYXSZXPOWKFBCGIMPROKQ\^^[VUWRTUQQWVSTQNOONONOMKPPOONLELMKRQORTTQVWVV[VSXXWWUVXWYZXTVRSPMQROUSQOPQQTRORTQPRPQUSQWTSSSWT[WSXTRUOPQVRRQNMIKGADAKMMOPPGF>ELMMJMQY`i_[[SU[NMTRGIFKDBIRSQSPWUVPTSSQTRXUTVVPQNQPNQOKNOSPQOPMMLIMMPRPUSSYYYXXVTXWVVVXYWXTVRSTSRTOQVSQRVSUTPSRRSUXSTXTSWRRTRRSSVUSUURXRNQSTQRNPKNJGHGEKKQQUQJEIMGINNHMPWWYF?KMPGB;HRPOFBJQQRPQSSPTRSUVXYZVVTPRNLOMONPSTRNONOPRPNLPPSOQWSTVUZYYWWVVYXXXUTVSRRPTOQQPSPTVSRSWUVVYWXUYZ\YRTRNRNMNVVRVTWVSSQOPPUUTRKNKIMDKGJMPTYSOMLKIIOOFELPT[CCLFSHEEOWSREHLLQLOPNNNRSSVTZZZYYRPQNKNOPRRQTQPRMTOQKLNNLOVTUSQVV[UZVUZWYRYWURVUNVQRRSRQQOTVYVWRTTWZZZ[\Y^YWTQSQJLOMRTVWSTTTVTPVWXVNMKJEHGGMNPQRTPLKMJIEGGGJIJRQFDIGKLVQSMGMMLJJHKCHNMNSSUTQY\]WYRRRMLLOYSTWSPUWUSTUIOONPOQRPSWUXVYVYVXTUSVWQXSUQNQRUROPTSSUTUWXV\[XX\_\\XYWUPOKMMKPRTVUVVWUQRQTXXVQKKHGJHJKPWWSQNLMHF@BGHKJFGNK=@BEHLMLWLLMOQKEMHFJQSXUURNSWVXYSUUSOTMOQSTXUSTUPUUROOPRQSQQTVTXVVSVVWWWVYTUUVTSSPQMOOQMPMVSUWU[^[Z]]]\\^]UWTQPMJMOQQVTYVWZZZXVTXVSTNHIJJGHMNSSVUNLKGADEOGNQPGMI@=?@STTY]XXWWOST[WRVW[TVSQONPQSSUUVUPQTUTSSXUTPPTOPSRPMQNTRTUWSXZUUVTYXWTSTVRRLSSTOOMOPQRSNSX\W]\\\\`]`bZ]WWRQNOMNKSQSSYU[ZVZSUUYXRSOLHGHBDIOOPTSVPIFCCJLOJQMIVNC=<;UXRI\^WWUXZUXYXZWXQSVRQMONRRSYUVUPUSURUYVUSNMPPQONNSQORSTVXUVUXSYPTTYVVVPUQORQMQPMRMNRNU[[^]][]_a``]^^WUQMONNOQSTSW[X[VXYWSQQSSQQIHDGHFHKMRPZTVPF@FLRVJNOPSVNM??MHLG\ZSXXTVUQWZUUPNTYUPPNRPQVTYWWUWSQWTRQULNIMPLPQSQONQTSSTWSPUSTYUTQSNWUQQTMPQLOOMQSOPUU[\_^^a``^`\Y[XSRQMNQTRYZXWYYZVXYWQQPQMOLLHJKIIJMMKNX\ZPKEALRWQMYNOSHKCDTWILc]SQSVOROVZRNHMQUSTOOOMQVUVXXZWXUPPMLRIKHIIKQPQQMRQQRXQWSQQUTTXSTTORTRRSTPQNLLKLMQPTWY^^a`^a]_[_]YYVUUSOUVZYWXZ]Z]\XWVTONJNKJGDJFIDKJFJRVZXTGHMQV[ZVSUOLGHRNQYZcdaQUSUNNIQVOFABIHROPQQLNUYXWWYSQRPKKKNJJJILKNMQNLOQOTPQPTRQTSQURSRTOQMTOMLPOMLLNOPQTW^]^_ce_`aZ\]UW[WUSTUW\]XYYVXVYXWVOMJHGIBCFHKLMNJLLT\[WNHHHOTVXLMPJHJJSHNR\h^_Y\QQPRFLSOF?@BHKMOLPJPTVXVRSORKGIIIEJFJPNQRNOOQTOSRQPRPSURRRPSRTRQRLPPONMQRNMKLRSSWZ[`a`]\\X[`YZVWVUSW\Y^]^ZY[UZZXTTLLIIGBEECIHMLNPVVW_]VNIDCHNSXUGBGOB<??NQQYU]YXVLMJRNMID?BAIIJLHGIORWTTRPMNJJCDBDDJJMRVNQOPNPRROQRPRPRNUQQSPROSOROKPMKLKJMMMMPSTV^[Y^\^[Z^XRYYZ\\\ZZ^\[]X\YVWVVSNSIGKJJCHFEKIMMRV[]\[SKG@ALLR[WCCHNFFF<SIYVYY\Y[TIIPSOOLCBBHMFECHDMOSRNQKKGHD?BEHDGOQNYOMROQNQJMNMOOQLNPRPTPPQMOOONNKOOLMMMMNPRVVZYZ[]\WWYTXXZW[Z[^\Z^\\]\WWUUVUQPNMKOJHJGLNKLJPVY\^XPOMOTSSSRG;::<D>IOWR]UEBOUTPMR[[_ZLCDDHLHEEDBIKQNLNLJMCB@CCDGIPQTYROROTMLPLNMNMLLLQOOPORONROKRONPMHMLNHLMTWVY\XZXXUVUUSUW[Z[[YZ[\[[W[VSWURSQVRUPONMJJKKJILWZbYZQOURV^_TQSG78::DFLQQYTPKCOXNWYW_[`YNDBGJLNEDAFGOPIHIKIFGBACFEIGNQQTSOQPMLLKONKMJPLOLMOOMNOMOPRMLKJGLJJGHKNNSRTXUYUTWURVUV]UZ\\Z\Y[SZRZVVYUWXVURPQONMNNLKMLLX^]ZTOQSYZ]UURRF:8>=EI>AXZTVSVSQ[UVSZ\ZTNEJHOOPFEBHILMMJLGLFBCAD@EJIKMMTSQPOPNMLLHOIKLLMLKLPSKMLPMNKKKLMIGKNMKPUNQVRYVWWUPURTXUZ_Z]YXTTSVVRXQWVWWUONOQROOJMNOPPSSU\ZNHPTXXXVROH@58EIJK<>R[WYZOMT__RRW^YWNHGIMSSMGGGMINMPNLKFE>CACGJLNMNRURQONPLOJJMEIKONOKLMOKMONKKHLLGHLGILIHPMQSSVUURSPTUQSTX\Z[UXWVWWVVVRVXUXTQPSLPJQPQPPPUTUUUUWMFJPRV\^TLKKQOUUIIG@JPOIWYZ\jecc^Y_[PFAKPQROJIMJPOTTNLKJC@BCCIHMKKJJWPNNKJMLJJEIHJHLKPNLQNPOLNNKKIHIGIGHNLJOROSVSUVWPSPRSVWXYZZ[ZWUSVQSUXWWSTSNNLILJMQQRYYY]SWVQGDKMTYcbVRQQWSWTHDNKPTSIPSbabacd]V[XMDGHTRSTMKNRTUVUQOICAECEFEHIKJEJSONOLNKKFIHIIKFJLNPMPLONQPOLMKIKJIKHHLKNOSQTQXWTTWSSTVVWXXVYXURRRQUVVXVUOMPLIKJLMLPTTVWYYXWQJGIRV]b]VXWZTNWZIENLSPWQOX_Z\`d^[WYUPNMMRUTRMNMRWXWWROPHECCGDHHFMEJESSOOMKILHGIHGKGHMJPNNOQPLOMOILJGKILKJLLMPQMVSSVXTSVWRXTSXVWZVSUTSTQWTVXSQMIMHLIJHOOOQYYWXUTRJKJTWUZ\TXXTTRVSGCIHRTVWN[WZ^_f]USVWQNQNTRPPNOPUZ]XUSQOFJFFDJKGHGFHGRMNLKKJCILJIFJILKLPPMPOOQNMMKMNKFKLLHJLNLTORVUUXXPTTWXRSUUSWWTTTPQUTVUSRKMIGEFEHFIGMTW[TWRQQNOPSRNKQSOSTXRJIEBIM]SRXSWTVV\_\TOSVTUKOSSNTVSTTTYUQTPNJHJLHHGGIGIGFTSOMMNMJEHGGHIHJHLPQQPPNMPPPPJKKPLONKMMMMRQVSSVWSTWVVVSWTXXWVSSQSQUWVPQOMJJEFCKHJFKPRY\VTOQPOLNQNFHQRUY\VNJG?@BKVTTUWS`YV[_^SOVXWSMJORORUSQUSVXQPMOLHLJNKHHHJDIGQPOLLMLLHHFGIHGHLQPPQQTOSPOMOHMNNMMOMLIMNQPQSUTVUXVTXWUVWV]VUTPPRQRLQMOJGGECFFJHHGIJUW\YVRTQNMJKLMOQPTWWMOTP<;EJU[QKV]e`Zb^WQQNWSMJJNTRWSTQWTSURQPNNOPJJMFGIHGGJQMOJMILLIFIJKIGKIMOQPSRRONONPRMNLMOKMRKNOONRQQSVWVZUVSYTVZSWWRRQQNONNLLGEFGGFCJIIFGKRUXZTQNMMIKKLOUVXSVMIGTN::HGTYIPU\^_a]SOMKPTRPJJPRRUPTRTQSPTRVSPNNMJHKFAKGFJNPKQMJKHIFIJGGFMKJNPNRRNRORTKTPNPMNPNNMQNOPOPTSSTRVVTRTWYTUTUSNOPOKKHHGFJHJJGGJIMEIJQTPQQPQMH@@IOPW[WXLMF<HGACDGIDRNVZ^`PMMLIHIOSOOQRVQQNNOQPRVV]\YUTQQNEHEIHIEJOPOLJHMKIHJGIHHMNQQNSPRPRNRPOPQORSOROQPQNQPLKQXSUSRPPQUUQSVTRSQROKINFGHJMNMLIGIKGFJJLKMNQLKHA>?GHOUXVQPGEBDMDHLKMCPOV_]ZOLGIJDFLPOONVVTJMMRSRRUX\]\XVUPOMIHFIEFEKJJLLPHHKFGKIJKIPPSVSSSWWTTQQPUQVTQQPRQSLPORNQOQTTNSSSUQXSVTRSQQPLJHIIJLNLPRJIFJJJHGKPMNNHNMCDHIJRTSSRJG@CGJMKHAGBBLU]\]RMIF@>BJMPKKQTKLLJMOQSUZ[^_Z[TTRNHGKDEHHLNOIKMLMEKFHIILISURQQTWVSVRTPORRTTSTRVQRLOMPPORPRQRTQSORQOXTTLPLMONLLJLQNQQRPHIIICHGKONMJGLKHFHKDKLNPOID@KOHMHDCRIHFY[YWHJEB?;BIPQINRRMNJNOLLJPZZ^_XVRPOJIJGHECCLMLOOKLHKJJHGIKOKNQRRSQUUZUTQRQTRUSQTPQPMPQPTRROSQPRQPSRQORPPSOPNLMIHNNORRVTNMMJHEBHJPMHFEGFLIKI>AFMLJNIPKKNXS]XB@EO^\SPDACFC=AHLONLUWUNIJKIEKLQUWZTPVPOKPJGGHEFOLKLPKHGJLKNNMMMOQRQSPQRUPQVPPTVPSVSTOUPJMMMNRSQRQSRPPUMNQOMQPPPPJRNLQOTXTVUNKJLHFBDHLNIBEGFLQQJ>7DIGEMKPTNRXV^[GEEIY\XR<??CF>=DMPOPWVWOMHIDCIGMPQSPOOPLNNJIHFECNPJNJLLJJGIJKKMMRURUPWWVQQUTTTPTSTTNPQQKOKOOMQKMQVPQRTORPRNMOONSLPPNOQSVSVVOPMFIDDBBHKLJE?FLORMIA>;AGJMPWSKHGGW`PHMIOMXZAB??D@CGJLKRUPRRKIHFHIJKNMNOMNKLHIFGIDCEOMLILMLIOHKNLNOTRPURTPPQQLQPPMPPTROTOVPLIIIKJLPRRUUSQQSQPMOOONPPPMONMNRQSSRQPMLICC@DFNQIHAHMQQNJLFDFJEDNVRLJMKSVMIJJLITTIBAHJCFHMMLNRMOMKQMLGLIMNONKLKKJIJLGJIHMOOKJNJLMMMMMKNMPTSSWVQTONPNMNOLNRROQRNLJOMMMKLOQWQWTSVUQSPMNNJILNNRPOPPLPNRRRNNLGDFDBILTKFNQVWOLW\XVLDAAGEOUU^bZUNTLROMOOV_]ZSQMQIFHLLJIKGNOOSRQOKKCDIGIIIIHHHHLLNNJLJINLLMNNMNOQTPURUQTNPORMPOPNPJRPMKLKIKIIMNPRUTVVVQWRMLIMILMPNPKNOONOQMPOQPMNGFDGKKQLNPRXPOQZgb[N@?<CIWZ^W__WKWOSPPNV_hc`WTPPIKHKIIGIKLPQVYQNGHBIBEHJJIOILLLKLOOLJLNLOLLNNORSRQRROPOPLNLKNOLLOKMLJLMKKIJJLMRQ]TWWXWTPPPNMLKJPUQQKKNNPPOQSWXRPNHCGJPOPSYUURJMZba`MEHLQROJMPV\WLTLNQKR^dd]YRUSHJLHGHFGLQMPTTYUMIJCBDFHILKLIQJNRKKKLLMMMMMLMNRPOTSRQSOKNNJLLIMNLTPNLMLIFKHGKINOTTWYXWXUYSOOLKQQQQPNQKMKQSQTVUYVTJIFFKOQNRUYQOQPW]_[VOTTUQRKJJQXOKONQYPUfgidYZVSLHHHJIGHKLORPYYUOMMEDECGKKOQKTLQPOLNMNOLMKMOLRPMQOTQROQMNKNLLJKKMKKOPKKFIILIIHMMTUWVVUTUPTRRQTTSTOUMMPSMTQV[]Y^XUOOHECEQSWRTRPROVOPNKJJONMVQJGG;CK==CHORVW^cbcg_OCDHHGJDINPRWTRSTKJGDEHHKMUOPRKRLHKMNLMMLOQQPMOPPTUSTQOMKPHLKOMKOLMNJNKHHGKFGKJQQUUWVTRPUTUTNTQWUQTRPQMROUW[\\^[SQJIECINVWUTUPOSSNHIJNJIJSXUNM;;HKHIDJQJUT\_dae\LGEGHHJGGLQPPWVWPNIKFHGLMPOMORPHKPPKOIJQMMOMPMPNNQQTSMOPNNKMJMLJMQLKLLHLKJFKHKMMNRVUWXTRQOPRSUUVSSTPPPQTSSZ[X_YTUPKGGBLNXW^XVPQQGGKKFHDGUVNNMOEEORILPRKHZY_^ahf[OGKMKJLIKKNOQRTRNNJIIEIILQQRPMMHONIMKJOMPLJNRPPQQOSPRPPOLOJJILLNLNMLNJLJJJGHKMKKMOOPQRQPOPQUPSTTUQRTSTWUSPTXUXWWQNJIFIJPSZYYWXQNGEOQFGAAWVUQOLDHWVHMPRPQTU][^`\ZQPRNNPMKHJFLNNQSQMHIIFGIKRKORNMJNMNLLMLLOONIPQPPQPRRONMOOKLNOOKPPROONLILLMKGJLJLNPNPQNMLPMOROQUUUQQRRSUROPQRXUVWQKHILNNORTVSXXTNLHPKJJ?9MSRHVYVVOTTSPJKROX[XWSWXWRURSUPOJEBCHHGJKMLIIFIKLMLJKHKKPLNMJKNLLNOMOROOTQSRQPPOONKMNMPLNQMPLNMJKIMIFIJKJTPONOLPNLMNORQQPUQSMSOOOMQSQTSNPLIKOTNMMLQUSSSMKLGKGG>CNNKIRTVNMXY^NELMSS[[SRNVWWWTVYTLHDD@GFIGHJKNMJIHKKKLLKLGMLKKKQLRMMPPMOONRTPRQQRONLNPNJROOPMMRPOMILLHLMGKLNLLLJMMKKIMMLTNRUPQURMQNRLROQNMOLILMPNOKNNQRVRPFHGHA>EIPOROZVJO[^c`RPSTPSVWSMKSTYUWQWWRFFAAA@CEJMLMHJIGJJIFHHFFPONPIKHNNLRMONOPQQONRNQOPNONPPQNMQORMLNIKIIJLIGKIPMKMLPKKKLLOQQPSMRQQOSOPOJMOILJMFEIQLPMKJKMSVUMGDMM=>HLPLQXVUHOai_XRRXZSZORVQIPXURWUTVNKJEFDACFLLMJJIHHIEGHOJJJNPMPLKOPLMKMOPLTNPPRTPPPNPPKLNLNPRRONOLMJJIHJJIHLKJKLJMKLJJKLJMSSRQQQNSPRPOJGKHJDCFIOORLJSNRVUZRJILL@>BBKMYYUPSLNINKZWZ[UVOR_^[VWWPQNSPRSPNFECCIONNLIJJJIIHLKMJMOMRIMLKKLONNNMPOQQSPQNPQQPPNPQORQOQSPMJMMIKFKFKKJJMNKJMJMKPMNMNNOSOUPRPRNNOIMIEEECJJMRLMLTQRUUYLJCGMA@DAKJRRTINKNCGFUVPWUSQQ``\ZSQLRPQKKQOQKGGGHMPNNLLHKKJJNILJLOOLOPLLMKMMJKNOQNPQPRQSLOOOQPLRTQNQTOOPOPJLKIGLLKJLHMOOLJOJNMKLMQRNOQPNSLRLLFEEHEGGMNQNNNPRPSSMOGCFJBBFJLNPIC@TNRRBCJNIJSYWZ_`[SMJMNRQOMORQNKKJNPQPKNLNINILLMNKJQJOOMPLLPRJNLLOOSRMPPPQPMVQQRSONPUPRRNLJENLGKOMLMMMLLKQPMNNLMNLMSUOQSNRPHLNIIGHGLFMMSPLLNNRRNNKEHCHIELNQPOKKDHJOPQKCIPIJTROXXXYRRHKJTTPNQNRNNLKLSOOLMLMPMNRNLPKMPOLNLMOLMKOORNNQQNOOMQVOQQNSRPQSQSLQMOQJMNMILOINMLNMMOOPNRNPKNMPPQMNQNPOOPNJKJKLKPPONOSROPRQMMMMOJMOPOOORPNSRNNPPLNNMONNPRNTQTTQOMMNOSUQOOOPSQONRRLNPQOQQINPINNMOPJOLOLJOMKONKKPNOMQQQOROONPRPQNNTQRSPMMNOMLKKMKOLPQNKOOMNNQSPNNMPOMPQQMROOOOLOQNNNONRQONQSPOSRQONOLNSQTNPQUOSPRQMQKKPOOOONQPQSRRPPMONSOOOSSSRPTOPPQPMROPKLNPMNLQNRMNLMONKNLNSMOPONQMMQONNSPQRNQRNOOOQOJROPLLOLQOMNKNPMNPRRNRPMNKQRRQRNQRRPOOQQNOTMMSOOLTNQOPSQMNRNOSPOPOOPONLPSTOMPNRPMROONLPRQNNLQQNOPVPRMRQMONPPRLPOROOMSQNOMQRONPPMONMPPLQOROPPNRSNORSPKOPROSOPNSNOOOLMNQLQOMPPRTNNOOMRORQQPRSSRSRNONLQOSPMKPQPQQROSTROMOTPQLNQNNPSRNROROKSSMPNOORPQRQTOOOKMLQMNNNRQPPRSTRMPMRQRQSSNOPRSNLNTMMROPNNOQPKMPSQQUOOMPNMPQOQNQVQNQQPQOQMORMMOOKPPRNOTQLROTPRONOQPINMPOPRQPSQROSLRQPTOOQQTSPSPTQROLQQPPLRQMOPPPOOSOPMROOQPQQPPMPQPJQPLOONMQQQQQQQQMSPQQRPOQNPPQQROOOLOPOROSOIPQLJNQONORQNPORKPSSQNSPQORQMNPQPPPPROQPOONPRLPRRMOPNMSRMNQMPPNLTQPQQROPSSQQTPOPQOOOQNSTNOQQPRORSQQMQNQSPNNUSQOPLPPSOPRPPQPMNNNNMRPNRONOOPKQPPNSOQPPROKPONPRPMNMPQRSNLNRSOQPPNNROSSPSPNPQNPQMPNRROSRONPNMTOOQRSLQQTRRLONQQJTPQNQNRQRORPPQOQMPSROUQQSQOQQPNQOSQQNPMORRNONPNPKQOMQQNOLOSLOORRNTMQQPRSNMRQRPQRORQPRQONUNPPNOPOQNPSMNNOPMPMORPNOMOOMPLLORSPONRNQOPPPPSPPQNPPPPPPSRQRRORNNSRSPPMRRPQRSLNNORROPQNPSUQPPQROONPTSRSQRRPQRQQRQMNRNKTQRRSQQTONROLOPSLQOPQRONPMMOPOSPMJQMLPPPSORRQNPMPRMROOOQOPSQOORPNSKMJOSQRLNQRPQQPNNOPORRQPOLRNPPOTQQOOLNQRMRQNPQPTONQTOQOSOQUPTPRQNQQSTQMQPSMPPPRRPKSQQOMMPPPOQRRSPNNRRRSORNROOQMSQPMNQNPQNMQQNRPJNPNRPORNONPTQRRPRPPPMSORNOQOTPNQRPUPQSQJROPNRQMPSSMPMNOQQROOMQQQOPNMQOOLRQPOQOOQNRPPOPPOONOMOQOPUROPOUNPRQMWLTMPQNRPPQNKNQUPMNQQOOPQPOOSSRQTQOQNSQPOPRPOOSSSQRRRTQQOOQOPPPPSMOQIVMQPOTOMRMPPRMRQPLOLQNQNRMQPQOMQLNSPSRQNSRORSNRQRSTQRSMQQOOPOPOQPOMQQQMRPRPSOQNQLPROQTKKQQQPRSRTLQRPPPUTPPRNOOMVMOPNOOQPQLOOOPRTOSOQOQMNPNTPOPMNPNPPMLLRRPOSNNRMSOSMNQRONSMOQNMMNPMMQMNPPPRPRPOTSTPQQPQOQRSPMQPUROLMNOMQTNOPMONSSQNPOPRQMPQNRPQRRPOTPNOPPSMQPRPQQPVRONNOOSPPPMMPQPOPQQNPORMOOPNMQPQNRQNOOTPONQPUPORPPQOTMRQNPNPQONOQNQRLPPPSPPPMROOMQNNRSKSPMROMNOQTQPOQNNPPLQQQNPORUTPRRMNNQNOQOOOOQNQQOPMQNNQRPMPRNQQRQOUSQOOQNPHQQSRMNPPMQSRNNONORSSRNOOOPSOOTRLOOQQQPOPNROPPKROPPNNMNNKQORPPPRSNRRTQORQPPRNKNORNQOSPNQROPRPPORNSKRSPPQPQRMTPOQQNOOPNQMPQUPPPRSTQOQPPPPOPRTRPQTNMQNPPOQPNPQPRPRRNPOPOMPRLTQOQSRMOQNOOPRLLSNQPQQQMNOOONOQONOKQNOSMNNNJOPQPSRRNQORPOOORQMOOQOPOQNNOMPNPLQPMRMRNNTOPQOOPONJQSRKQPOQRPOQQPLOKUPOQNROOPTRQONQSQPPRQSPOONQOMRQNPQQMRLSQQOONPPNNRQQOOULMPRSQQPOPLMPRPQQQNLRNQRNPPKQQMNNQOOMPMTOOTRMMRMOKOUOSPQPNQQRQQOSQROQOOQMSNQOQSTNRRORPPPNSORPPQMQMSRQNPMOMOMSNSQLPORWNQNQRONQRNQQOOOOPOTSLQMTORQOMQOTMTOPPOPSOORPQQQRPQPNONQOJRKRQQMRQMRSRSRPQOQOQOSQORSNPOOOPSSMOSNPKMNPNNMTSTOOSTQRRQTONQMJMPOOQLOOPOQPQPRNONPLMRSRRTNQSOSOOOSPPRQOSPPPPPONORNPRRPNOPQRPPSOQPQRNOPNRNNPPNPRSQKRONMROQOQOPQMPLRQMQRPRQPPQQORPRRPQTRRNPNTPWQQNQOQRRPTQOQNQQQOOPRPOORPMPNOPOSMRPMTSONPQPOPQRSQQPTOOOQNMPSPQQOPUKPNQRTSROQPONNRSQROPONMQORSLOQQKPQOQQOPOMOORRNRNOOPONPPONOOKPNQPQQQQRPOPOQSNNORSQQTROPJPOONPOPROPNQSQRNNQRPORNQONPOOQQPQROMORPOPMQRPRQPPSQRPQLUQQTSQPOPSTRNIQRTRPONNPOQQONNQPMRRQPPNOMQOPRMQPPROQPQRNRPQORNQRQORLNSOROQONPQNPQOPQQPPOPLRNROPOPPSQRMNQPPNSONMPPNOOSNPPPPROROQQONLNOQLSQOTRSRSQNRONQRSOTSPRSOQNNPQTSSNMORORPNUPQQOMPQQPOQRRRPNOOSRQQPQQPOPQPQQQPNOOQQPRPPPSQOPQSQPNQOOSUPONRMRQQTQOQRLRNQNLPNNNPOTOLUQQSRPPMOPNQMONLSNMPNOLPTOORNRPNLPNRRNNJOMMPORNMQORPQQQNQNPNPNSRMONRNTPPQPOQMPQNONLQROONOOTRPPRPNPORRPOMMOQOMOPNTPOTMNPQONMRNPRUPOPORRQRSSNSNNQPRSORPRMORQPPQPNSNMTMNQQPQPORRRKLPRNPOMPQRQNQOROMPSMQRNNPRPOPRPPMQQMMPRQQRMMPPORQONQPQRMOQOPSNPQMQRPOOPNPNOQOPLOPONOQPSMQRPPPPPKQMOTRONOLLRPQQRNNPPLPOPQROONMSOPSNOOSPOPNQPORQTMOQTQMSONNMOPTRNNOPMPPPLMPPOONPMQMOOPOOJNRRRNPNRNTOQRPRNQNQPNSQSQPRPNMQQPPQMOPORMQPTPQQROONPPOMOOMNORQPNNMQOMMQSPQPPTNMPLQROQNQOSLPPQOMRPOPMMNNNQNRRQSPNQQNPQQPPQQPOPNQNONRRRPRPRQQNRROTPPPNTQQRKONOOPQORROQPJSLNOROQNSPNTRPTORQOPQORRORORRQPQSQRPOPPRPRRNOPQQOONNOPQPRQRONSOSMPMQPPRQRRNPOPOSQORPQPLOPORQPMQQPQOMRQQRONRNNRONOPMNQQQNNRPSPOORPOSQOPNPKQMONQQNMPOSKRNPROPPRSQNRPNNPQPOPPQOORLPPSNOPKQQOQNQNRRQORRPQRPOPPNTRRQQPTPNQNNQNQNOLLNNQTNQPPOONPOLNQPRQOVOQQRQONMPOLQSNMRROUQQOOQRRQNQNRTPNPQMSSTRQPPSPSRQRTTQRNPONRQOPQRLNSOMROOQQPMUVQPQQQROOQMQRRRQORTPOOPTQMMPONRSORQMRQPMQTRQLQPRKNNOORORPQKMSQQOQOSRQQNOPNPUOLRRPPRPNTPPLPRKOPRNQLMQRNTOQRMQQROOPOMSPQPNRNUORQNOOOQURPQRMPPRQOQPPPTQQRPMQPQNPPQUQTQMRPQQLQSPNRSSNMLOQPPOPMQQOOTPOOOPQPSRQPPOOMRQPQPRNPQQTQQNRRLNUOMPPOMMNMQQQNQNPQOOORRPQQPPNORQPNRPPSPPLPQRQNNORRNQOPQSOSOORPPOMPRPPORPONPPRNNOPRPPMMOOOPQPPPRPRQPSMKOMPQQMLQRPSOQPRNQOQQQNUPRMNNNOQNQPQQMQQTKNPPQQTQQLRSNNNOPPQRSNOQQNROWOQNRMQQQPQPNPROSQSMRQOOOQPMSQRPNNONOSRQNOQPONPOPMMRRPOOPTOOJRRNROMOOQNRMQPQRRPPQPQMUPNONONRNOPOPORQOPPOPSOULOSPTQNRPQOSOOPPNPOPQORLRNPONPMPQPQRNUMQOMOORSOSPPROQRPPQOSONQPNQSQNTOMNMQRPQOPQSNPNNPSUSPQLTQMPPPQTMNPNOQQOQQONLNQLQRLOPROOTPTOSPPQPNQRRROPQSOPPPPMQROPMOPNOPNPPPPMPRROMPMQQPNTQLQLOMNPPOONOMROSNTRMOMRNQPNQPKQOOLPPOQNQQPLORPPNOQOQQQOOQPOOPMNPRPNNSMNRMRQNKROPSRRNQROQLRPQNQPQOMSORSUSOLPLPPQLRQORNNPPLKPQNQRQMNPPPOOPOKQPRQQQQQONRPPPOMNLPRUSMMPMRNQSMQOOPOMPPNOPPQOPQPPMSQNPQOONMOTROPMMROSRNNRRRNOMOONPTMPQSOOQNMPPQMONOPNNSPOPOPTNRONQOOQOPORPSPLQONONOPPSQOOQPQOROORPRNRPQROUOPPTPPONOPSKOTMQQRNPONNSNNTNPNNOOQOOMRRQQQOQQOOOPONNRQQNMOLMQRPQQRRSOQRQRORTNRQRQRRRPPNPNSOOLQPSQPQTQMMSPMLLMNMOOORQORQNQNSRQPUOQPPMNNMSRTQPQQPQPPRORQONQRQNPRONRQROSPOLMPRMPRKSMUPONOQPOPNRPRSPQNMOOPRRPPNQTQRQSPKNQNVNNMKLLSPSORRONRROOQNOSQRQKQONNSOQORSPNPOONSPPRNMKOQNQOMOOOQQPMOOOROPRNPNPMPLPROPNSNNOOMQNTPOQSTNRQQOOQNPNKRPMQOLQORSNOORKMOOOPPRMOSQSQQQSOORNPMQPSNQOPNQMQQQLROPRPQPTPRRPQMORQONORPPSOQROQTNNNPRKOONSQSNUOLOQMPNQPRPQMNQNPOOMRNOPOPQQQNPKPRRQNOOMOONONOPPSOLOOOOOPPNQQQSUOTPPPNNPRROQSRRMSSONQNOQQOPSPPNSPSRPNSKOSPMPROONPQOPPSPTQOUNQPNNOLTTNPRNSRNQTOQOPOPPRPPQMQONSPLPNNPPORMQNMMTRPPONONORPPVQQOMTPRROONNSOPQNOOROTNNPSSSQQOQMSQPRQKQRPMOLRONSOMOPKLQMNQOQPQPMMMPPLQQMNRURRSSQOONQSLQQOPOPQNKOLQSMNPQJQMRPNPRSNPOORKNQPQMTQNMPSONLNNRRORRNPPLSPOPONPSNPPSOSMOORSUNSNOQMQSPRQQPNOOSNOQPLNPRPRQQNPRUONNLQRQNQSNPQOPOOSMRNQOONNTNNPMPPQRPRROSRNRPSRORPLNOMQPRRPQQPOPNSPQQPTRMOOOOSQOPPPRNQKQRTSPTSNPRMRQNOLPSPNRNRNRRPRPQNOMRPPOPRSNNVNPORNNPQSPQTRMQQNMQRTOMOQOLPKPNPRQNQPOMPRSNSPRNOONSQOSRPQOKNOOSLPTRSOSPPQQQSQSPPQMOOPPRNOQPPPUPQMPPOMQPSOMMNQORQQSQQOOQOJRPPRQROOPMPOPNSQQSLQRPPRQRRQPNQROMPNOQRONMOOTQPNSTQOPORMKOOPRNROQPRMTPNMQOOONQPQQLQKQQOQOPPQQNTTSOONPSOQNQLQRQRRRMPSQSNOOMPRPNOPOPKMPPPQOPRSQQQQPROONOOMOSQSQTOOPRPSRRQTOQSPRMQJONRPQRPOOMQPQQPRQNMQPRNQNOMRRTPONRTURNSPPPOSONSOPPNPOQQPUTQPQSNLMKPRQPVOROSQQNOSSQPSQRNPPQUOPOTPPPWNNMOPQNPPQNRNOPNRQOQMQRQPQOOPPONOQRMPOQNNLQSPQORPPNOOPLRPOQPRQRPTTRNPRPPOQSMPPOSPNSQQPPRNMOQNLOPNOPOOLQNRQOLSQQQPPMOOPPQNPOOROPPTNUOOLOOQNPPQPMPQLJQNMPNNOMQMQSOQNQOPNQLQSONQONOPPOORRMSUNNQSLNPTQPMSQQRSMQPONNQPUQLNSQOOPQQPOPRPRMQROQNQROSQSNQPPQRMNSORNOPQOPORORPPNPPRPNNQROROQQORORQRMKOORPNPOONOQMNOMROUQMQPQMTRQTOLPMOMPRPORONTQNOQMMRRRKOQNORORRPOONOSPNQMOSRTPPQLRRRPROMOPNNQNQOORQNPNNPOPQONQSNNOONPQQQQONRNRROSPOQOQQOPPORNJLRQOOQLSOLONMNRNOPPPPRRQPTPNRQQPNOQOOMTONNPQNPSSUONPOPPNSOOPKPOOOPQLRRNNORPOONMMNQSLSRMPPONROQQQONPRQSNQQPNMPSQTMQNSROPPONPPOLQMROPPQNPQQQOOPLQROKNRNPQOORPQQORNPMPOKMPTRPQMNPNPROONSRRTPSRNOQOSROTSUROMLOOQPPRROMQRQRQPPPOPMONQROOKPMQOQPQQSQRRSNOONPTPPOQOQOPOQRRNQVRQORRMQOPPSQMPPNQPNPLTMUNPMOSOQPOPMSNPSPRMNRMPMNOSRPPQOOSQNQNPLQNNQRQNPRKKOTQPOQPNRSPSOQRPNQLMQOPQQLOOPJQOQNRQQORNNRQOSPQRRPPOPQOOQMRSRRNSNQPRRRTQNNRPLPQNRTPOQQNRQNPRPOPQORQSOQQNOQRQOSMOMSJROLTSOORQNPOMRQPPQOQPNOQPNMOTPQQONNMPQOQQOUNNNQRQPMRPROQROQRPPQRRSNOPOOMMNPSOPNOPPPNOROLQRPSSSRQLROLMOPPORONQOQOOONMNOPQNRRPUNOOPOPSSMOPNPOSMMPNQORPQOTQOPRLSNQOORPQRRQOPTOTMPOPRQPNORPMQROPORNOQLQPNOROSNLORPMMOQSORRPSPQPOJNOQPOOPPOPNPONLRNQRRPOQPMNPSLQPPUPMMQRQNOPRRPNSPPQQOUPTMPQRNPRQQQRSPQNOORLPKPPORMLOPSPPPSOOQPQNQNQMOMNRRPPPQPPPSNRRQPNOPQQNPTRQPPTPQNTNOMPPSNSPQPTOPPOQOSMTPOMQNPNRNQOROPRQQONPONPPOONRPTPTSOSOOQRPQQSOQQPOQPPQNORNOSQQOMONMQOOOPSQOMNOSNMPQQQRPQNQQNRSNVSNNONQNROPOPNSQQROPQNNSPSPOPONOONTPNORQSQPOUOMPPMNMNPPQONQOQNNRNNOLQPPRNQONPOPRSOONRRSNNOPORNMPTRPMROPRPSPNQQNPUSRQSPPTNQPPRUQPONQPMROOSOPMNPQNNRNRMPQOONRNOQPOONQQPQOPOQPRPMPRONQOROQMRNROPPTRUOSTOQMPRORQPQOQMNSQQROMPMPUPLRPOOMONSRTOQQQOQROQNMONPOPPQRPPNLOONPQRRRSRQRONNNRPQPOROKQPRONNPPOPPQRNQPTRRNQPPNNOQNPOSSQMTQNPPUORQMPMSOPPOROSRQPQOQQRQOTUPPPPQORTQQPPRQOLMPLNOPPQQMRTPSOORRRPPSPROPRQRRPPNQOQROPMUOSOVQQOQNTTLRQPQNRNNQMONPROQORPORQQRNPQRPORVQRTOPNPNPNOSSPQOOOPONSOOQQQSQMORNQNPRKSPPPSPQOQRRPTPRONMQURQNPOSPPNQRRRPOOMSPNRRQRUQPQORSRMPQPNPQOOQOPSPRPRSSRNQQPOPPRPPPMPOPTNSPSOPUNQPPOPOPNRQRMPWPPPPQONLPPNOLTRQSQLOORPPONPQPQNQSRQPNMOQMPRQMPOLQTOOQQRPPPPPMUOOSMPKMMQTORTRORQSSMNRPPPQNPPPPROQQPNONROQROMSOQPRRORRQPRQOSNONPOMRQORNQRNNPPNPONQQOMNQPSSRPORONNNPPSMRRPOPRPRPQSNRQSPQNQPQPOPOSQRSPQQQRQSOTKQRNPPSMPMPOULNPONOPQSOPQQUPPRNQPPOPQTNMNQROQOLTOQOPQTNVRORQROPRPTSORNRPNNMOPPRRORQQPNOPOOMRPQOPPPPNNPOSRPRNPPMSNOLPQORQUPRPOVKNMROQRLQOQPUNPQQOLQOOPRQONQORNNTONNQOQUOPONPQQQSOMQTPOLRPQONNPOOSPMTOOJPNPQNOQOOLRRPNNMPNQNQOQONNLOOSONNPQQPLSQQOSOSQRPRQRPQRMPOOOORNOPPPNOOQPPNMOQONNRRMORSPOROOQNMNNRONQOQPMPOQQNSQOORPMOPNSLRLPNQJOPRONRPRRQROONQMNRPMPOQOSRRNRNSPROOQSQQMSLNUNPNNNPSQSPOOQPPPKUNQSRPOPQROPQPMRQMUQMPPQPPQKPQQSNNORNPPPTQOMSQOQPRNQQQSQPNOQTRNOPLRRNNNPSOOTQTVQOQPMPQOPNPRRRPPNRNRPONQNPSQROROPOQPOOQTRQTONOPNOQOSSMNQNLNROLOPSOSMOPQPOPONQQLSRNTNONOMNNPRRNKONNPPRPSPRQOPQNQNOPPOTPPNQRMNNOPRLQPQNQOOPQRMPKNQRQRPPQQPQSPROROPQQNKORNNQOMNRPPRQQRPSRPRQLNORQNORTMPQRQPQLMRMMUMRROKQRMPNONQNRQQPQPOQLMQORRQONRUNPOPNPMPSQNROLROPQNSOPOMRNRPQRPSRQOSSOMPRPQJSNPPRTQKPQRNQNTORSMSPQSOLQOQOTMSQOPPOSPMOORNPPNSKPOOOORONPOOONOOOSPPPPPMMOPQORNQRNMROOROSSRTKTNKOPMONPNPQNQOMRNQQNPOQSRQONPLNPPRMOLPPSRQQQPOOVRPQOOMOPQPONOROOQQORPOLQRONMRONRRLQTPNNRQRMPPOPPRMRONROQTQKNLOQNNQRORRSOOOQSPOPORORPMLPRRPPQONPSNPQTQRPRPPONPPPNOLRQTTPTPOPSRMPNOLOMONOONORMMPPPQONPQURNPSTLOQOSPMRPQPLMOQPOOQMNPNRSOOQOOPWQNOORQQPRPNROPLOQMOQQPMRSSTSRMNPNQNRQRLQNOTPJRPNUOQPPQNOMONRROPNRROQLRKQQQMQPQPSMQQQOPRUQNMQQORPOROKPQNNPONQOPNQQPMRNMSPTNQROOPPPPOPRSROOSQSUOTPNQQNMQKOQORNRRTSRPPKRNRSONNPQRPNNPQRMPRRQNPPQPPNSSONPPQOPPOSRRORPMLNOVNNSSMNSLQRTQPQPNMNOQRPQPRPONTPMMOPPONSOQQRPNRNNQRSRPMNPQMNPPVNPSPOSLOSSJNPNORPTQQNPQOOPPQONMOKRPPRSSRMQOPPOQNNQRNOPRPOMNNPQQUTOSOSLPNNPRQQONPMRNMPQOMMPMQOPSTNPOOQQOOQMPQONPMLQNPMQTRPKPMLPQQPMSRPKPPQONPSRPQMPNNNQPSUPRRORPOTPSQQPSORNNQUMSOQUNPRMMNOMOMMOPRMMPLMSPPKQSRNPOTRPPQPNQPNPPRQNPPRPONMQSRQKPPVPONRQMOSRNQPPOPROOLOQOSONOSOMRQONRQTPPRONQTRSOQNNRORPPROMQOSRSRMMPRPOMRMPQSPOPSPQRPQQOPOPQOQQPORQMPQMPOQMNMNPMKNTOQPPPNONNPRMKLOPOPPPPQOQSOMPPOPSQQOOOQLLSOPOONTOMMOPSOPMOPQQONTSRPSUOON