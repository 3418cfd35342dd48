P5
160 128
255
VSRMMKKHHINQOWSVURNONNTZSPQU[_``^WVLLEKHV\][egh[_XTWilbYHJJJGLQREECHEC:AKRSRMOTTRRONOQIKILJMSTTXXUQRNMKMJJLLMJNMJKKJJIMIFHIIIHJHLLKKIHNJPNOPROQQVQSQRPRPMNNKJKJGRTTRNOLJMMPTUY[ZWPKOLSSRSVRU\]^]]^VONIJKXXX_`kf`VW\^ega]UJLLIKQOJEABECCDKNPRLQSTPLNMPMNMIJLKOQWUTPTUNNOMKGKKNMLLIMLMGKJKIHHHGJIGIKGGIIJLIMQRQRQRVTUORQNLNONMKLJIOPNNLLMKLNORVXVWNRPQNMSSTSWSY]`^b`YSROOLPNigdhpfXSUV]_]USNQLPOGMJIJFFFCHNQQPRPSPNNOMOOJMLIJONRSSRQSQPNNNIGIOMIKNJIMKNGHHHLHIKKJINLKIJJLJLPMPRQTTQSRQOPLMPMLMNLILMIMNKHJKKNPSYXWXTRSOPMOSVXPRYXX^W]WTROKJMU`^`djfTR[W]Y^[WVWVVSPOKJIHGIGNLURSUPSQOMKMOOLMOMIJKORSRTPRNOOJIKKKNMJMLNJKKDGEHEEIFJNHHIMIMMNJNOQRPURQPTQRSSOONMLKJOKLIKLLLKOONPSXS^ZUXQMROQTUVRRVVVXXNLSPNLAERRPRUU^aOTONUXZTLSSRYVYTKDEIFGKLQPPPPPROOMKOPPQNSPKPLKNNPTVQPQNLNKMLLKLNMIMJKKHKIGDJGKKJKLLLOLKPRQRQRVTTQOQQTPOONPLLKINKKIIKFOIMQJQSVV^USNSSNPUQUQPQXZVPHHLKECFHTTSV[\caOMMOUXXXPJQRW]_WECDFGDHLPOMPOPNJNLPKRRPONPNKKKHOQQNSPOQOKONGMMIKLMMKMFMIIIMKJMNNGLKMKNPKOPSSUNVWPUTTUSONLOOKLMMKDFFHLHNORRRUXYZRQROQRORYSPTR\ZSLJFOMFLFKQUPNQV`^XXVWLVRPGJRQX[a\D>CGDEHMOONILJLMOKNOSSSPONMMJMNOPSPUOUPQMONPKNIKONKKJHJFIGKJJNIKLOOLLMOPQSPWTTTWVSTPQQNPOKNLILNLFBGGIIJJPSTTZUSTTUSUTOWTUXVXZ\VPNKRSKNLHROPQQVc\^[PZUMMPOSSTV^\_OHGMNMNPOMPLJJLHMJMKKQNOPOOQNMMNLRQUOSPOORSPQKKNPMNIJLILIKGLMJLOPQOQPOQSURXVTUUUTUTSPNNOQMPMPMNJABFFENLKSPXUYUVUSVWZVXWY_b_a`_YYTTZXVQNMOGFHFNDLAA=FOPKKW^a[VY[_VRSZVXWQPNMMKHJJGGEFJLOQNNPNMLKLRUSSTRRSQQTQNMNPOOIQKLFHGKKNMNJKMNRPPOTTSUSRUUYSWSTRRRLNOQNOMKMK>AEGIIKOSVWYWTSSSWTXY^^^bhhhfaa_][[\WWVSKCA@GDHIAD;ERPCKWaZ_VV]]XTTX^^\WSTNJOMLNAABHHKPMQQPOMNNJSUVWYRUPSPUVQVORRQOLHIJKNJKKLMNLNLQOQQTPTVUXVVWXVVURPMNPJPRMNQNN>@BBGIKOTV[YY[TSVXZYZ^^aefkfdafeWSSTX]\]KKDGD>KNMIBKFEC@UZXXX^d_YRYZZXXWRQONLJMJHEBEEHIMPOLRMJMLTURSTTXYYVUTVTUTPOLNMIKGHJHNKKMKONRSQRSUTUXUTVRVUTQSSOOQNOMLKKMN?@CCFIMKVT[\\[VVUWXXY\Z_cfkjeih_WMKLUUYXNEJM@EMHMKAC=>IBSZ[\\bfcWW[VVXTNQRUTTNPKLJHEILLNKORMNMPORSSTVVY[YXUXUTSPPRQMJEIJLLKIMPTQPQQOTTSTWUTTXSWTPUSRQQQOQPQNLNON?DDEEFMNRXXZ^Y[^Z[YVYXY\chjle``YL@<AOOKLTNMHDCRDCHIHEK@BU^Y[WWc\ZXZZRUPRTVYUTTNNJJKJFGHPOLMNNJLLNQRSYR[V[YVWWRQQQQOOIKMHLHMNNKOQQSPSWUUVTUWVYVWU^URSTQRPOSNOQPNQBACCIHKNUXZ[_Z\`Y[YUURV\cdfhc`ZYK@;>LTKLHJHJLNOEBCBFEO=:Wa__[\\`XYTTQMPTSYXYVUPQNGHDFGHHKKJNJHIKONQRVUZYUY[YWSSQTSKNKKKINFNJLNMPPQQVUTRUXWVVTVXSXPSTPTTRPOOOOOOODEBDBJJNQVY[`ZY^XWXTVVVV[edea]ZOCA7>NRLOMJRVQRKAA?EL@EBKX]`b_]^XWWURKNQTTUWUVUSNPHJKFEHJMOKKMMKLLILOTUWVTYVXTTUSQQPOHKEKJIMLOMNSPRQQSRUWUVVTUTVRSVQSOMUMQPLQOQNPEEHHLMLQXXZX\]^XXWTWSWRW`\\]\VVQNC=AMQQSQSWXOUPJKNONFISTVVZ\WWRRX\XRMQRSQPORXSULIJJIEEGHLJMPHLJLLJMKPTRVUXURUQQQPNKOKJMJMPINLPQSPSUVVWVTUXVTTSTSQTOPRTMVRNOORMPPKMMPQMQPUZ\]ZYWTTVSUWYZ[[WUSPPTQQMGJ\ae^ZYQKUWQ[X[^cZXddWURTJJHIX^`\WOTPPNJKTWSOKMIFHFDHMJNQQOMLILHKJQSSSVRSTNMMQNKLKONLJLLQPQRPUQRXTVSVUTPVTVTSUSTQRQQNNOMPPSORQMNNNPUSZY]XYTVWQURQVZY[]SSPHOQTRPRN_a_c^VRLX^QR\XfkbbddTOPIBECLV_a[UUSNRMKRSWTTMOJJHDHHMMQNQOMKKGJNJSMPRQRPMMPLKRKKNLOMMMOKQKONPMSUVSOSPTVSQRVSSVQQPSOORPPRSOPOSRSNNRUW]]ZZUYVQSSSTXUZXVYUONOIOVRORZZdfXMKPTS_T\Xfhoh\`RQRPDDFIRWZYPRUQNRQOWUUQOLIIJIFLMNRQROKLJKKJGJIMNPQJKOKJNNRONNPPNNMPOPROQPRUSRUQURVQTVSURRSUMRQRMOTPNPPQRUPSQPRZ[YYWXUYUXWZUUTPSQRWQOQOHQVVUQT_\VVURSRU]`^\chi^XLINOFGELP[[VRTWUQPQUVVVRKNHKFHIOQNQRQQNKJKJJKKJJNMMLIKLKLPOQOQRNOPRTOQQPPPPRUTTPSQURQRUQQTROSTQMOQNSOPPRRWQOQUUYWYZYRWRUYYVVSTLLMOQMTSSMRPVPGLVR]_^WYYfb_Tgbg_URHCJKILFJRXOQTYZYVVUTXYXPMHIFELJMIJPSTOQNGIKINMLLIPLNKJIOLNOUQRQQROOQQORQRTRORSMTUUQSRTSRRRPRPTSONQMRSSNOQPNNKQTVY]^[WXXXZ\Y\UQMKLMNNUTRMJOPTJKNN]fcaYXbfZXmlhdSTC@HDHLKJRXVQYUXY]VSTXVVSNMHGHFILNLPSSPNKKLKKKLLKRLNJJIKKLOSNQRVPOOSPRORPNNQRQPLQPOPTPPPONPPRRQPROQRMOONMPMQMOSRSYWX[[YXZY\]ZTVQOQONLNXQOPKRWLDDK_b^b]h_lad`_WZ`_HCB??AJPNWUW\W\^\XWXYUSOPLIEHEGJLSRRVPPOKNKLMKLNMIKLIHIPOPMPQWWTRTSROTRUQOMQQMTRQPQORSRNQRORMPLONPLONOQQLLNLMOMUSV[WVYVWYYZZWWVTSTKQQQTPIHMQICEK`c`hakhjc^ff\b`^JDF@GHMRYWX[X]`_YUPQRQPLNJGHFJIJLPNQTVPSMKKNNPNNIJIHGKKJONQQSRRSSVSNTOQNQJNNRLOSRPPMRPQSNRNMPROIOJRPTOOPIIKNJRSTUUSXUXXXXZZ[`ZWZTVRQVWWULFGGEFAKcmmogcc`a[gf^TYUKJSVaa_bZZY[Z[]ZXZNLIMGIGGJJGJKJNPSSWTROOMKLMOPQPMIKHLGMPMNUTRUSSPQRRRTNPNLNNNQQMLNMPPQMRMMOONNONMPMPNNMEHGLLLRQRTRSVVSRZVZ]VXWUSQSWY[VXNKBEBEBMensnjcZXZU^fcY`WTTW_lihda[UWU^Z^[PMIFCGCFCDGHHNNMPPQXUNOQMJPOORNNJHJILJKLNRVRVUQUUTOQRRRMNLKMJMHLLPQPNOMOOPJOOKKNPMMNNORJGLIKPRQPOPNYVSQSYWXUWRSNNMOWYWWXJGADA>I]nlilne]ZW[ga[TRORV[cili`Z[UX\\YXRGHFEFACBDIJLJMNRSVVVTQMNLSKPMNMJHIHHJIQNQRQXUTSPSTSRMLMJPOLKNNJONOQPQOPNLNLILMHKNKMMMOKKHKMROLOOOPPSOSSURUQOKPOJKLPWVRMHDACA<C_gjfoki]UciiaXSSZTXUbeecYUWZVWYURTMGHDICDDJHIJLOOU[UWQSSMMOOOPLKMHFEFHHKMOPRUUVSTSSUPPQNPJJLQHJNLOLQPRKSOMNLIOJJLKKNKNPJOQLMOPKMLNKINOMPOSVSJMLOHJNKOONRGBBDCCEO\WPIQOY^OWQP^VVV`]TSW\[\\[[[TSRTTRONNLMIHFHKJJOQRTYWZWSPSSSOIOQJHEFGHGMKLNPUXSUXWWXVRTRQQOLOMNLMNILPNMMNMOKKLLJHJLHLKPOQQSSQMLNLNJHNLMONMTOMLMNSQKLOKLIKDCCEGKRT\XPNXOa_MGIO^YXbfcXXWWYZ\\W[WQSXUWTQPTRKIKKJLOMQSYVWQSSQPQPOPRMLFJGGJKKKOOORSRQTWWUSVSUPOOJJNMJNLOJPOPLLLJKGMIGLLHIIMMOIUSRPNKMLJLHDLIHLRNLOIJONNILMJIJJHMJMMKRYX_[Q[YVQLHGJUZ]```b_ZYTVUUY[TSVRVVUTSTRMNLPJLKLTTVZRVTRNSWSVSOLJJFIFFFJKNRPUUYTZYWUUTQSPMNNOIJLKLKNNOROPMJKHLJHFHKGJGMMMZWSVNMKMHKFCEEGJNRSNLJNNKJIJNIILLKLNQLMPWUUUZ\JNNDMNRX_d^[`bWUUSSRX\WUUUSSUTSRNRLKLPSSQRWVTTOPQTSSSVSTRRNKGGHEMKOJQTQWWVVXXWUOTPQRNJMOLKLNLLMOKOOMJKKKIILJGKIJNKWVVQQKNLHFCEDEFILPTRLNROQKFDIIMMJA=DNOJOYWRXegMMJGIMAIWY[_b]WNNPPLSWZY[WTQQONORPPPOTTVUVWWUPPNPQXTVXWQPRLLKGIMJNFSRUSUVX[YXXWUTTQOQNLONPOIPNPNLMNMNOLIJIKIJIILKK[ZSTPKJJJHCCCACFIQRPPRRTQMIIHFOMHC@AIOQRTRTOZfROJGOSKMNYXca[TROOPOMUY]^VUMQJJHLNLNOPWVWVVWRROLNSWTVVYUOOQJQLKLLNRQSPXXTXWXVZVRVTPMPOPPQIPQPPPMNQQPILKJGJFLKGIMNLUVQOMLLHEGCABEEGOPOSMPNQROGDGKMNHHDACBOKGFNUPV][VPVXURQNZ[a_SSXOJJIT[^b[RMLNGHJHKINPVX[WYVPSNNPPRVUXUTPRRNOIHKOOOQRRUVVYYWVXYRTURRQRNKPMOPPQPOOMKONNLIHIGDMKHHNLXURPOPHEGFEEDFFINMNOPQSNSNFEGKJGJIKEGFEEECNOSO]]WPNVXURJTY]_UQXSKRPTV^\WNKKJHFHHIHPOQU[W[STRONQLTSWTSUWQMPJJJMNJNSRUQW]VUYVUUTTUPNQPQPONSOOPQOPPNPMNFNJKLIIHHKKGXTUNOJDGGEFBECBHINJNQSWSTSNFHDGDFJJJHC<?PQYXHEVXR]\[ZXXXY\YXWYVVTQTYYXZQKFFHDFKEIDKPRRWWVUOQMLONRRTSVSTNOOKJOILKKNSVVSUVWXXZRTQTPPPNQPOQRRPRQQPQQPKMOHKJJFLIKHIKTTQNMJHHFFFAB@BCJFGNMPWTTOJEGHCBEIHILE;=JRdWLIW`UY_W^WWPQRMSUYRRRUSZZWVOEDEBEKGIGEHLTWWYTPPOPNJNQTNPUSPTRMIKNKKKOMSQYUYUSWUWVRRRNNQRORSPQRSRPRQPQOPLLMJKJKIIHFJHXRNOKMEBIB?B=>EHEIGLQV[USQNKHMDEEFKLKK@?QT\\PQ`_W\Y^V[RNRPRNSQLNSQUVSOOKFDAFDFIIJHLRUUWUYORMNMKPLPOQQRQPONLKIIKIMLQRRWWWUUSRPSTQRPMKRQTQRQRQPQRRSPQMMJHMPKKGFKHKWVPPNMLIEBA?B@DFFNLQXXWXQRMIGEIDKKSNNLEDLS[^NSXZa_[WPXSVQUTPVRQRRPLPMIKGDGGCDDLKIIJKQNTWRQNNJLIIKMQQSRMNMNJKKHKLLMQNUTUVVTTORNPQNRQNNOLMSQPQSSQUPUQQKKMMKKHIHIFIRQOOPLIJABBA@CDGNRTVXZZXQRSLFFDOQZ]ZMLMILOPXUOY[ZYMNKPJU_ej^TKROLLKJFEEFHIOEFCJIHJKMRQQSQRJLJGKLPLMPQOPOMJJLOILJIKNTUVVWSSUOPOSOLPSNMPOOUQORRRUSOMOQONMJLMGIEIKGKNQMPNHGHCB?>BDITRXZ[\VYXTUPHFKMV]a]RQSPLKOPIFSZTRNKQPMTbmlaOOSTGBFHHA?FIOPKFHKJKDILKKNLMJMILHHJNKONOOSNIKJKKIILJRQQRUTSPRQLRNMMLONRQSPPRQOPTRRRQLONPNLJKOHMMIGFQKONNMIGGDA?@EJHOV[[__W[YVPTMFGMY_]]SVSTPGLQFPVRHHOQJOUQTd^VLOSSHCHGHFBEMQUNKFGIFGIGIKOKMJNJKFHGHNMORPKOIKEHKNLONPMRSSSQQSHMHLNJJKMPNMSONSQRPNQMNQRNMRMNMKJIIJDGJIMNMLMMHED?BAIKTZ]]\^\VZWWUQHILY]Y[VUSRHLEIMKVUMLOSOSQPTPUOMSWVNHJJJJIINVTRPHJJIHGGJLMOLLKIIFMFILLLLLJOOOKHKKKLOIOPPQQRMRNMJNMLOMNNPLKPKNRNQSQQSQPNPLLNHIKLKJJKNOLILFIHAC=DDKLNV[YZ\\ZYYXVWVXWW`a]^WTNJFKUMSZPSKCGLSURULMPLLPYYNKJKOQNOSWUURKJJGEGEHILFFHFLHJIGHHIMIKPMFLKKLJMPPNPNPTTPQLOMKKLMOLLPOPRLLKQSMLNOMNRRMPKMJLJLIHIGMILJLKHCDBACEDHOSZYXUY[TUQVYXY[Xbfd`\TNG@AJQU_TMFE?HQXUUJNLNQV[YQLHMTTQVU]ZWKMGJEDACDLKJFHGMJMHEGHIIKKJKHLMOMMMKNOQMSPPTQPNJNLKKLJONLMKKNJOLLOSURNPNMLIJJKKJEEDKKJKNMKGECDGIEJJNUWUZXYXUQOQOWY[[Yac^]TXQEFFK]^WMDK@KSRV\PKELXVVRMKIORXUYW\ZTNJOKHDAAFIKJLIDMNNMIJLHLKIIOOMKNPMRPOQMLLRQRVKMQKQPLMJKMONKPPMOMOQRQMNNMPNLKLJHNKLHILJKLIGLLHHHHQKLPQXZW]YVPMOMORRQYY[\`QOSQLG;E^\UVQONEOUQZSNEMSOONJLSRRWUVXVRQNMHGGE@CFJJHLGOKPPPMMNNJJLIKLMNNPQNOPPMMNQSOUQMQMNMMNNMNLJOLKMNOQLQMONKMKKJMJKLIKKHKKKPLILKJHKNPJKMNPRXWVWSPNPKGJMRSRPSPJEECAGEILCEPgf__^[YRUSGEGHDGPTRPQLQPPPOLMIMNH?@DGOLLMOJPRPPNTRNOKLQKLNOROQQONMRNPRQSTNTRSQQKJOMOLNKPNMONOOMLMOILLLKILKHFMMLLNJPKKMOPMONLMLMKOSRRVMNNQQHLHIMKMKHIBDJGCC>>F>DNhoaaY[TJRPE@@DDDRWQKDGFJMPKQPPRRNGDFIHPJOPPSQNTSQRQMSONMNNPQPPQRQNNNMOSRQOVTSSNOMMMKNLMMJJKMITPMOJINMJJIJKJIJMKLKNPLJNLLNONQOKNPPQTWOPPNNNMHCJIJNNLHAEIEGMH>>;HLpl_c]VRPKOKGDDDMQSQIECGMPNLUVWUQOKIJJFMJNQUPTPQXUQRRLJKMQRPOPPNLNQMMMRTNRTXVVPUSSOQKQNMNMMMKLLOIMOOLJLJLLIJNNJGINMRMMJHLQUPNNOMRRRTTQPOIJJEDCEFDPRNKBEHIKIGB<CA@^e\\ZYWXLRTSOKMPVZLODELKNMSWXZ[YPLKHFMJKTRUTUVPPQSWQQPNLNJQQOOPPQOPNQQPSTUUWVQSQRLPMLLKKNLROLLJNONMMMFHLNKKKKLGJNPTPKOOOOSTTONONQPPTQPSKHCB@A>DGNWTNFGIMOKFG?;:Ga^]bTYUSYZRNTTWY]ZSMNNRQQWX\_\_XTSJGHHKINXYTTTUUTQQRPKOMPNMOLLKQQOOQPSSRUTYVWURVRPPKNLMNIJJMNNKLNNLLNKKKHKMJNKIJPRPKNMKPSSTQMPNOTSSRPOTPEBB@?ACMOTQQIINNKIIH?7:Kbb`dXYUWV_OQWU\]\YPNPSVQTSXY]a`YUMKIFGKMSUWXRSRQSSNMLJMMPQPQNNOIOPJMSOUTUVYTWYTVRNOQOKILPNNNMMNNPKKLKIJMJGGJHNKNNSQPLGKNOQSQQOQURRPRRYUOHCBCA?ELRVTREBKOQPOHBF?EcccfLRWOQSRU\\\\[YSQRRTTRVZ\[[^YVOLJEGINSXVTVRSQPLMKMMKNMRRONNOOMMPOPQQTSWUWXUUVVVKNLOOLQPJNMKNLLKHKLIIKMJKJLLLMOPNKJIHGKPOPQTPQQPVVTWTUNFFDEE@HOSXRKFKKOOMDEFB@[bc_JHOSTXQP^[YYXZONUTUSPSQXVXVRPQJJHKKORXXXWTQNONKIKFKLOOLPOLRNKQPNMSSWSVURXURQUOONLNMNOJPNMMMNLILMGKOKJMKIJOMJNOJHGDGDHNMOQPORRUWSXRSRRPONHACEX[\YLKKGLJFBGBD=KRRT=>LIMNNLPZQQXRJMT[RMNPRVWVTTSLLMKINQRQTTXSUMMKIJIFIIJMMRPQSOOSOROUOUTVYXSVVUSURSONOILMJNMOKOMHKKLKLJMLLLMILMONHLFGEHJKKONRNPVWVZZQSSWUQPIDCGXaY\TTLKJA>BI=GJFQOO>CKCINHFLSRURKGIOTUROOTSVRUQOJHOKNMOROTPSUSLMKJGGILJJMLNRPROPVPNTQRVUYTXUWXTQVSNRRRMLJKIJKHMIMNJJLKKFKJMKLLNMJKIGEIAEQMLPQUSQXYZXQQORUQRHDDO\``[ZULJJHA<ORLUQUVTF@BFTQGEHQXWVPGLOTTOOPPQOPTNNKKLNMOPOMNQTSQLMOLIFGIIMMMMOLQKQOQSQPROWTWSWXTSSURTRSLOJOJINNLNMKLLIJKLJLJMGIJJQNKJHCEKFLLMNRQRTTZ\XSLKMQQNJJIPY_[ZUJDILML=OULNUNPUHA@JSOEDHO[RPRKPRVQMONPJLMJLIFIKOMPLPPSQSLNOMKIGFHLJILOQMONOOSRMQRTRPRSVV\XSRQUQRQPOPPLKHHJJILIJKKNJMLNMLGKIRLNLJKJFHGLIPPMNSTVWXRKKLFJIJOJPSWSWUJDLOPNKFI9>ICKJBFGIPO@?HMKPSVTWTVRTPLLKJHHDIJGIMPMNNMRPSSRMNJIIEDIGLKNNPPPPLQQNSNSQQRQRVSWPTSRRQONMOOLMPKPNKHIKKJMNLNMJIJJMPNQQKIFHJLFNJPJLOSQSSSPLEHFJNUUQNOTTOOGEIQIJNI87@BJLDCDIPRHCFJIKSTSUSUTQTOJLIEFFGBGLKNOPLRPQRRLOIKKFIKFJIKONONOJSQPRROTQPRRQSRTVSQQMOMLQMQNLMMJLKMPLMLNJMKJLJLJKONONIKKDKHJNIKFLMQQTTTPOFDHHVYWVTNUYMONIFE:BD>@HUUISRMEMVVTNECBDQXQNMOQSQLOHCCEDEHKONNNNNRSPNKOKMJELNKJNJNJNLPPPMTRQPPPPQRRRSVRRSVSRNOSNOOKKOMKONILMLMLNMPKILLKOPTPQKKINLMOKJNMKPNQQTTPNKIJMW`[XORUTRMHEDBFELH@@SSNSRHCQXWSRJFDKWZUMMMNNNNMGLHILIHMJLKNKMLOQNQNKJNILIHLNOKONMPNQORORQQURRPNSSTVSXSUOQQPONPJOOOKMNKNJJLLMKIMNNKQKQKQMSRLKLMRNKINLMQPUPSQQPPMPUWTUSNRPOOOJKNNQMNNNRVRNPPNOTPSNKMNLWVTMNPRQKMNMLKHKMMNRPNQNRPQOOJLKNMIKELPLRPMKPNKOOTNMOQNQQPSSVTPRNNOPRPORMPLNNNMNONNNNLHNKOHOMOJLPQSQOMOPLONLNQMNNOORLSQPPQSOQTOQPRQPMORMPSMQNONPPPNMQPPOPMRPQKOMNQSPMQNPKPONONPJOPOOMRPLRPQRROMNMMOONOOKQLKKMRQPPLPORNSTOSSUQPPORQLNPPPMTNNKMOLPOPONPOONOMNNMLNNQMTPNONLNOOOOMNQPKQSRQOQPMRMLKPMQMNPNSNNKNOMRMNPPRRTPNPNRPPONQQOPRQTPPPNSPMORPPOOOONRPSSQPROPQMNNQNLMNJLQOPNRNNNQPPORLPQNRRRUROPPOOSMRRONOMONNNORMSPQMKNNPNNMMJKNROTOIOPQQRNNSMPQRPQRRONORRQTOSMLRTQPRRPLQOSOSOQNPPTRPTRPRPUQQORQPNNPPOQNRSSSQOOMOQORPQQQMQTPQROOQQONONPNOOOOPOROOPQRSRQMSPQNOQQQQOQPQPSPNQTLQOQQOOOPPVNQNROOQLNPRMMORMPPOPQQNPPNPSOOPRRRNSPNOSQQSOPQNNNQMPPRPTRQSNRPQROQOQNNMPSRPPNONRUMNNROQPOPOOQQPPPMNOPPOKSSMOMPMNPRNQOPSNPQSQNROPRNSMPOSRNPPNSSQPMRPOQPQQNPORQOONPNNJGOPPQRLOOOQOPORRQNQSQPRONOOOQSPQPPPSOQPPQSORNOPRPOMORMOORNQPQSQMQSMLQQRPPPOQMORPQPOLRMOOOTRPOLRTRNPOOORQPQQPQQSPOQPPPNMQPQPNOPROOQRQPOQOOOMOPNQPQMLSOQQQPSOQPNPSOOOOKRPQQTOQQPQONQTRPRPPQMNNOPSRSNPNKLPOQQMPMSQNRSPKQSLSNRLQSPNPOSTTPNOPTSOROROMRQPKOQPNQPLSQNORMPPSPQOQKPOQNOQPNPRPNOPNONOORQQRNNNOQPQSOOOSRQOSPPQRPNMRPSPOMMNNMNQQPORSOROOQTPPOOQNORONROPMPQTNNSOQQOPPNNPMRQSMNQRQNOOQPNTPOQQPSPRRKOURRLPOOQURQQQPPQMPNQKOOOMMPNORNPOLPQSOMQOQRMPSRLMNPQORPTMPNOOPTPPSQQOSPPPLSMQNQNNQRPPQRPQPORPRQONMPQOOLROPSPNRNQPQNOQRPPOUSJPNPLLPPNQOONROPQNLPRRNOOSPRTQOOOQRPOOQNOOONURNNONNNUMQOPORPROQROOSSNMQQOOSMPPMPQOSQQPONQPMKMUPRQWONORRSQOQPORPNPPRQQQROQQMPQOPSOQPNQORSNPMPORPPNQTQPROPOOTSRLOQTNQMQROPRPOSNONQMPLRORNMPPTMPSSPPQRPQLPNQQUNMNQOPMPNROQTOPQQONTNOTOSQORQQQQLPNKROVTMRQOQPROQPPNOQOSORQMQMPOQPOSSQPQRROTQQQPKPOPQQOLRORMOQOKMQNPRQPSSOQMOKMPPNNLQONQNQPNOPPQOPNNSQQQPOQQMOTRMROOSOQTNQQROQQOMPJROMOPMQOOOPPLQLOPPOLORORRNPQOQQPRQLNOQNQONMOPQMSPNQMNQRPPMMPPOPPPPPPONQOPMUMNLOQQMQRRPRPOQURQRQNNQPSIOOSRSONOLPNRQURQOSSOQOQPPMQQOPOMQMRROPRPMQLLOSMRQPRPLPPOPPONRNSQPONNTRQOQSPKNOPRPROORNOOORPROPRMQQTOOORORQPMQQNNQSMOPOUQQPSOQPOQQQPPTPROOMLPPRONOQRRSNNPSRTNROOQQQQQLKQROQPPOQOPORQOPQQJOOIONQQQTQPOQQMPRPSPLNOOMQOOQOLTPNQPRTOPNOQKRPPNMMQPRLPRRTOSSPRPRRRNNNLRPPQMORRTQPPOPONTRNPOSSRPQRPPRKPSPRPSNMMKQOLNTQPQQPNPTNPMPNQNQOUPQLPNMQOPQJQTMSNQNNOOOOQTMPTNSRRNQOPOPPMRTQSNSRNPSQQNPPSSMOLRSORRSRRROPRORQMOQPOPRPRRUONRNQMPRRNQNPRTSRSPMOQQNTPPQNORQTMOTRMPQPQRTLOPMOPTQPQLUNMNTPQVQTRONMLLRPPOQQORLNQTOSOSRQQLPPPOOONOPRQNPMSORORMUPMQPLRQNQNQOOOOOSRQNSSPRNRMSPNNQQQROOPNOQORPSRRNSQMQPQPNNPRRQMSPPNPQLMOQSRPQROPPPQJNPPRPQPUOSQTPRJQTNPORRRSPOQNMPPORQOLOPPOPPMRRRSUORPNNRPPORORPOQNRPONPPTRNPSNROPOORQNRQOQKPKONSPOPONRTNQROOPQNNOPNNPPNLPQNPSPRNQONMRPNQOPKRPONNMOSOPMQQONMMROPPMMQQQTUSPOPOPKSLRPSNQNRQPMPOOQPNNRPMQOQNRMSOOOOROMNOQNONNQRPURNSUQPOQJSOUQNNRPORSPOMNNSNJNPPNQOOPQLTSPSQROTRONLRNOQPOPPMSQQOQKQNNRRNPMSPQVPPPOQPMQORPQPURQQOQOOQONNNPQQPMSOPPNOQRSRORRSQOMPORRLMROPNPPQROPPQNTQNPQQQSRPQMNNQPPRONOQRQLOOSPTNQLQPQMOQQRPNNOTRQPOPRTQOMOPKIOQNMSPPPOQPOMQSOPOTNNPONPQSRRQSNOQRLOONNRPPQMTPPQQONRORNLNQNORSRMPPLRNMSONQPPPNOQOKRJSQPORQORSROPPPQPQNPPSQPQQNRNNRQKPNQRNPQMPRPRRNNOPQRPPNPOONPPPSPRQRQPPMPROPRLOOOOOQUMSOQNNQRQPPPRRPQKORQRMOPKNNNRQQPPQROTRNQQNQPRQOOPRSRMQRPSTONQRKOLOQPPTQOQRLUPPMORQQPSQQPPQRQQRPPNQMNRORNQUQQNNQPNMPNPOQQNQRROOLRNQNRRPMPNPOQOMONQPRRPPOQNQOOOONPNOOMROQQORTMNOKQPNMSQQQNORQRQNNOMOOONOLNQPRQPRQPMQNORPJRSMPPPQOQNNOOPPQOTQNOQTQRPMPOQPOSSQLQPNPPMSNPTLSNPPPMQNMOOOROMQQMMOQOOOQQSQQMONOTRNQNSSPRNPPPPLOOOQRMPOURQQQPPMLRPRROTSQQRQLOSPMRMQOORTNQQQPONRQOQORRQQNTQSLOQOPMSQPQPPOPONTRPQPRSUKSQNNSQRPQQROPQOONOMNOOQNPSOPRQKMLRQQQOMRNOQSSPOLQRSOPPNOPNNOQPNQSPORQUNSQPOPPNPKMNOOQOOQQMMNRTSMPLNPQORTPNOPRQQPQRQOPPNPOMNRPNOROQQRMNQQQSSPPPPPROLPPOPTRQPNPRMKOQNQNRPOROSMMPPNKNOPRNQPMVOTRSMQRPOUOMRQOPNLNOOOPNMOLRPQQPROQLPRPOSPPQOOPMPRSRQMPNNPNPNOSRMNNRNOPQMLRNRMNPPNQPTQSNTOSSPTONLOTQRRORQMOKMTSOTQRQUMUQRQLNOLMPPOMOVTUQRQQOQRSNQOMSPTPOQRORSOSKNMPSOQPNOQTPPOLMNMOONPROQPQQNONPUPMSQOOONPOPOOMPRRRNSRMPRNORNPRONPNRLSPQLOMNRQPPQQTRMPPNSPOLONPQPROPPSLPQQROPPROPTOPLPQPRPQPQOPRQTPMMOOPRPPNSRUPPROOPPOQQPPSMJOSNMQMMMOONNMQRQNNSMSPONSPOQROUQKOSPLQRQQNSLRRPNMLNNTRLOPPONPPPPPONPPQPROOQSNQRQPLNQNRSNQSOQRNQPROPQQPRPPPQQOOVSQSSQNNQPNMPORQSRJOQPQNQNNSQMRRONNSUOPOMNQPRPSKNNLRQPOQQPQOPORRORPPOOQNMPKNTPRPPOTQOQPQQPQQOPNRQPRKPMOQORPOORQOQRONRPNOOQPQPNNPUQSOSPORMPPPNMUOMNRQQPPSSPQOMNPPNNNNPRUROOMQQRQQNRRPPPPRNRSRPRNPUPNQMTRPOONOOOSPPPNQQPLQQNRRPOOMOQPPOLQROSNPNQPSOPOPONOTPMNQONOPUNQPOQPRNNPOQOQNNOORQMPQPOJPNQPRPPQPTMONQURLPIORQORQKQOPPQOROPPOQNTQSQNOPQULOOOQOSQNMOJOQSPOQPNRMPOSQNOONMOPOOPOSQNPQPQPQQROONORQTKNQPPMPOPTRRMOMPOQPTSRQOQPOOQROQNRPPOPPOPHNRLTORQQNRQQTMOLNOQSNOQQQOPRSROONQOMLSNQKQPPMNOQNUOOULPRSNVMNRSTOPMQMPQPOMRNTPMPORRNRNQPPNORPOSPONMPSOQPUMNTNSOOORNRQROSUPRSSPURNQRPMTOOOQQSOOTQPOQPUPRQSRQNLPPPQRPNOQSQPSOMQLOPNQQMNNRQQNQNPNPNPQLPOUNRSMNOSPNQNOQOMMMNUPRROROSPPLPPNPPRRQLQPRORPPNOROMQQTOOOPNSPOORNQQRONPSNRSONOOSQSNLRMOPNONQPQPPPKRPPQPSRSRPNSMROQNQLPPOSPQQSPOOOTQNSNRPMQNNRRQNQRQKQNPSNQPPRMOONNMLPQMSQONMOOLRPUNRLNNTNMMPMOQNMQPNOOLOMMSOPSNTORQNRPPPQNONQROOSQNTNOOTSOOPOOURSPRQPNQRORRQPQRQPOORPPPPOTQSPPQOQKRQQOTPPQPUTNRPSROPOVPQTPNSNUPQQQOQQPPQPNMUPQNNQQROONSPSSKOQOQQSSSPOQNTNOQMNRPRQTRLOOQOOLOSPPOROOTLOLVQONPNQRQOOOSQMNOPPRPROPUMSQSOONNKRQPNRPQPTPQPQOTQQKPJSLNMQOSPUOQQPRQPNNLRQRONUQNRQMQSNOLSONPORPSNOQRQSPQMTPPRRPNOSQQNOPQPMPMPOUQPPQOMOMLRNQPONPPTORRQORSPMPPNHSQPOPONQMMQPPNPPVONPRPOQOTRQSPSPRMPNQONMQQMSSNOSPQRPLPQTNRNTOPMSPOOLMNQMQRNLRNQRTKOOSTPNLRQTNPQOROSOPNNNOQSONMPOMUTONJSOQQORRTMQQQNOSQOPQRKONRNMOOOPRPRPROQOQTPORQNOSMRSRPNNPRNOQQNPNSRPNQNPPSPPOLOROIMKPRPORPORNQNLPONORPSNLPPOOPOOPOLMPOPOORPQORRSNOSPRMOQRQORQKPSPRPQQROPPNPMNROSMNRRQRNPOOTSRNUOKSPLOPNORRPPRMPQQQPMOPOUQPNQRSRRNMQOPOQNQNONQOPQPPNNQQPSNPRONPPPQLNPPQPOLORQPPPRSQQMNSSOPRQQNUTMNMMPRNPQPQNMQPMQQQUOOSQROQRLOPQRPUPPOSORNTQPTQNOPRSQNQOORMTQPPORMSMNMOPQPPSSQPPNROQTNPQNMRQPRTOSPNPOQTNRPRPQPRSROQQRPNPNRNOQQPOPLRPQJOQPNNOQLOOOOQSSOQTPPRRRNOQMQQPMNQQPNMPORPMRRQQMQPQQSUTTRRRRSNNNOUOPRLLROLSONQSROPMUOORPLNROQQNPRNSPOOPNPQQNMLROPNRPRQQPNKKPPQPNPPSMQRQNPLOQQQPPQPPONQRRNOMNSOMONORONLRRRRQLRQOQRROQQPSQPPPMPPQTQPPLRPRNTQNOOQRPPRONNROPRRRNOLQRNOOQNQRSPLQPMTNRMNPNORQQMPPQMPMOPUNQMPNOPSQRPQPNQPOPRUNTRNPLONQRMNSRPMOOSPPMQQOPSPQLKPPPQORPNMQQONNNQPPPROQNSOPLQNNSQPONOQQQROOOSRQROLOQKQNOPOOPRNPMNQQUNQRIPSRPPQNORRQQOQMPOQPQSQPPQNQOSPPPRPSOPSTNROQPRQRPKOOOPUOKSPNPRRPTQOPORNOPPSQQQPTPQOPNRNRPMRSPNORNNMPMNSQPPSQNPNQMMQPQPSNQPSQQPQPQOOPSPPOPOMOQLPPVOOPMTPOPQPRQNPRNMQQOOPNOQRPSPOQMOPPPQRQORTNSQPRSPSROUNNROQLNPOVRNPKMOPNQQNQQOLPPQSSKPOQNRQPPOPPRSNOSLNTRSSQNQMPQNRMPSSRVSKQMNSOPQRPPMONNPNMORPPOPLONPPNNQRMRSPRMMOONOUQQNQOOVQNTNOQOPNSONPPRNRSQPMRPPRRLOKONMOQPSQPOONPMLSRNQNNNOPPRPMNPRQPQOQOOOOOQNOLONRPNSPPRPOPNSOLORQNPLQONRPOORUNNKRROTRQPQROPQPRNUOPNROQPOOOSOSQOMPNNORNPPQRPNRONQMQQNRMRSQQTNNPSPSQRPPNRROLQQPRTOOSNSQQSONSRMNOPOPNOKRLQPSRRQTKQNNPUNQPPPMNRPNOTORWOQRQPOSQOROPRSQMQPRMPSQQRQRNQNNPNPQOORMQSSRQTPORLORPOOMRRROLPRPOORQQPRPQORPPPNQNNQMORSRONMOKRNMRSPMQQRNSPROOQORPQONPPOPNPRQMONOSOQORPNTNNPSNMSLONRNQQOOPOPQRQQPRQPOOPQQROQPRNQPQNMSROQSLPNPRQPOQQPQUPONQUPTQONOQOSRQPPROLPOOPOPQPRPNRONPUOSQONQPNOLQOQQPRPONNNVMROPSQQPQOPQPOPSPPPQOOONNPNPPPPJPNSOQQRPPQOQPRQQPOOQPRPQOONSQOPQRQQQROPRNNQPMPPOPOQOPOOOROQQPQRPOOOQPNLROLNOPNQQMPQOQPPQQONNMOPOOPROOONQRPTRRMKOURNNLRNNNMLQQRQOPOQOMSNPOORSOLOQQLSOPQOQJQOMRPQSONNOPLPLOPNRPPNPMUOPSOPRQPNQPQTPRTUPLROQNSOSORQNSPPRRPPPPLSPRSMSUQROQMPOQSOMPRRQQONQMROLNQTNOTNPPRRNNSRLOPQPOSNPSSNNQQPQQSROOOMRTQRSRQPRONPNQPPPOPUOSQOROOPMPNQPQTRPOQQNQQPRQORQKORQHMOONQRQNNLOORPPMOPJTMQPPQQRPORONRQQQQQQQPRRMTRPOQRPNQOPQQOPOMSSOQONQLLMPOOPMPPORPRTPNPLRONMKRLQNPNPNOPOTSRRPOPRLPOMOQSPROROSPOMOPNPQMQOQOPPNPOTNSMQOONMPPPQPPORTSRPQQOSPSTOPRRPQQPRMQPPMQORPNOMPPQPQRQPPLMQSOQNMOSPOOTQPPQRLRRPLOQPNQOPQOPKNQNROTOUOQNPQOPOQRRRRQPSNPOONPNRNNRPPOMPQRPLQNRNPNRPSRMPQMQPPPNSPNTPPRRNPLSNOOPMRPPRPOOQNUROOORRLPPRPSPSNPOPPKPPSSLROOSPPSRNOPSMRSQQQNOTOQMQQNOPNSPLQQOQMQLOPRPORLQQPNQMTRSNQOSNOLPMSMQONMONQQQQRQLNPPSQNPQOTQPMROSTPRNPOPMMPPOPOOPPRRMPPPOQNQPRQPPROSQQOOTPQPNOOPMQMTQPONRQROSQMRNRKRSPPPNQQPMRQOPTOPNQPNPQQOPNPNONOORPRPOPRMNRORTRRKNNONQOOSRRMQTNSNMSRQPORSOSPPOMPSRNQQSQPPKMPQRMQOSMMOTRPMRLRPPQPUNTQLNSPOOSQKRQONRQPONNQOQSPPRPSQSNOSROQQRQPOOQONQQOPOPOORNPKMPNNRROOOQOROPQPPRPSRURRONNOKUROPPRPRNQSLNMPRSQOOSRPQPMPRPNRSQJMRPSQQQNQPQPOSQQNRQOQQSLPPSRPNOSPTSSTOPSKQQSPONUOSOSOOPQOQPOMONUPPOONOQQNQLRLMNPOOMPULNOOMNOPOOPQOQOPOQLOPRPOPONOMQMLOPSQSOPRQQMQLPORSQTOPRMUOQQVMSPOOUPPQNTQMNPQQNORQQSOTPVNOPOMOOPQNMLOQPNNROLPMSQRPOKPPRRPPUMPPMNPPNPSSOPQSNPPSPRQSSNQPPOOORNPQPQRNQOSQMSKQPMQPQOROOLRQOQMRPONPPONQNNQPQPOPRPQPQLRROPPLPQQQMOPRNNSONQONQRQRPNPNTQOQSPQQQNQTORQRPOPOSQPMOPPPPNOQNPPONTPPMPPSTROQPMPQKNQPKPPNQLNQOOPPPNPQLNKRQPNNQRRNRNMPOOOPUPOOQSLOPPQPNQMNONOPPPPLPRQOQNTVOONQQNPRQPTQPMSNNQNUPKNPMPQLLQNQORQRPJNQOTPNLQNQOONQRPPOQSOPQOROQRMSONPQPNONMOOPQSNNQQUSRPNPRNONOQSQQPQQQOONQJQOQNPSQNTPNNPPONPNPPMOTQPQPOPPOPOPSRQQORIRMNQOKONQQQNPNNOUNQPLQOMNPQQMPMMQQPRUQMPQOOPPPQONNOORQOQOPRPLQRSPKRMOONNPOQNSQROLQOPPNPQOPROQQPPNOQMNOPPQRMQMOPORQSNNQQNPPONQQOSPUNPNPPSQOOPQSNTQPQQOQRLRQOOPRQPMPTNRTOOTUPPNPNONSPRQPRNOSPPQPQRSPONROPQQMPKQPNPOOPNQMOLPPPTMPOPNOMPMSQRPQRPPNOQPQNPQPOQSQQNPQQQQNPQSTNOQMQMPQPPPPOOTRQOTKPNORQPOOMLQNOPQTSQQPRMOMQPRTLPNOOOMRPOSOLQPPRMPPNUPNPNQUPORONOPQRORPQNOSOMNOOTQQQQOSOPRQSORMOPTSMMNPPNPSQQRUORRQOQPSPPOOSMOPOMPQNNQMNRPPKOSPNRQPOPPQPPJPQSOLQQPOSQMQMNQNNRNQNPSPPOPSMSRRNOQOOOPRMQPPPNONPNOQOQSPQNMOPOLPQOPQQPOOQPQTTRQPPOPPNQRPPQNOONPPOQSRKRJPQPQPPORSOQQPPTONQORSMMMOQTOOTOPOOPSOMQMQSOPOONMOONRRQONQSQSRQSQRLTPRQSSRROQONOOPQPPPNQKPRNPQMOQRNONPQOONQTQRPRPNPPPSSOSPPOPPQORPPPOMQPPQORPQQNQNPTQOSONORROQOQPRRSOPQSOMQQRNROXQNPSSQOSPNMNPMQOOORSRMPORMNORPNNPMQNSNSNSROLPQSOONRNROQMONOQQPPUORSQQONRPROTOSSVMORQQQOPNROMPNQPORRLQPPPTQROOUROOQPOPRLNOSROROPTPNQQOUPQMOPOPNQRRVMQQNNOOTRMPRRPOLPQNSRROPOQMPNNQPQPMUQNQNMNQOQSORPRMPROOQPSOPMQORNNNPQTPTTOQSOMPOTNPNQSOLRSNPNPQPOOQNPNMNMORPONSPPPPMQNQOOPLQLUSUOOPROQOROPPPRPNOTSPRQMOTLPRQPPNOSNQQQRSQTRRNRPQRQLPSRPOOTLPPPSPQOQTPMNNNPPPRSOPQOOQNOPNNPRNLRQOOQPQONMOSNRQQOOPNSPMTONRRSNMPROQNPPQOQPRQONPLRRPPPSQNRNPNPPSPQPRMPPSSQQPONPRNPPQORQPMPPSSSJPLJQQQQRPQQONQPSOQQKRORPQOPSSOMQSNNONQLOQPOPQRNOPPLNTQPMNPNRPOOQPROPNPRPPRROPPPSLQOOOROMNQRPPORNOOSNPPPPQPMPPOORQMOPPLTOONSRMRSPOPOQSOOTNQPPPPQOQRTOOSNNRNPQQPRTPMPPLLRQPSPQNMQONQQSQOOQLOOPQQPTNNPPPNQRNPRMOQPOMQSRORNMNQRORRMQRSORSQJQONRROONPOPRPPSPNROWOPQQPPQRSPPPNRRQNMPOPRMQKURTQOQSQQPOQMUPOMPNPSQOQONSQLPPPQMQURQMNSPPPOPRQRNPPNPPTQLRORNRPNPNKPNOSRLOOQSSPOORPNQPROSLSROPMPOROPLPQNONOQTQQQNQNRRQRRQQOSLPNROSNMNPOQPOQPRMPQUNRPQNPNNRPOUQSQPRRQMPSTLPRNQQOOOQOMPONQMOOSSPSSRQPPRPRQPPRMRMPRRNMQPQPSORQROQNMPROOL